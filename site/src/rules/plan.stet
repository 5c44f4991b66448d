// A plan is a game, and the chalk for the rows that are still to be wound.
import ./game { Game }
import ./line { Line }
import ./peg { Peg }

// There's a line for every row, which has no pegs if nothing is chalked there.
pub type Plan { pub readonly game: Game, pub readonly lines: List<Line> }
  claim @lines.size == @game.winding.frame.row_count
  claim every row, line in @lines { line.row == row and line.frame == @game.winding.frame }
  // A wound row has no chalk.
  claim every row in 0..@game.winding.starts.size { @lines[row].pegs.is_empty() }

// `chalk` has the pegs of each row's line. Each is kept up to its first move that isn't allowed.
pub fn Plan.new(take game: Game, chalk: [List<Peg>]) -> Plan {
  // No chalk moves the thread, whatever was saved.
  claim identical(result.game, game)
  claim every row, line in result.lines {
    if row >= game.winding.starts.size and chalk.get(row) is some(pegs) {
      line.pegs.is_prefix_of(pegs)
        and if pegs.get(line.pegs.size) is some(peg) { not line.allows(peg) } else { true }
    } else {
      line.pegs.is_empty()
    }
  }

  frame = game.winding.frame
  lines = List.filled_by(frame.row_count, row => {
    pegs: [Peg] = if row >= game.winding.next_row() and row < chalk.size { chalk[row] } else { [] }
    Line.replay(copy frame, row, pegs)
  })

  Plan { game, lines }
}

pub fn Plan.chalk(self) -> List<List<Peg>> { @lines.map(line => line.pegs) }

pub fn Plan.is_bare(self) -> Bool {
  @game.moves.is_empty() and @lines.all(line => line.pegs.is_empty())
}

// This plan with another line for one row.
pub fn Plan.with_line(self, row: Int, take pegs: List<Peg>) -> Plan {
  // The match and the cloth are worked out from the game, so they can't change either.
  claim identical(result.game, @game)

  var chalk = @chalk()
  chalk[row] = pegs
  Plan(copy @game, chalk)
}

// This plan with its thread wound on or unwound. A row that's crossed loses its line, and one that
// comes off has its turn as its line.
pub fn Plan.with_thread(self, take game: Game) -> Plan {
  claim identical(result.game, game)

  var chalk = @chalk()
  for row in game.winding.next_row()..@game.winding.next_row() {
    chalk[row] = @game.winding.turn(row)
  }

  Plan(game, chalk)
}

// The peg that the chalk leads to from a game's last, if the thread is on its line and may go on.
fn Plan.move_after(self, game: Game) -> Peg? {
  // The chalk only leads to a peg that's ringed, so a player could have made the same move.
  claim if result is some(peg) { game.allows(peg) and @is_chalked(peg) }

  row = game.winding.next_row()
  line = try @lines.get(row)
  so_far = game.winding.turn(row)
  peg = try line.pegs.get(so_far.size)
  if line.pegs[..so_far.size] == so_far and game.refusal(peg) is none { peg } else { none }
}

spec fn Plan.is_chalked(self, peg: Peg) -> Bool {
  any line in @lines { line.pegs.has(peg) }
}

pub fn Plan.can_follow(self) -> Bool { @move_after(@game) is not none }

// This plan once the thread has been wound along the chalk, as far as it can be.
pub fn Plan.followed(self) -> Plan {
  claim identical(result.game.puzzle, @game.puzzle)

  // It never unwinds, and only goes to pegs that were chalked.
  claim @game.moves.is_prefix_of(result.game.moves)
  claim every i in @game.moves.size..result.game.moves.size { @is_chalked(result.game.moves[i]) }

  // It winds something just when its button is enabled, and goes on for as long as it can.
  claim (result.game.moves.size > @game.moves.size) == @can_follow()
  claim @move_after(result.game) is none

  var game = @game
  while @move_after(game) is some(peg) {
    invariant if game.moves.size == @game.moves.size {
      identical(game, @game)
    } else {
      @can_follow()
    }

    game.lead(peg) catch reason { panic("a move along the chalk was refused: {reason.name}") }
  }

  @with_thread(game)
}

// A side peg clashes if it's on a line, and an earlier turn's line or thread has it too.
pub fn Plan.clashes_at(self, peg: Peg) -> Bool {
  row = @lines.find_last_where(line => line.pegs.has(peg)) else return false
  @lines[..row].any(line => line.pegs.has(peg) or @game.winding.turn(line.row).has(peg))
}
