// A game is a puzzle's thread, and as much of it as the player has wound.
import ./frame { knot }
import ./peg { Peg, is_distance, span }
import ./puzzle { Puzzle }
import ./winding { Refusal, Winding, is_one_move_on, led_to }

// `moves` has the pegs that the player chose, which is all that's needed to wind it again.
pub type Game {
  pub readonly puzzle: Puzzle,
  pub readonly winding: Winding,
  pub readonly moves: List<Peg>,
}
  claim @winding.frame == @puzzle.solution.frame
  // Nobody winds more thread than there is.
  claim @winding.used() <= @puzzle.thread.length()

pub fn Game.new(take puzzle: Puzzle) -> Game {
  claim identical(result.puzzle, puzzle) and result.moves.is_empty() and result.winding.used() == 0

  Game { winding: Winding(puzzle.solution.frame), puzzle, moves: [] }
}

// Winds a puzzle's thread round some pegs, as far as the first that the rules refuse.
pub fn Game.replay(take puzzle: Puzzle, moves: [Peg]) -> Game {
  claim identical(result.puzzle, puzzle)

  // No saved move is lost, unless it or one before it isn't allowed.
  claim result.moves.is_prefix_of(moves)
  claim if moves.get(result.moves.size) is some(peg) { not result.allows(peg) }

  Game(puzzle).after(moves)
}

// A player may make any move that the frame allows, if there's thread enough to end it.
pub spec fn Game.allows(self, peg: Peg) -> Bool {
  width = @winding.frame.width
  crossing = if 0 <= peg.x <= width { width } else { 0 }
  @winding.allows(peg) and every length: Int {
    if is_distance(@winding.tip(), peg, length) {
      @winding.used() + length + crossing <= @puzzle.thread.length()
    }
  }
}

// Says why the thread can't go to a peg next, or returns none if it can.
pub fn Game.refusal(self, peg: Peg) -> Refusal? {
  claim (result is none) == @allows(peg)

  // A move that the frame allows is refused just when it would use more thread than there is.
  claim if @winding.refusal(peg) is some(reason) { result == reason }
  claim if led_to(@winding, peg) returns next {
    if next.used() <= @puzzle.thread.length() { result is none } else { result == :out_of_thread }
  }

  if @winding.refusal(peg) is some(reason) { return reason }
  length = span(@winding.tip(), peg) else return :crooked
  crossing = if peg == @winding.goal() { @winding.frame.width } else { 0 }
  if length + crossing > @thread_left() { :out_of_thread } else { none }
}

pub fn Game.reachable(self) -> List<Peg> {
  // The pegs that are ringed are just the ones that the thread may go to.
  claim every peg: Peg { result.has(peg) == @allows(peg) }

  @winding.reachable().filter(peg => @refusal(peg) is none)
}

pub fn Game.lead(edit self, peg: Peg) {
  // Winding never changes the order or the lengths of the bands.
  claim identical(@puzzle, old @puzzle)
  claim fails == (old @refusal(peg) is not none)
  claim succeeds == (old self).allows(peg)
  claim if fails { identical(self, old self) } else { @moves == old @moves + [peg] }
  claim if succeeds { is_one_move_on(old @winding, peg, @winding) }

  if @refusal(peg) is some(reason) { fail reason }
  @winding.lead(peg)
  @moves.push(peg)
}

// This game as it would be after more moves, as far as the first that the rules refuse.
pub fn Game.after(self, moves: [Peg]) -> Game {
  claim identical(result.puzzle, @puzzle)
  spec made = result.moves.size - @moves.size
  claim 0 <= made <= moves.size and result.moves == @moves + moves[..made]
  claim if moves.get(made) is some(peg) { not result.allows(peg) }

  var game = self
  for at, peg in moves {
    invariant game.moves == @moves + moves[..at]

    game.lead(peg) catch _ { break }
  }

  game
}

pub fn Game.thread_left(self) -> Int { @puzzle.thread.length() - @winding.used() }

// How much more thread has to be used before the next row, for its bands to land on the motif.
// It's negative if too much has been used already.
pub fn Game.slack(self) -> Int {
  require not @winding.is_finished()

  @puzzle.solution.starts[@winding.next_row()] - @winding.used()
}

// How much more thread than the dyer the player had used by the start of a row.
pub fn Game.drift(self, row: Int) -> Int { @winding.starts[row] - @puzzle.solution.starts[row] }

// The moves that are left if the thread is unwound as far as a peg that holds it. A row is wound
// in one move, so unwinding to either of its pegs leaves it in place.
pub fn Game.moves_up_to(self, peg: Peg) -> List<Peg> {
  claim result.is_prefix_of(@moves)

  // Only unwinding to the knot takes all of the thread off.
  claim result.is_empty() == (peg == knot)

  if peg == knot { return [] }
  frame = @winding.frame
  var last = peg
  for row in 0..@winding.next_row() {
    if peg == frame.exit(row) { last = frame.entry(row) }
  }

  index = @moves.find(last) else panic("the thread was unwound to a peg that doesn't hold it")
  @moves[..index + 1]
}
