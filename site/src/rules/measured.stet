// The proof that a line's length is exactly the thread that winding it uses. The page doesn't run
// this, but it goes through the same calls as a player does.
import ./game { Game }
import ./line { Line, length_of }

// Leads the thread from a line's start to each of its pegs, and fails if a move is refused.
pub fn wind_along(start: Game, line: Line) -> Game {
  require start.winding.frame == line.frame and start.winding.next_row() == line.row
  require start.winding.tip() == line.start()

  // At the end of a whole line, the thread also crosses the picture.
  spec crossing = if line.pegs.last() == line.goal() { line.frame.width } else { 0 }
  claim if succeeds and line.length() returns length {
    result.winding.used() == start.winding.used() + length + crossing
  }

  var game = start
  for at, peg in line.pegs {
    invariant if line.pegs[..at].last() == line.goal() {
      game.winding.used()
        == start.winding.used() + length_of(line.start(), line.pegs[..at]) + line.frame.width
    } else {
      game.winding.used() == start.winding.used() + length_of(line.start(), line.pegs[..at])
        and game.winding.next_row() == line.row
        and game.winding.tip() == (line.pegs[..at].last() else line.start())
    }

    game.lead(peg)
  }

  game
}
