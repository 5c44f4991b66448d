// A hint builds on the player's own detours, and asks to unwind no more than it has to.
import ./frame { Side, knot, starting_side }
import ./game { Game }
import ./peg { Peg }
import ./puzzle { Puzzle }
import ./routes { led_along, led_to }
import ./score
import ./winding { Winding }

pub type Hint = lead_to(Peg) | unwind_to(Peg)

pub fn Hint.peg(self) -> Peg {
  match self {
    :lead_to(peg) | :unwind_to(peg) => peg
  }
}

// Returns none if the picture is already perfect.
pub fn Hint.find(game: Game) -> Hint? {
  claim (result is none) == (score.percent(game) == 100)

  // A hint can always be taken: it marks a ringed peg, the knot, or a peg that was chosen earlier.
  claim if result is some(:lead_to(peg)) { game.allows(peg) }
  claim if result is some(:unwind_to(peg)) { peg == knot or game.moves.has(peg) }

  if score.percent(game) == 100 { return none }
  if winning_move(game) is some(peg) { return :lead_to(peg) }
  for kept in reverse 1..game.moves.size {
    if winning_move(Game.replay(copy game.puzzle, game.moves[..kept])) is not none {
      return :unwind_to(game.moves[kept - 1])
    }
  }

  :unwind_to(knot)
}

// A move after which every row to come can still start where the dyer's did. The wound rows only
// have to be lined up, which a blank one may be wherever it started.
fn winning_move(game: Game) -> Peg? {
  claim if result is some(peg) { game.allows(peg) }

  (winding, wanted) = (game.winding, game.puzzle.solution.starts)
  row = winding.next_row()
  if winding.is_finished() or score.rows_lined_up(game) < row { return none }
  route = try routes.arriving_at(winding, wanted[row]).first_where(it => {
    next = led_along(copy winding, it)
    can_finish(game.puzzle, next, :left) and can_finish(game.puzzle, next, :right)
  })

  route[0]
}

// The two sides share no pegs, so each is searched alone, with straight turns on the other. That's
// far quicker than trying every pairing of their detours.
fn can_finish(puzzle: Puzzle, winding: Winding, side: Side) -> Bool {
  if winding.is_finished() { return true }
  row = winding.next_row()
  if starting_side(row) != side {
    return can_finish(puzzle, led_to(copy winding, winding.goal()), side)
  }

  choices = routes.arriving_at(winding, winding.used() + puzzle.turn_length(row))
  choices.any(route => can_finish(puzzle, led_along(copy winding, route), side))
}
