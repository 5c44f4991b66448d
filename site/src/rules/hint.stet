// A hint builds on the player's own detours, and asks to unwind no more than it has to, unless
// blank rows have left too many ways to weigh.
import ./frame { knot }
import ./game { Game }
import ./peg { Peg }
import ./puzzle { Puzzle }
import ./routes { Budget }
import ./score
import ./winding { Winding, led_to }

// Short turns into blank rows leave a long one to be made up. One hint tries at most this many
// moves in looking for such turns.
const long_turn_tries = 2000

// The routes that one turn has to choose from.
type Choices = List<List<Peg>>

pub type Hint = lead_to(Peg) | unwind_to(Peg)

pub fn Hint.peg(self) -> Peg {
  match self {
    :lead_to(peg) | :unwind_to(peg) => peg
  }
}

// Returns none if the picture is already perfect. Only tests pass `tries`, to see what a hint does
// when they run out.
pub fn Hint.find(game: Game, tries: Int = long_turn_tries) -> Hint? {
  claim (result is none) == (score.percent(game) == 100)

  // A hint can always be taken: it marks a ringed peg, the knot, or a peg that was chosen earlier.
  claim if result is some(:lead_to(peg)) { game.allows(peg) }
  claim if result is some(:unwind_to(peg)) { peg == knot or game.moves.has(peg) }

  if score.percent(game) == 100 { return none }
  turns = choices_for_turns(game.puzzle)
  var budget = Budget.tries(tries)
  if winning_move(game, turns, edit budget) is some(peg) { return :lead_to(peg) }
  for kept in reverse 1..game.moves.size {
    unwound = Game.replay(copy game.puzzle, game.moves[..kept])
    if winning_move(unwound, turns, edit budget) is not none {
      return :unwind_to(game.moves[kept - 1])
    }
  }

  :unwind_to(knot)
}

// For each row, the routes that are as long as the dyer's turn, while every side peg is free.
fn choices_for_turns(puzzle: Puzzle) -> List<Choices> {
  var winding = Winding(copy puzzle.solution.frame), turns = List<Choices>()
  for row in 0..winding.frame.row_count {
    turns.push(routes.all_arriving_at(winding, winding.used() + puzzle.turn_length(row)))
    winding = led_to(winding, winding.goal())
  }

  turns
}

// A move after which every row to come can still start where the dyer's did. The wound rows only
// have to be lined up, which a blank one may be wherever it started.
fn winning_move(game: Game, turns: [Choices], edit budget: Budget) -> Peg? {
  claim if result is some(peg) { game.allows(peg) }

  (winding, wanted) = (game.winding, game.puzzle.solution.starts)
  row = winding.next_row()
  if winding.is_finished() or score.rows_lined_up(game) < row { return none }

  // The two sides share no pegs, so each is searched alone.
  far_side = avoiding(every_other(turns, row + 1), game.moves)
  this_side = avoiding(every_other(turns, row + 2), game.moves)
  if not can_make_all(far_side) or not can_make_all(this_side) { return none }

  // A turn that's no longer than the dyer's uses no tries, so a hint always leads on from the knot.
  found = if game.slack() <= game.puzzle.turn_length(row) {
    routes.all_arriving_at(winding, wanted[row])
  } else {
    routes.some_arriving_at(winding, wanted[row], edit budget)
  }

  route = try found.first_where(it => can_make_all(avoiding(this_side, it)))
  route[0]
}

fn every_other(turns: [Choices], first: Int) -> List<Choices> {
  var chosen = List<Choices>()
  for row in first..turns.size by 2 { chosen.push(turns[row]) }
  chosen
}

fn avoiding(turns: [Choices], taken: [Peg]) -> List<Choices> {
  turns.map(choices => choices.filter(route => not route.any(peg => taken.has(peg))))
}

// Whether each turn can take one of its routes, with no peg in two. The turn with the fewest goes
// first, so one that has none left ends the search at once, however far down the frame it is.
fn can_make_all(turns: [Choices]) -> Bool {
  if turns.is_empty() { return true }
  sorted = turns.sorted_by(choices => choices.size)
  sorted[0].any(route => can_make_all(avoiding(sorted[1..], route)))
}
