// The proof that every puzzle can be won, whatever its size and however it was made. The page
// doesn't run this, but it goes through the same calls as a player does.
import ./game { Game }
import ./peg { is_distance }
import ./puzzle { Puzzle }
import ./score
import ./winding { Winding, is_clear, is_in_turn, is_one_move_on, is_side_peg_for }

type Stuck {}

// Starts a game, and keeps choosing the ringed peg that the dyer went to next.
pub fn follow_the_dyer(puzzle: Puzzle) -> Game {
  claim terminates
  claim succeeds and result.winding == puzzle.solution and score.percent(result) == 100

  var game = Game(puzzle)
  while not game.winding.is_finished() {
    invariant identical(game.puzzle, puzzle) and is_start_of(game.winding, puzzle.solution)
    decreases puzzle.solution.stops.size - game.winding.stops.size

    proof next_move_is_allowed(game)
    next = puzzle.solution.stops.get(game.winding.stops.size) else fail Stuck {}
    if not game.reachable().has(next.peg) { fail Stuck {} }
    spec was = game.winding
    game.lead(next.peg)
    proof stays_on_course(was, game.winding, puzzle.solution)
  }

  proof ends_together(game.winding, puzzle.solution)
  proof score.any_detours_of_the_right_length_win(game)
  game
}

// One winding is the other as far as it goes, and has every row that the other had by then.
spec fn is_start_of(part: Winding, whole: Winding) -> Bool {
  part.frame == whole.frame
    and part.stops.is_prefix_of(whole.stops)
    and part.starts.is_prefix_of(whole.starts)
    and (part.is_finished() or part.used() < (whole.starts.get(part.starts.size) else 0))
}

// The next stop is free and in sight, and is either a side peg or the start of the next row.
proof fn where_the_dyer_went(part: Winding, whole: Winding) {
  require is_start_of(part, whole) and whole.is_finished() and not part.is_finished()

  spec count = part.stops.size
  spec row = part.starts.size
  claim count < whole.stops.size
  claim not part.holds(whole.stops[count].peg)
  claim is_clear(part.frame, part.tip(), whole.stops[count].peg)
  claim is_distance(part.tip(), whole.stops[count].peg, whole.stops[count].along - part.used())
  claim whole.stops[count].along <= whole.starts[row] <= whole.used() - part.frame.width
  claim if whole.stops[count].along < whole.starts[row] {
    is_side_peg_for(part.frame, row, whole.stops[count].peg)
  } else {
    whole.stops[count].peg == part.goal()
      and whole.stops.get(count + 1) is some(far)
      and far.peg == part.frame.exit(row)
      and far.along == whole.starts[row] + part.frame.width
  }

  prove part.stops[count - 1] == whole.stops[count - 1]
  prove count < whole.stops.size and whole.stops[count].along <= whole.starts[row]
  prove if whole.stops[count].along < whole.starts[row] {
    is_in_turn(whole.starts, whole.frame.width, row, whole.stops[count].along)
  }
}

// The thread was long enough for the dyer, so it doesn't run out on the same way round.
proof fn next_move_is_allowed(game: Game) {
  require is_start_of(game.winding, game.puzzle.solution) and not game.winding.is_finished()
  claim game.puzzle.solution.stops.get(game.winding.stops.size) is some(next)
    and game.allows(next.peg)

  where_the_dyer_went(game.winding, game.puzzle.solution)
}

// Two pegs have just one distance, so the same move uses the same length of thread.
proof fn stays_on_course(was: Winding, now: Winding, whole: Winding) {
  require is_start_of(was, whole) and whole.is_finished() and not was.is_finished()
  require whole.stops.get(was.stops.size) is some(next) and is_one_move_on(was, next.peg, now)
  claim is_start_of(now, whole)

  count = was.stops.size
  where_the_dyer_went(was, whole)
  prove now.stops[count - 1] == whole.stops[count - 1]
  prove is_distance(was.tip(), whole.stops[count].peg, now.stops[count].along - was.used())
  prove now.stops[count] == whole.stops[count]
  if now.stops.size == count + 2 {
    prove now.starts[was.starts.size] == whole.starts[was.starts.size]
    prove now.stops[count + 1] == whole.stops[count + 1]
  }

  prove now.stops.is_prefix_of(whole.stops)
  prove now.starts.is_prefix_of(whole.starts)
}

proof fn ends_together(part: Winding, whole: Winding) {
  require is_start_of(part, whole) and part.is_finished()
  claim part == whole

  prove part.starts == whole.starts
  prove part.stops[part.stops.size - 1] == whole.stops[part.stops.size - 1]
  prove part.stops.size == whole.stops.size
}
