import random
import ./book
import ./direction { Direction }
import ./samples { at, played }

test "slack counts down as thread is taken up" {
  expect played([]).slack() == 9
  expect played([at(-4, 3)]).slack() == 4
  expect played([at(-4, 3), at(-8, 0)]).slack() == -1
}

test "a short turn leaves more slack for the next" {
  game = played([at(0, 3)])
  expect game.drift(0) == -6 and game.slack() == 15
}

test "a replay stops at the first move that's refused" {
  expect played([at(-4, 0), at(13, 3), at(0, 3)]).moves == [at(-4, 0)]
}

test "a row is refused if the thread wouldn't reach its far end" {
  // This uses 4 + 4 + 5 + 4, 9, 4 + 5 and 9, which leaves 13 of the 57.
  game = played([at(-4, 0), at(-8, 0), at(-4, 3), at(0, 3), at(13, 3), at(9, 6)])
  expect game.thread_left() == 13 and game.refusal(at(0, 9)) is none
  expect game.after([at(-4, 9)]).refusal(at(0, 9)) == :out_of_thread
}

test "unwinding to a peg keeps the thread on it" {
  game = played([at(-4, 0), at(0, 3), at(13, 3), at(9, 6)])
  expect game.moves_up_to(at(0, 0)).is_empty()
  expect game.moves_up_to(at(-4, 0)) == [at(-4, 0)]
  expect game.moves_up_to(each(at(0, 3), at(9, 3))) == [at(-4, 0), at(0, 3)]
}

test "saved moves can be anything, and never cause a panic" (moves: List<Peg>) {
  expect played(moves).moves.size <= moves.size
}

test "a peg that is far off the frame is refused before it is measured" {
  expect played([]).refusal(at(Int.min_value(), 0)) == :out_of_turn
}

// Every state of a game in which pegs are chosen at random, until there's none to choose.
fn wander(seed: Int) -> List<Game> {
  var rng = random.new(seed)
  var game = Game(book.patterns[rng.below(book.patterns.size)].puzzle())
  var states: List<Game> = [game]
  while rng.choice(game.reachable()) is some(peg) {
    goal = game.winding.goal()
    game.lead(if rng.chance(0.5) and game.reachable().has(goal) { goal } else { peg })
    states.push(copy game)
  }

  states
}

test "the saved moves bring back the very same game" (seed: u32) {
  for game in wander(seed) { expect Game.replay(game.puzzle, game.moves) == game }
}

test "unwinding to a peg brings back the game as it was when the thread reached it" (seed: u32) {
  states = wander(seed)
  game = states[states.size - 1]
  for stop in game.winding.stops {
    unwound = Game.replay(game.puzzle, game.moves_up_to(stop.peg))
    expect states.first_where(it => it.winding.holds(stop.peg)) == unwound
  }
}

test "each ringed peg has a direction of its own, so the keys can make any move" (seed: u32) {
  for game in wander(seed) {
    directions = game.reachable().filter_map(peg => Direction.between(game.winding.tip(), peg))
    expect Set.of(directions).size == game.reachable().size
  }
}
