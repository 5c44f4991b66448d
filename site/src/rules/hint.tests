import ./book
import ./samples { at, played }

test "a hint carries on from a detour that the dyer didn't take" {
  expect Hint.find(played([at(-4, 3)])) == :lead_to(at(0, 3))
}

test "a hint unwinds only as far as the mistake" {
  expect Hint.find(played([at(-4, 0), at(-8, 0), at(-4, 3)])) == :unwind_to(at(-4, 0))
  expect Hint.find(played([at(-4, 0), at(0, 3), at(9, 6), at(0, 9)])) == :unwind_to(at(0, 3))
  expect Hint.find(played([at(0, 3)])) == :unwind_to(knot)
}

test "hints finish every pattern in the book, even for a player who keeps straying" {
  set_time_limit(120s)
  var game = Game(book.patterns[each(0..12)].puzzle())
  for turn in 0..300 {
    match Hint.find(game) else break {
      :lead_to(peg) => game.lead(peg)
      :unwind_to(peg) => game = Game.replay(game.puzzle, game.moves_up_to(peg))
    }

    if turn % 3 == 0 and game.reachable().last() is some(peg) { game.lead(peg) }
  }

  expect score.percent(game) == 100
}
