import random
import ./rules/book
import ./rules/dyer { Difficulty }
import ./rules/link
import ./rules/samples { Cells, at, drawn, played }

test "a dead end is pointed out" {
  expect progress(played([at(-4, 3), at(-4, 9)])).starts_with("There's no way to row 1 from here.")
}

test "a detour that's too long says by how much" {
  // The row should start at 9, and this can't reach it before 4 + 3 + 4.
  expect progress(played([at(-4, 0), at(-4, 3)])).contains("row 1 is now 2 too long")
}

test "a thread that has run short is pointed out" {
  game = played([at(-4, 0), at(-8, 0), at(-4, 3), at(0, 3), at(13, 3), at(9, 6), at(-4, 9)])
  expect progress(game).starts_with("There isn't enough thread left to cross row 3.")
}

test "only a cloth of 100% is called flawless" {
  for percent in 0..=100 {
    expect verdict(percent).contains("flawless") == (percent == 100)
  }
}

test "a cloth is misty from 70%, and fine from 90%" {
  (percent, start) = each((69, "Not the"), (70, "A misty"), (89, "A misty"), (90, "A fine"))
  expect verdict(percent).starts_with("{start} cloth")
}

test "a long way into a blank row isn't said to blur it" {
  // The dyer's turns are all 9, but 9, 15 and 3 make the motif too.
  stripes = link.from_id("gentle_mmm-...-ggg_Stripes") else panic("it was refused")
  game = Game.replay(stripes.puzzle(), [at(-4, 3), at(0, 3), at(13, 0), at(13, 3), at(13, 6)])
  expect score.percent(game.after([at(9, 6), at(0, 9)])) == 100
  expect progress(game) == "The shortest way into row 2 is 6 too long, but the row still lines up."
  expect advice(game, :unwind_to(at(0, 3))).starts_with("Some turn won't match the dyer's")
}

test "a length that the free pegs can't make isn't asked for" {
  tulip = book.find("tulip") else panic("it isn't in the book")
  game = Game.replay(tulip.puzzle(), [at(-4, 3), at(-4, 6), at(0, 3), at(37, 6), at(33, 6)])
  expect progress(game) == "The free pegs can't make 17. Unwind, or let it blur."
  expect progress(game, is_by_eye: true).starts_with("Take detours until row 3 lies true")
}

test "a blank row isn't said to blur, even if its length can't be made" {
  gap = link.from_id("gentle_i-.-m_Gap") else panic("it was refused")
  game = Game.replay(gap.puzzle(), [at(0, 3)])
  expect progress(game) == "The free pegs can't make 19, but the shortest way still lines up row 2."
  expect score.is_lined_up(game.after([at(3, 6)]), 1)
}

test "what the caption foretells of a row comes true" (
  columns: Cells,
  level: Difficulty,
  seed: u32,
) {
  set_time_limit(120s)
  var game = Game(drawn(5, columns, level, seed).puzzle()), rng = random.new(seed)
  while rng.choice(game.reachable()) is some(peg) {
    (said, row) = (progress(game), game.winding.next_row())
    direct = game.after(routes.shortest(game.winding) else [])
    exact = routes.all_arriving_at(game.winding, game.winding.used() + game.slack())
    if said.contains("can't make") { expect exact.is_empty() }
    if said.lower_ascii().contains("unwind") {
      expect not score.is_lined_up(direct, row)
    } else if said.contains("in exactly {game.slack()}") {
      expect not exact.is_empty()
      for route in exact { expect score.is_lined_up(game.after(route), row) }
    } else {
      expect score.is_lined_up(direct, row)
    }

    game.lead(peg)
  }
}
