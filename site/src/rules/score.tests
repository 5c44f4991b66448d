import random
import ./dyer { Difficulty }
import ./samples { Cells, at, drawn, played }

test "thread on the side pegs scores nothing" {
  expect percent(played([at(-4, 0), at(-8, 0), at(-4, 3)])) == 0
}

test "another detour of the same length scores as well as the dyer's" {
  game = played([at(-4, 3), at(0, 3), at(13, 3), at(9, 6), at(0, 9)])
  expect percent(game) == 100 and rows_lined_up(game) == 3
}

test "a true row that has 3 of the motif's 15 dyed units scores a fifth" {
  expect percent(played([at(-4, 0), at(0, 3)])) == 20
}

test "with no detours, the bands land in the wrong places" {
  game = played([at(0, 3), at(9, 6), at(0, 9)])
  rows = [0, 1, 2].map(row => strand(game, row).map(dye => dye.letter).join(""))
  expect rows == ["......iii", ".........", "...mmmmmm"]

  // Three units of each row are like the motif's, but they're all bare.
  expect percent(game) == 0 and rows_lined_up(game) == 0
}

test "a unit in the wrong dye counts once, and so does stray or missing dye" {
  motif = Motif.parse("i.") else panic("it was refused")
  (bare, indigo, madder) = (Dye.undyed, Dye.indigo, Dye.madder)
  expect percent_of([[indigo, indigo, madder, bare, bare, bare]], motif) == 66
  expect percent_of([[indigo, indigo, bare, bare, bare, bare]], motif) == 66
  expect percent_of([[indigo, indigo, indigo, bare, bare, indigo]], motif) == 75
}

test "more bare ground round a picture never changes its match" (
  columns: Cells,
  level: Difficulty,
  seed: u32,
) {
  var game = Game(drawn(5, columns, level, seed).puzzle()), rng = random.new(seed)
  rows = [List.filled(columns, Dye.undyed)] + game.puzzle.motif.rows
  wider = Motif.from_rows(rows.map(row => row + [Dye.undyed])) else panic("it was refused")
  while rng.choice(game.reachable()) is some(peg) {
    game.lead(peg)
    strands = [List.filled(3 * columns, Dye.undyed)] + wound_strands(game)
    expect percent_of(strands.map(it => it + [Dye.undyed; 3]), wider) == percent(game)
  }
}
