import ./samples { at, played }

test "thread on the side pegs scores nothing" {
  expect percent(played([at(-4, 0), at(-8, 0), at(-4, 3)])) == 0
}

test "another detour of the same length scores as well as the dyer's" {
  game = played([at(-4, 3), at(0, 3), at(13, 3), at(9, 6), at(0, 9)])
  expect percent(game) == 100 and rows_lined_up(game) == 3
}

test "one true row of three scores a third" { expect percent(played([at(-4, 0), at(0, 3)])) == 33 }

test "with no detours, the bands land in the wrong places" {
  game = played([at(0, 3), at(9, 6), at(0, 9)])
  rows = [0, 1, 2].map(row => strand(game, row).map(dye => dye.letter).join(""))
  expect rows == ["......iii", ".........", "...mmmmmm"]

  // Three units match in each row, which is 9 of 27.
  expect percent(game) == 33 and rows_lined_up(game) == 0
}
