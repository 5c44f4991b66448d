import ../rules/samples { at, played }

test "a band that misses the picture is drawn on the detour" {
  // The indigo runs from 9 to 12, and this reaches the row's first peg at 4 + 3 + 4.
  game = played([at(-4, 0), at(-4, 3), at(0, 3)])
  indigo = cord(game.winding, game.puzzle.thread).first_where(it => it.color == Dye.indigo.color)
  expect indigo?.path == "M-2.0 3.0L0.0 3.0"
}

test "an outline leaves out the rows, and what's skipped" {
  winding = played([at(-4, 0), at(0, 3), at(9, 6)]).winding
  expect outline(winding, 4) == "M-4 0L0 3M9 3L9 6"
}
