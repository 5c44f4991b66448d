import ./samples { at, played }

test "an unfinished winding can't be woven" { expect Cloth.weave(played([at(0, 3)])) is none }

test "a cloth repeats what was wound, and not the motif" {
  cloth = Cloth.weave(played([at(0, 3), at(9, 6), at(0, 9)])) else panic("it wasn't woven")
  rows = cloth.field().map(row => row.map(dye => dye.letter).join(""))
  expect rows.size == 13 and rows[0] == ".".repeat(47)
  expect rows[1] == "...........iii.....iii.................iii....." and rows[5] == rows[1]
}

test "a cloth's percent counts units, and not whole rows" {
  expect Cloth.weave(played([at(0, 3), at(9, 6), at(0, 9)]))?.percent == 33
  expect Cloth.weave(played([at(-4, 3), at(0, 3), at(13, 3), at(9, 6), at(0, 9)]))?.percent == 100
}
