import ./samples { at, played, small_puzzle }

test "an unfinished winding can't be woven" { expect Cloth.weave(played([at(0, 3)])) is none }

test "a cloth repeats what was wound, and not the motif" {
  cloth = Cloth.weave(played([at(0, 3), at(9, 6), at(0, 9)])) else panic("it wasn't woven")
  rows = cloth.field().map(row => row.map(dye => dye.letter).join(""))
  expect rows.size == 13 and rows[0] == ".".repeat(47)
  expect rows[1] == "...........iii.....iii.................iii....." and rows[5] == rows[1]
}

test "a cloth's percent counts units, and not whole rows" {
  expect Cloth.weave(played([at(0, 3), at(9, 6), at(0, 9)]))?.percent == 0

  // The first row has 3 right of 3. The others are 6 early, and have none of 6 and none of 9.
  expect Cloth.weave(played([at(-4, 0), at(0, 3), at(9, 6), at(0, 9)]))?.percent == 16
  expect Cloth.weave(played([at(-4, 3), at(0, 3), at(13, 3), at(9, 6), at(0, 9)]))?.percent == 100
}

test "each tier of a cloth has every strand in order, and its middle repeat is mirrored" {
  (rows, tiers) = each((5, 3), (6, 2), (13, 2))
  strands: List<List<Dye>> =
    List.filled_by(rows, row => [Dye.all[row % 5], Dye.green, Dye.all[1 + row / 5]])
  motif = Motif.parse("i ".repeat(rows)) else panic("it was refused")
  cloth = Cloth { motif, strands, percent: score.percent_of(strands, motif) }
  field = cloth.field().map(row => row.map(dye => dye.letter).join(""))
  expect field.size == 1 + tiers * (rows + 1)
  for tier in 0..tiers {
    for row, strand in strands {
      (a, b) = (strand[0].letter, strand[2].letter)
      expect field[1 + tier * (rows + 1) + row] == ".....{a}g{b}.....{b}g{a}.....{a}g{b}....."
    }
  }
}

test "a stored cloth is found only if it has a strand of the right length for each row" {
  (rows, last_width) = (each(1..=4), each(0, 8, 9, 10))
  strands = List.filled_by(
    rows,
    row => List.filled(if row == rows - 1 { last_width } else { 9 }, Dye.indigo),
  )
  var cloths = Map<Text, StoredCloth>()
  cloths["small"] = StoredCloth { strands, percent: 100 }
  found = find_kept(cloths, "small", small_puzzle().motif)

  // All 27 units count, and the motif has 6 of indigo.
  expect found?.percent == if rows == 3 and last_width == 9 { 22 } else { none }
}
