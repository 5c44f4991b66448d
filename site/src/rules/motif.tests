test "a motif is read from letters, and each cell is three units wide" {
  motif = Motif.parse("i.\n.m") else panic("it wasn't read")
  expect motif.width() == 6
  expect motif.dye_at(0, 2) == :indigo and motif.dye_at(0, 3) == :undyed
  expect motif.dye_at(1, 5) == :madder
}

test "text that isn't a rectangle of dyes is refused" {
  expect Motif.parse(each("", " ", "ii i", "ix", "é")) is none
}
