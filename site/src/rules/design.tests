test "a design is cropped to its paint, and its id gives the same pattern back" {
  var design = Design()
  design.paint(Cell { row: 2, column: 5 }, :indigo, true)
  design.paint(Cell { row: 4, column: 5 }, :madder, false)
  pattern = design.to_pattern(" Té_1 ", :steady) else panic("it was refused")
  expect pattern.id == "steady_i.i-...-m.._Té_1" and pattern.name == "Té_1"
  expect from_id(pattern.id) == pattern
  expect design.to_pattern("", :gentle)?.name == "My motif"
}

test "a design needs three rows" {
  var design = Design()
  expect design.to_pattern("Nothing", :gentle) is none
  design.paint(Cell { row: 0, column: 0 }, :indigo, true)
  expect design.to_pattern("Dots", :gentle) is none
}

test "a damaged or oversized id is refused" {
  expect from_id(
    each("", "eye", "hard_i-i-i_A", "gentle_i-ii-i_A", "gentle_i-i-i_", "gentle_i-i-i")
  ) is none
  expect from_id("gentle_{"i-".repeat(13)}i_Tall") is none
  expect from_id("gentle_i-i-i_{"n".repeat(25)}") is none
}

test "a line joins its ends, and has no gaps" (from: Cell, to: Cell) {
  line = from.line_to(to)
  expect line.first() == from and line.last() == to
  for i in 1..line.size {
    expect (line[i].row - line[i - 1].row).abs() <= 1
    expect (line[i].column - line[i - 1].column).abs() <= 1
  }
}
