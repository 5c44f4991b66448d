test "a line joins its ends, and has no gaps" (from: Cell, to: Cell) {
  line = from.line_to(to)
  expect line.first() == from and line.last() == to
  for i in 1..line.size {
    expect (line[i].row - line[i - 1].row).abs() <= 1
    expect (line[i].column - line[i - 1].column).abs() <= 1
  }
}
