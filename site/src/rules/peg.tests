const origin = Peg { x: 0, y: 0 }

test "a span is 4 for each step across, 3 down and 5 on the slant" {
  expect span(origin, Peg { x: -8, y: 0 }) == 8
  expect span(origin, Peg { x: 0, y: 9 }) == 9
  expect span(origin, Peg { x: 4, y: -3 }) == 5
  expect span(origin, Peg { x: -12, y: 9 }) == 15
}

test "there's no span off the grid's lines, or from a peg to itself" {
  expect span(origin, Peg { x: 8, y: 3 }) is none
  expect span(origin, origin) is none
}

test "a peg is in the way only if it's on the line and between the ends" {
  far = Peg { x: 8, y: 6 }
  expect Peg { x: 4, y: 3 }.is_between(origin, far)
  expect Peg { x: 4, y: 3 }.is_between(far, origin)
  expect not Peg { x: 4, y: 6 }.is_between(origin, far)
  expect not Peg { x: 12, y: 9 }.is_between(origin, far)
  expect not far.is_between(origin, far)
}
