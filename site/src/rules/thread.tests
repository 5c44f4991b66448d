test "units of one dye make one band" {
  expect bands([]).is_empty()
  expect bands([:indigo, :indigo, :undyed, :indigo]) == [
    Band { dye: :indigo, start: 0, length: 2 },
    Band { dye: :undyed, start: 2, length: 1 },
    Band { dye: :indigo, start: 3, length: 1 },
  ]
}
