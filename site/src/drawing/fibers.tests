// Reads each dash of a path as its left end, its height and its right end.
fn dashes(path: Str) -> List<List<F64>> {
  path[1..].split('M')
    .list()
    .map(it => it.replace("H", " ").words().list().filter_map(n => n.to_float()))
}

test "every fiber of a band ends within half a unit of the band's true ends" {
  layers = strokes([List.filled(5, Dye.undyed), [:undyed, :madder, :madder, :madder, :undyed]], 10)
  expect layers.map(it => it.color) == [Dye.undyed.color, Dye.madder.tint, Dye.madder.color]
  expect dashes(layers[0].path).size == 20 and dashes(layers[2].path).size == 10
  for it in dashes(layers[2].path) {
    expect 0.5 < it[0] < 1.5 and 3.0 < it[1] < 6.0 and 3.5 < it[2] < 4.5
  }
}
