test "each pattern is found by its own id" {
  for pattern in patterns { expect find(pattern.id) == pattern }
  expect find("tree-of-life")?.name == "Tree of life"
  expect find("tartan") is none
}

// Each one's puzzle is pinned by published.txt.
test "the book's patterns stay in the same order" {
  expect patterns.map(pattern => pattern.id).join(" ")
    == "eye lozenge fish tulip heart rooster pomegranate horns moth horse star tree-of-life"
}
