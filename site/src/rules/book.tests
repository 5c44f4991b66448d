test "each pattern is found by its own id" {
  for pattern in patterns { expect find(pattern.id) == pattern }
  expect find("tree-of-life")?.name == "Tree of life"
  expect find("tartan") is none
}

// Saved work is a list of pegs, so it would be lost if a change to the dyer moved them.
test "the book's puzzles stay the same" {
  turns = patterns.map(pattern => {
    puzzle = pattern.puzzle()
    List.filled_by(pattern.motif.rows.size, row => "{puzzle.turn_length(row)}").join(" ")
  })

  expect turns == [
    "9 11 15 9 13",
    "9 17 9 15 11 9 13",
    "17 11 15 9 13 13 9",
    "13 9 17 11 11 9 9 9 15",
    "15 13 9 11 19 15 21 23 13",
    "15 13 13 11 21 13 17 13 23 19",
    "13 19 13 17 9 11 21 15 15 13 23",
    "19 15 17 11 19 17 19 15 13 13 9",
    "15 17 9 13 29 23 21 27 13 13 13",
    "21 19 13 23 15 13 25 29 9 23 9 3",
    "15 25 13 17 13 19 9 13 27 13 9 27 23",
    "23 23 13 21 9 13 9 25 17 29 19 13 21",
  ]
}
