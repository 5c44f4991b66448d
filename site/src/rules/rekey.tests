test "an entry keeps its value and its place, and the others keep theirs" {
  (from, to, entries) = each(
    ("a", "x", "x1 b2 c3"),
    ("b", "x", "a1 x2 c3"),
    ("c", "x", "a1 b2 x3"),
    ("a", "c", "c1 b2"),
    ("c", "a", "b2 a3"),
    ("x", "b", "a1 b2 c3"),
    ("x", "y", "a1 b2 c3"),
  )
  var saved = Map<Text, Int>.of_pairs([("a", 1), ("b", 2), ("c", 3)])
  rekey(edit saved, from, to)
  expect saved.map((id, value) => "{id}{value}").join(" ") == entries
}
