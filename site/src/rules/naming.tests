test "typing is taken up to the 24th character of the name, and spaces round it don't count" {
  (twenty, threads) = ("n".repeat(20), "🧵".repeat(24))
  expect kept_before_caret("", "") == "" and kept_before_caret("{twenty}abcd", "") == "{twenty}abcd"
  expect kept_before_caret("{twenty}abcde", "") == "{twenty}abcd"
    and kept_before_caret("abcdef", twenty) == "abcd"
  expect kept_before_caret("  {twenty}abcd ", " ") == "  {twenty}abcd "
  expect kept_before_caret("{twenty}abc e", "") == "{twenty}abc "
    and kept_before_caret("{threads}🧵", "") == threads
}
