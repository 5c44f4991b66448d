import test_tabs { css, open_tab }

with test_tabs

test "before any move, the loose rows show the thread with no detours" {
  tab = open_tab("/")
  expect tab.count(css(".loose")) == 5

  // Each row of the first pattern is 27 long, and each turn is 3.
  for row, start in [3, 33, 63, 93, 123] {
    expect tab.attribute(css(".loose .row-{row} use"), "style") == "translate: -{start}px;"
  }

  expect tab.attribute(css(".loose .row-1"), "transform") == "translate(27 6) scale(-1 1)"
  expect tab.attribute(css(".sketch .cells-madder"), "d") == "M9 6h9v3h-9z"
}
