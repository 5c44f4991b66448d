import test_tabs { css, open_tab }
import ./steps { cord, eye_moves, peg, row_heads, wind }

with test_tabs

test "before any move, the loose rows show the thread with no detours" {
  tab = open_tab("/")
  expect tab.count(css(".loose")) == 5

  // Each row of the first pattern is 27 long, and each turn is 3.
  for row, start in [3, 33, 63, 93, 123] {
    expect tab.attribute(css(".loose .row-{row} use"), "style") == "translate: -{start}px;"
  }

  expect tab.attribute(css(".loose .row-1"), "transform") == "translate(27 6) scale(-1 1)"
  expect tab.attribute(css(".sketch .cells-madder"), "d") == "M9 6h9v3h-9z"
}

test "a row's number counts down as the thread takes a detour" {
  tab = open_tab("/")
  expect row_heads(tab) == "9 11 15 9 13"
  expect tab.texts(css(".length")) == ["3", "4"]
  tab.click("Left 4")
  expect row_heads(tab) == "5 11 15 9 13"
  tab.click("Down and right 5, and across row 1")
  expect row_heads(tab) == "✓ 11 15 9 13"
  expect cord(tab) == "M0 0L-4 0M-4 0L0 3"
  expect tab.attribute(css(".wound .row-0 use"), "style") == "translate: -9px;"
}

test "pointing at a peg slides every later row, and commits to nothing" {
  tab = open_tab("/")
  tab.hover("Left 4")
  for row, start in [9, 39, 69, 99, 129] {
    expect tab.attribute(css(".loose .row-{row} use"), "style") == "translate: -{start}px;"
  }

  tab.hover(css("h1"))
  expect tab.attribute(css(".loose .row-4 use"), "style") == "translate: -123px;"
  expect row_heads(tab) == "9 11 15 9 13"
}

test "a turn that's too short spoils its row, and the next turn has to make up for it" {
  tab = open_tab("/")
  wind(tab, [(0, 3)])
  expect row_heads(tab) == "✗ 17 15 9 13"
}

test "choosing a wound peg unwinds the thread to it" {
  tab = open_tab("/")
  wind(tab, eye_moves[..8])
  expect row_heads(tab) == "✓ ✓ ✓ 9 13"
  wind(tab, [(31, 3)])
  expect row_heads(tab) == "✓ 7 15 9 13"
}

test "a double click makes one move" {
  tab = open_tab("/")
  tab.double_click(peg(-4, 0))
  tab.double_click(peg(0, 3))
  expect row_heads(tab) == "✓ 11 15 9 13"
}
