// Chalking lines on the page, and following them. Their rules are tested in rules/line.tests and
// rules/plan.tests.
import test_tabs { BrowserTab, css, open_blank_tab, open_tab, wait }
import ./steps {
  bar, caption, chalk, cord, eye_moves, figures, game_shown, open_on_phone, peg, press_keys,
  row_heads, wind,
}

with test_tabs

const third_line = "3: M0 6L-4 6L-8 9L-4 9L0 9"

// Tulip's third turn is chalked all the way, and is still selected.
fn chalk_third_turn() -> BrowserTab {
  tab = open_tab("/?pattern=tulip")
  tab.click("Chalk")
  wind(tab, [(0, 9), (-4, 6), (-8, 9), (-4, 9), (0, 9)])
  tab
}

// Eye is wound to the end, and then unwound into its second turn.
fn unwind_eye() -> BrowserTab {
  tab = open_tab("/")
  wind(tab, eye_moves)
  expect tab.is_disabled("Chalk")
  wind(tab, [(31, 3)])
  tab
}

const eye_lines: List<Text> = [
  "2: M27 3L31 3L31 6L27 6",
  "3: M0 6L-4 6L-4 12L0 9",
  "4: M27 9L31 9L27 12",
  "5: M0 12L-4 15L-4 18L0 15",
]

// Tulip's first three turns are chalked, and the first and the third share a peg.
fn chalk_three_turns() -> BrowserTab {
  tab = chalk_third_turn()
  wind(tab, [(0, 3), (-4, 3), (-4, 6), (0, 3), (33, 6), (37, 6), (33, 6)])
  tab
}

const three_lines: List<Text> = ["1: M0 0L-4 3L-4 6L0 3", "2: M33 3L37 6L33 6", third_line]

fn clashes_only_at(tab: BrowserTab, x: Int, y: Int) -> Bool {
  marked = css(".peg:has(.clash)")
  tab.count(marked) == 1 and tab.attribute(marked, "transform") == "translate({x} {y})"
}

fn is_chalk_on(tab: BrowserTab) -> Bool { tab.attribute("Chalk", "aria-pressed") == "true" }

test "a later turn is chalked peg by peg, with the thread's refusals, and moves no thread" {
  set_time_limit(120s)
  tab = open_tab("/?pattern=tulip")
  tab.click("Chalk")
  expect caption(tab) == "Row 1: 0 chalked of 13."
  wind(tab, [(0, 9)])
  expect caption(tab) == "Row 3: 0 chalked of 17." and tab.is_disabled("Undo")
  wind(tab, [(-4, 6), (-8, 9)])
  expect caption(tab) == "Row 3: 9 chalked of 17."
  tab.click("Wind by eye")
  expect caption(tab) == "Row 3: 9 chalked."
  tab.click("Wind by eye")
  expect tab.count(css(".reachable")) == 2 and tab.texts(css(".length")) == ["4", "5"]
  expect tab.attribute("Chalk right 4", "transform") == "translate(-4 9)"
  expect tab.attribute("Chalk down and right 5", "transform") == "translate(-4 12)"
  wind(tab, [(-4, 15)])
  expect caption(tab)
    == "The thread only runs level, upright, or on a slant of 4 across and 3 down."
  wind(tab, [(37, 6)])
  expect caption(tab) == "That peg isn't part of this turn. Choose a ringed one."
  wind(tab, [(0, 9)])
  expect caption(tab) == "Another peg is in the way."
  tab.press("a")
  expect caption(tab) == "The thread can't go that way."
  wind(tab, [(-4, 9), (0, 9)])
  expect caption(tab) == "Row 3: 17 chalked of 17." and chalk(tab) == [third_line]
  expect tab.count(css(".reachable")) == 0 and cord(tab) == ""
  expect figures(tab) == "0 of 9, 0%" and tab.is_visible("433 of 433 left")
  expect tab.is_disabled("Follow the chalk")
}

test "a screen reader is told what choosing each peg would do to the chalk" {
  set_time_limit(120s)
  tab = open_tab("/?pattern=tulip")
  tab.click("Chalk")
  wind(tab, [(0, 9), (-4, 6), (-8, 9), (-4, 9)])
  for (x, y, label) in [
    (0, 6, "Rub out the line"),
    (-8, 9, "Cut the line back to here"),
    (0, 9, "Chalk right 4, to row 3"),
    (0, 3, "Chalk row 1"),
    (37, 6, "Out of reach"),
    (0, 0, "Out of reach"),
  ] {
    expect tab.attribute(peg(x, y), "aria-label") == label
  }
}

test "a line is in a second tab and outlasts a reload, and another pattern has none" {
  set_time_limit(120s)
  tab = chalk_third_turn()
  expect chalk(open_tab("/?pattern=tulip")) == [third_line]
  tab.click(css("a[href$=eye]"))
  expect chalk(tab).is_empty() and not is_chalk_on(tab) and tab.is_disabled("Undo")
  tab.back()
  tab.reload()
  expect chalk(tab) == [third_line]
}

test "a line is cut back, steered and rubbed out, and each of those is a step for Undo" {
  set_time_limit(120s)
  tab = chalk_third_turn()
  wind(tab, [(-8, 9)])
  expect caption(tab) == "Row 3: 9 chalked of 17."
  tab.press("backspace")
  expect caption(tab) == "Row 3: 4 chalked of 17."
  tab.press("x")
  expect caption(tab) == "Row 3: 7 chalked of 17."
  wind(tab, [(0, 6)])
  tab.press("backspace")
  expect chalk(tab).is_empty()
  for _ in 0..4 { tab.click("Undo") }
  expect caption(tab) == "Row 3: 17 chalked of 17." and chalk(tab) == [third_line]
}

test "a line starts at its turn's start and may use wound pegs, wherever the thread is" {
  set_time_limit(120s)
  tab = open_tab("/")
  wind(tab, eye_moves[..4])
  before = cord(tab)
  press_keys(tab, "s backspace d")
  expect caption(tab) == "Row 2: 4 chalked of 11." and chalk(tab) == ["2: M27 3L31 3"]
  for place in [(0, 0), (-4, 0), (0, 3)] {
    wind(tab, [place])
    expect caption(tab).starts_with("That peg isn't part of this turn.") and cord(tab) == before
  }
}

test "chalking stops at S, at a hint, and when Undo or Start over moves the thread" {
  set_time_limit(240s)
  tab = open_tab("/")
  press_keys(tab, "a s")
  expect is_chalk_on(tab)
  match each(0..4) {
    0 => tab.press("s")
    1 => tab.press("h")
    2 => tab.click("Undo")
    else => tab.click("Start over")
  }

  expect not is_chalk_on(tab) and not caption(tab).contains("chalked")
}

test "the thin strands ignore chalk, and the pegs that it could go to" {
  set_time_limit(120s)
  tab = open_tab("/")
  before = tab.attribute(css(".outlook"), "d")
  tab.click("Chalk")
  tab.hover("Chalk left 4")
  expect tab.count(css(".aimed")) == 1 and tab.attribute(css(".outlook"), "d") == before
  tab.click("Chalk left 4")
  expect tab.attribute(css(".outlook"), "d") == before and row_heads(tab) == "9 11 15 9 13"
}

test "the rows that are unwound leave their turns in chalk" {
  set_time_limit(120s)
  tab = unwind_eye()
  expect figures(tab) == "1 of 5, 14%" and chalk(tab) == eye_lines
  tab.click("Chalk")
  expect caption(tab) == "Row 2: 11 chalked of 11."
  for (row, length) in [(3, 15), (4, 9), (5, 13)] {
    tab.press_in("Chalk row {row}", "enter")
    expect caption(tab) == "Row {row}: {length} chalked of {length}."
  }
}

test "following the chalk stops at a peg that's taken, and is one step for Undo" {
  set_time_limit(120s)
  tab = chalk_three_turns()
  expect chalk(tab) == three_lines and clashes_only_at(tab, -4, 6)
  tab.click("Follow the chalk")
  expect not is_chalk_on(tab)
    and figures(tab) == "2 of 9, 17%"
    and tab.is_visible("345 of 433 left")
  expect chalk(tab) == [third_line] and clashes_only_at(tab, -4, 6)
  expect tab.attribute(peg(-4, 6), "aria-label") == "Unwind to here. It clashes"
  expect tab.is_disabled("Follow the chalk")
  expect caption(tab) == "The free pegs can't make 17. Unwind, or let it blur."
  followed = game_shown(tab)
  tab.click("Undo")
  expect cord(tab) == "" and chalk(tab) == three_lines
  tab.click("Redo")
  expect game_shown(tab) == followed and chalk(tab) == [third_line]
}

test "a thread that has left its line can't follow it, but can follow the next row's" {
  set_time_limit(120s)
  tab = chalk_three_turns()
  tab.click("Follow the chalk")
  wind(tab, [(-4, 3)])
  expect chalk(tab) == three_lines
  wind(tab, [(-4, 0)])
  before = game_shown(tab)
  tab.press("f")
  expect tab.is_disabled("Follow the chalk") and game_shown(tab) == before
  wind(tab, [(0, 3)])
  expect chalk(tab) == three_lines[1..] and tab.count(css(".clash")) == 0
  tab.press("f")
  expect figures(tab) == "3 of 9, 31%"
    and tab.is_visible("295 of 433 left")
    and chalk(tab).is_empty()
}

test "following the chalk puts back the rows that were unwound" {
  set_time_limit(120s)
  (tab, by_hand) = (unwind_eye(), open_tab("/", browser: "another"))
  expect tab.count(css(".clash")) == 0
  tab.click("Follow the chalk")
  wind(by_hand, eye_moves)
  expect figures(tab) == "5 of 5, 100%" and cord(tab) == cord(by_hand) and chalk(tab).is_empty()
}

test "following the chalk stops where a line was cut back" {
  set_time_limit(120s)
  tab = unwind_eye()
  tab.click("Chalk")
  wind(tab, [(27, 12), (31, 9)])
  tab.click("Follow the chalk")
  expect figures(tab) == "3 of 5, 66%"
    and tab.attribute(css(".tip"), "transform") == "translate(31 9)"
  expect chalk(tab) == ["4: M27 9L31 9", eye_lines[3]]
}

test "a line may be longer than the thread, which stops before a row that it can't cross" {
  set_time_limit(120s)
  tab = open_tab(bar)
  tab.click("Chalk")
  wind(tab, [(-4, 0), (0, 3), (3, 6), (7, 0), (7, 3), (3, 6)])
  wind(tab, [(0, 9), (-4, 6), (-8, 9), (-4, 9), (0, 9)])
  expect caption(tab) == "Row 3: 17 chalked of 11."
  tab.click("Follow the chalk")
  expect figures(tab) == "2 of 3, 66%" and tab.is_visible("4 of 45 left")
  expect tab.attribute(css(".tip"), "transform") == "translate(-4 9)"
  expect chalk(tab) == [third_line] and tab.count(css(".clash")) == 0
}

test "Start over clears thread and chalk in one step, and a hint ignores the chalk" {
  set_time_limit(120s)
  (tab, plain) = (unwind_eye(), open_tab("/", browser: "another"))
  tab.click("Start over")
  expect cord(tab) == "" and chalk(tab).is_empty() and tab.is_disabled("Start over")
  tab.click("Undo")
  wind(plain, eye_moves[..3])
  expect cord(tab) == cord(plain) and chalk(tab) == eye_lines
  for it in [tab, plain] { it.click("Hint") }
  expect caption(tab) == "Try the flashing peg: down 3." and caption(plain) == caption(tab)
}

test "Start over clears chalk when there's no thread" {
  set_time_limit(120s)
  tab = chalk_third_turn()
  tab.click("Start over")
  expect chalk(tab).is_empty() and tab.is_disabled("Start over")
}

test "two tabs chalk together, neither can undo the other's lines, and winding stops them both" {
  set_time_limit(120s)
  (first, second) = (open_tab("/"), open_tab("/"))
  press_keys(first, "s a")
  press_keys(second, "s c")
  expect caption(first) == "Row 1: 9 chalked of 9." and first.is_disabled("Undo")
  expect second.is_enabled("Undo")
  press_keys(second, "s a")
  expect not is_chalk_on(first) and cord(first) == "M0 0L-4 0"
  expect chalk(first) == ["1: M0 0L-4 0L0 3"]
}

test "chalk on another pattern in another tab doesn't disturb a line" {
  set_time_limit(120s)
  (first, second) = (chalk_third_turn(), open_tab("/?pattern=fish"))
  before = game_shown(first)
  press_keys(second, "s x s x backspace")
  expect game_shown(first) == before and chalk(first) == [third_line]
}

test "a saved line is kept up to its first move that isn't allowed, and only for an unwound row" {
  set_time_limit(120s)
  tab = open_blank_tab()
  tab.store(:local, "windings", `{"tulip":[{"x":0,"y":3}]}`)
  tab.visit("/?pattern=tulip")
  expect cord(tab) == "M0 0L0 3" and chalk(tab).is_empty()
  saved = `{"tulip":[[{"x":-4,"y":0}],[],[{"x":-4,"y":6},{"x":37,"y":6},{"x":0,"y":9}]]}`
  tab.store(:local, "chalk", saved)
  tab.reload()
  expect cord(tab) == "M0 0L0 3" and chalk(tab) == ["3: M0 6L-4 6"]
}

test "chalk leaves the thread where it is when nothing can be saved" {
  set_time_limit(120s)
  tab = open_tab("/")
  tab.press("a")
  tab.set_storage_full(true)
  press_keys(tab, "c s d x")
  expect cord(tab) == "M0 0L-4 0M-4 0L0 3" and chalk(tab) == ["2: M27 3L31 3L31 6"]
}

test "a linked pattern that has only been chalked stays in the book" {
  set_time_limit(120s)
  tab = open_tab(bar)
  press_keys(tab, "s a")
  tab.visit("/")
  tab.click(css("a[href$=Bar]"))
  expect chalk(tab) == ["1: M0 0L-4 0"]
}

test "on a phone, the frame slides to the selected row, and a drag does nothing" {
  set_time_limit(120s)
  (tab, board) = (open_on_phone("/?pattern=tree-of-life"), css("#frame"))
  expect tab.bounding_box(peg(47, 3)).x > 360.0
  tab.tap("Chalk")
  tab.tap(peg(39, 6))
  wait(1s)
  expect tab.bounding_box(peg(51, 30)).x < 340.0 and caption(tab) == "Row 2: 0 chalked of 23."
  tab.finger_down(board, 39.0, 3.0)
  tab.finger_move(board, 39.0, 6.0)
  expect tab.count(css(".in-hand")) == 0
  tab.finger_up()
  expect cord(tab) == "" and chalk(tab).is_empty() and caption(tab) == "Row 2: 0 chalked of 23."
}

test "a drag does nothing to the next row either, even if chalking starts partway through it" {
  set_time_limit(120s)
  (tab, board, is_late) = (open_tab("/"), css("#frame"), each(false, true))
  press_keys(tab, "s a")
  if is_late { tab.press("s") }
  tab.point_at(board, 0.0, 0.0)
  tab.pointer_down()
  if is_late {
    tab.point_at(board, -1.5, -1.5)
    tab.press("s")
  }

  for (x, y) in [(-4.0, 0.0), (0.0, 3.0)] { tab.point_at(board, x, y) }
  tab.pointer_up()
  expect cord(tab) == "" and chalk(tab) == ["1: M0 0L-4 0"]
}
