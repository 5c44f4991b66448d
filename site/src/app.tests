import test_tabs { css, open_tab, wait }
import ./steps {
  bar, caption, cord, drawn_bands, eye_moves, figures, open_on_phone, peg, press_keys, row_heads,
  wind,
}

with test_tabs

test "the first game in README.md runs as shown" {
  set_time_limit(120s)
  (tab, gold) = (open_tab("/?pattern=eye"), css(".row-head.next text"))

  // These are each row's keys, the gold peg's number before each key, and the match afterward.
  for row, (keys, numbers, percent) in [
    ("a c", "9 5", 14),
    ("d x a", "11 7 4", 33),
    ("a x e", "15 11 5", 66),
    ("d z", "9 5", 85),
    ("z x e", "13 8 5", 100),
  ] {
    var shown = List<Text>()
    for key in keys.words() {
      shown.extend(tab.texts(gold))
      tab.press(key)
    }

    expect shown.join(" ") == numbers and figures(tab) == "{row + 1} of 5, {percent}%"
  }

  expect row_heads(tab) == "✓ ✓ ✓ ✓ ✓"
  tab.click("Weave the cloth")
  expect caption(tab) == "A flawless cloth, just as the dyer planned it."
}

test "before any move, the loose rows show the thread with no detours" {
  set_time_limit(120s)
  tab = open_tab("/")
  expect tab.count(css(".loose")) == 5

  // Each row of the first pattern is 27 long, and each turn is 3.
  for row, start in [3, 33, 63, 93, 123] {
    expect tab.attribute(css(".loose .row-{row} use"), "style") == "translate: -{start}px;"
  }

  expect tab.attribute(css(".loose .row-1"), "transform") == "translate(27 6) scale(-1 1)"
  expect tab.attribute(css(".sketch .cells-madder"), "d") == "M9 6h9v3h-9z"

  // The dyer started the third row at 9 + 27 + 11 + 27 + 15, and its madder is 9 further on.
  expect drawn_bands(tab, "#thread [stroke='#ad3528']") == ["0: 98 to 107"]
}

test "a row's number counts down as the thread takes a detour" {
  set_time_limit(120s)
  tab = open_tab("/")
  expect row_heads(tab) == "9 11 15 9 13"
  expect tab.texts(css(".length")) == ["3", "4"]
  tab.click("Left 4")
  expect row_heads(tab) == "5 11 15 9 13"
  tab.click("Down and right 5, and across row 1")
  expect row_heads(tab) == "✓ 11 15 9 13"
  expect cord(tab) == "M0 0L-4 0M-4 0L0 3"
  expect tab.attribute(css(".outlook"), "d") == "M27 3L27 6M0 6L0 9M27 9L27 12M0 12L0 15"
  expect tab.attribute(css(".wound .row-0 use"), "style") == "translate: -9px;"
}

test "pointing at a peg slides every later row, and commits to nothing" {
  set_time_limit(120s)
  tab = open_tab("/")
  tab.hover("Left 4")
  for row, start in [9, 39, 69, 99, 129] {
    expect tab.attribute(css(".loose .row-{row} use"), "style") == "translate: -{start}px;"
  }

  tab.hover(css("h1"))
  expect tab.attribute(css(".loose .row-4 use"), "style") == "translate: -123px;"
  expect row_heads(tab) == "9 11 15 9 13"
}

test "a turn that's too short spoils its row, and the next turn has to make up for it" {
  set_time_limit(120s)
  tab = open_tab("/")
  wind(tab, [(0, 3)])
  expect row_heads(tab) == "✗ 17 15 9 13"
}

test "choosing a wound peg unwinds the thread to it" {
  set_time_limit(120s)
  tab = open_tab("/")
  wind(tab, eye_moves[..8])
  expect row_heads(tab) == "✓ ✓ ✓ 9 13"
  wind(tab, [(31, 3)])
  expect row_heads(tab) == "✓ 7 15 9 13"
}

test "a double click makes one move" {
  set_time_limit(120s)
  tab = open_tab("/")
  tab.double_click(peg(-4, 0))
  tab.double_click(peg(0, 3))
  expect row_heads(tab) == "✓ 11 15 9 13"
}

test "the page talks a player through a whole winding" {
  set_time_limit(120s)
  tab = open_tab("/")
  expect caption(tab).ends_with("in exactly 9.") and figures(tab) == "0 of 5, 0%"
  wind(tab, eye_moves[..1])
  expect caption(tab).starts_with("Just right.") and figures(tab) == "0 of 5, 0%"
  wind(tab, eye_moves[1..3])
  expect caption(tab) == "Reach the gold peg in exactly 7 more, and row 2 lines up."
  expect figures(tab) == "1 of 5, 14%"
  wind(tab, eye_moves[3..])
  expect caption(tab).starts_with("Every band is in its place.") and figures(tab) == "5 of 5, 100%"
}

// Trying every route would take minutes here, so the time limit is part of the test.
test "the caption keeps up on a crowded frame, however much thread is to be made up" {
  set_time_limit(120s)
  tab = open_tab("/?pattern=knotty_i-o-m-m-o-.-i-.-m-.-o-o-m_Crowded")
  press_keys(tab, "x ".repeat(12))
  expect caption(tab) == "The free pegs can't make 245. Unwind, or let it blur."
}

test "a last row that's 4 early leaves 59 of 67 counted units right" {
  set_time_limit(120s)
  tab = open_tab("/")
  wind(tab, eye_moves[..11] + [(0, 15)])
  expect figures(tab) == "4 of 5, 88%" and row_heads(tab) == "✓ ✓ ✓ ✓ ✗"
  expect caption(tab).starts_with("It's wound, though some bands have drifted.")
}

test "a peg that's out of reach says why, until the next move" {
  set_time_limit(120s)
  tab = open_tab("/")
  wind(tab, [(31, 3)])
  expect caption(tab).starts_with("That peg isn't part of this turn.")
  wind(tab, [(-4, 6)])
  expect caption(tab).starts_with("The thread only runs level")
  wind(tab, [(-4, 0), (-4, 12)])
  expect caption(tab) == "Another peg is in the way." and cord(tab) == "M0 0L-4 0"
  wind(tab, [(0, 3)])
  expect caption(tab).starts_with("Reach the gold peg")
}

test "a row that the thread is too short to cross is refused, and the thread stays where it is" {
  set_time_limit(120s)
  tab = open_tab(bar)
  wind(tab, [(-4, 0), (0, 3), (7, 0), (7, 3), (3, 6), (-4, 6), (-8, 9), (-4, 9), (0, 9)])
  expect caption(tab) == "There isn't enough thread left for that."
  expect tab.attribute(css(".tip"), "transform") == "translate(-4 9)"
  expect figures(tab) == "2 of 3, 66%" and tab.is_visible("4 of 45 left")
}

test "Undo takes back a move or a fresh start, and a new move ends Redo" {
  set_time_limit(120s)
  tab = open_tab("/")
  expect tab.is_disabled("Undo") and tab.is_disabled("Start over")
  wind(tab, eye_moves[..2])
  tab.click("Start over")
  expect cord(tab) == ""
  tab.click("Undo")
  tab.click("Undo")
  expect cord(tab) == "M0 0L-4 0"
  tab.click("Redo")
  expect figures(tab) == "1 of 5, 14%"
  wind(tab, [(31, 3)])
  expect tab.is_disabled("Redo")
}

test "winding uses up the thread, and never changes its bands" {
  set_time_limit(120s)
  tab = open_tab("/")
  lengths = "18 9 23 6 9 6 18 6 3 9 3 6 12 6 9 6 25 9 36"
  expect tab.texts(css(".skein text")).join(" ") == lengths and tab.is_visible("219 of 219 left")
  wind(tab, eye_moves[..3])
  expect tab.texts(css(".skein text")).join(" ") == lengths and tab.is_visible("179 of 219 left")
  expect tab.attribute(css(".skein g"), "style") == "translate: -40px;"
}

test "a hint marks a peg, and goes once the thread has moved" {
  set_time_limit(120s)
  tab = open_tab("/")
  marked = css(".peg:has(.beacon)")
  wind(tab, eye_moves[..3] + [(31, 0)])
  tab.click("Hint")
  expect caption(tab).ends_with("Choose the flashing peg to unwind to it.")
  expect tab.attribute(marked, "transform") == "translate(31 3)"
  tab.click(marked)
  expect tab.count(marked) == 0
  tab.click("Hint")
  expect caption(tab) == "Try the flashing peg: down 3."
  expect tab.attribute(marked, "transform") == "translate(31 6)"
}

test "on a phone, the frame slides to keep the side that's being wound in view" {
  set_time_limit(120s)
  tab = open_on_phone("/", has_touch_screen: false)
  expect tab.bounding_box(peg(-8, 3)).x > 0.0
  wind(tab, eye_moves[..2])
  wait(1s)
  box = tab.bounding_box(peg(31, 3))
  expect box.x + box.width < 360.0 and not tab.overflows_horizontally(css("html"))
}

test "clicking and typing at random never breaks the page" {
  set_time_limit(240s)
  open_tab("/").run_random_steps(60)
}
