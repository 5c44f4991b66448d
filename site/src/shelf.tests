import test_tabs { css, open_tab }
import ./steps {
  cord, eye_keys, eye_moves, figures, game_shown, paint, press_keys, row_heads, spark, wind,
}

with test_tabs

test "each pattern keeps its own winding, and Undo doesn't reach from one into another" {
  set_time_limit(120s)
  tab = open_tab("/")
  wind(tab, eye_moves[..2])
  tab.click(css("a[href$=fish]"))
  expect row_heads(tab) == "17 11 15 9 13 13 9" and cord(tab) == "" and tab.is_disabled("Undo")
  tab.back()
  expect figures(tab) == "1 of 5, 14%"
  tab.reload()
  expect figures(tab) == "1 of 5, 14%"
}

test "two tabs share a winding, and neither can undo the other's moves" {
  set_time_limit(120s)
  (first, second) = (open_tab("/"), open_tab("/"))
  wind(first, eye_moves[..2])
  wind(second, eye_moves[2..5])
  expect figures(first) == "2 of 5, 33%" and first.is_disabled("Undo")
}

test "the game goes on when nothing can be saved" {
  set_time_limit(120s)
  tab = open_tab("/")
  tab.set_storage_full(true)
  wind(tab, eye_moves[..5])
  expect figures(tab) == "2 of 5, 33%"
}

test "saved moves are wound only as far as the rules allow" {
  set_time_limit(120s)
  tab = open_tab("/")
  tab.store(:local, "windings", `{"eye":[{"x":-4,"y":0},{"x":31,"y":3},{"x":0,"y":3}]}`)
  expect cord(tab) == "M0 0L-4 0"
  wind(tab, [(0, 3)])
  expect figures(tab) == "1 of 5, 14%"
}

test "a link to no pattern says so, and shows the first" {
  set_time_limit(120s)
  tab = open_tab("/?pattern=tartan")
  expect tab.is_visible("That link doesn't lead to a pattern, so here's one from the book.")
  expect row_heads(tab) == "9 11 15 9 13"
}

// The tests in rules/pattern.tests run as native code, and this one runs the page's JavaScript.
test "a published link opens the same puzzle as ever, with the winding that was saved for it" {
  set_time_limit(120s)
  tab = open_tab(spark)
  expect row_heads(tab) == "11 11 11" and tab.count(css(".peg")) == 1 + 6 + 8
  expect tab.texts(css(".skein text")).join(" ") == "14 3 14 3 3 3 14 3 12"

  // No turn of 11 can use the peg at (-8, 0), so it's one that the dyer left as a spare.
  tab.store(:local, "windings", `{"gentle_.i.-imi-.i._Spark":[{"x":-4,"y":0},{"x":-8,"y":0}]}`)
  expect cord(tab) == "M0 0L-4 0M-4 0L-8 0"
}

test "a fresh start can still be undone after another tab has wound another pattern" {
  set_time_limit(120s)
  (first, second) = (open_tab("/"), open_tab("/?pattern=fish"))
  wind(first, eye_moves[..5])
  first.click("Start over")
  wind(second, [(0, 3)])
  expect first.is_enabled("Undo")
  first.click("Undo")
  expect figures(first) == "2 of 5, 33%"
}

test "nothing that's done to other patterns in another tab disturbs a game" {
  set_time_limit(240s)
  (first, second) = (open_tab("/?pattern=eye"), open_tab("/?pattern=fish"))

  // These leave steps to undo and redo, a hint, and a woven cloth.
  keys = each("a c d control+z", "a c h", "{eye_keys} enter")
  press_keys(first, keys)
  before = game_shown(first)

  for key in "x control+z h x x x x x x x enter".words() {
    second.press(key)
    expect game_shown(first) == before
  }

  expect second.count(css(".cloth")) == 1
  second.click("Dye your own")
  paint(second, "space down down space")
  second.click("Dye the thread")
  expect game_shown(first) == before
}
