import test_tabs { css, open_tab }
import ./steps { cord, eye_keys, heading, open_copied_link, press_keys, row_heads, spark }

with test_tabs

const broken_link = "That link doesn't lead to a pattern, so here's one from the book."

test "a link to no pattern says so, and shows Eye while nothing is woven" {
  set_time_limit(120s)
  tab = open_tab("/?pattern=tartan")
  expect tab.is_visible(broken_link)
  expect row_heads(tab) == "9 11 15 9 13"
}

test "a link to no pattern shows the first that isn't woven, and Copy link gives that one's" {
  set_time_limit(120s)
  tab = open_tab("/")
  press_keys(tab, "{eye_keys} enter")
  tab.visit("/?pattern=tartan")
  expect tab.is_visible(broken_link) and heading(tab) == "Lozenge"
  expect open_copied_link(tab).address() == "/?pattern=lozenge"
}

// The tests in rules/pattern.tests run as native code, and this one runs the page's JavaScript.
test "a published link opens the same puzzle as ever, with the winding that was saved for it" {
  set_time_limit(120s)
  tab = open_tab(spark)
  expect row_heads(tab) == "11 11 11" and tab.count(css(".peg")) == 1 + 6 + 8
  expect tab.texts(css(".skein text")).join(" ") == "14 3 14 3 3 3 14 3 12"

  // No turn of 11 can use the peg at (-8, 0), so it's one that the dyer left as a spare.
  tab.store(:local, "windings", `{"gentle_.i.-imi-.i._Spark":[{"x":-4,"y":0},{"x":-8,"y":0}]}`)
  expect cord(tab) == "M0 0L-4 0M-4 0L-8 0"
}
