import test_tabs { css, open_tab }
import ./steps { bar, caption, listed, press_keys, spark, wind }

with test_tabs

test "a linked pattern joins the book once the knot is chosen, but not for a refusal or a hint" {
  set_time_limit(120s)
  tab = open_tab(bar)
  wind(tab, [(7, 3)])
  expect caption(tab).starts_with("That peg isn't part of this turn.")
  press_keys(tab, "h s backspace")
  expect listed(tab).is_empty()
  if each(true, false) { tab.reload() }
  expect listed(tab).is_empty()
  wind(tab, [(0, 0)])
  expect listed(tab) == ["Bar: Gentle"] and tab.is_disabled("Undo")
}

test "a painted pattern's cloth isn't counted, and neither it nor the book's last has a Next link" {
  set_time_limit(120s)
  (tab, next) = (open_tab(spark), css("a.onward"))
  press_keys(tab, "x x x enter")
  expect listed(tab) == ["Spark: Woven, 22%"] and tab.is_visible("0 of 12 woven")
  expect tab.count(css(".cloth")) == 1 and tab.count(next) == 0

  tab.visit("/?pattern=tree-of-life")
  press_keys(tab, "x ".repeat(13) + "enter")
  expect tab.texts(css(".shelf small"))[11] == "Woven, 7%"
  expect tab.count(css(".cloth")) == 1 and tab.count(next) == 0

  tab.visit("/?pattern=eye")
  press_keys(tab, "x x x x x enter")
  expect tab.texts(next) == ["Next: Lozenge"]
}
