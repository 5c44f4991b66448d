import test_tabs { open_tab }
import ./steps { caption, eye_moves, row_heads, wind }

with test_tabs

test "winding by eye gives no length away, and is remembered" {
  set_time_limit(120s)
  tab = open_tab("/")
  tab.click("Wind by eye")
  tab.reload()
  wind(tab, eye_moves[..4])
  expect row_heads(tab) == "✓ ? ? ? ?"
  expect caption(tab)
    == "Take detours until row 2 lies true on the sketch, then go to the gold peg."
}

test "the thread still winds with the sound on" {
  set_time_limit(120s)
  tab = open_tab("/")
  tab.click("Sound")
  wind(tab, eye_moves[..2])
  expect row_heads(tab) == "✓ 11 15 9 13"
}
