// Games in several tabs at once. Chalk, renaming and the studio have such tests in their own files.
import test_tabs { css, open_tab }
import ./steps { chalk, eye_keys, eye_moves, figures, game_shown, paint, press_keys, wind }

with test_tabs

test "two tabs share a winding, and neither can undo the other's moves" {
  set_time_limit(120s)
  (first, second) = (open_tab("/"), open_tab("/"))
  wind(first, eye_moves[..2])
  wind(second, eye_moves[2..5])
  expect figures(first) == "2 of 5, 33%" and first.is_disabled("Undo")
}

test "unwinding in one tab puts away the cloth that another shows, which stays in the book" {
  set_time_limit(120s)
  (first, second) = (open_tab("/?pattern=eye"), open_tab("/?pattern=eye"))
  wind(first, eye_moves)
  first.click("Weave the cloth")
  expect first.count(css(".cloth")) == 1 and second.count(css("#frame")) == 1
  second.press("backspace")
  expect first.count(css("#frame")) == 1 and figures(first) == "4 of 5, 85%"
  expect first.is_visible("59 of 219 left") and chalk(first) == ["5: M0 12L-4 15L-4 18L0 15"]
  expect first.is_disabled("Undo") and first.texts(css(".shelf small"))[0] == "Woven, 100%"
}

test "a fresh start can still be undone after another tab has wound another pattern" {
  set_time_limit(120s)
  (first, second) = (open_tab("/"), open_tab("/?pattern=fish"))
  wind(first, eye_moves[..5])
  first.click("Start over")
  wind(second, [(0, 3)])
  expect first.is_enabled("Undo")
  first.click("Undo")
  expect figures(first) == "2 of 5, 33%"
}

test "nothing that's done to other patterns in another tab disturbs a game" {
  set_time_limit(240s)
  (first, second) = (open_tab("/?pattern=eye"), open_tab("/?pattern=fish"))

  // These leave steps to undo and redo, a hint, and a woven cloth.
  keys = each("a c d control+z", "a c h", "{eye_keys} enter")
  press_keys(first, keys)
  before = game_shown(first)

  for key in "x control+z h x x x x x x x enter".words() {
    second.press(key)
    expect game_shown(first) == before
  }

  expect second.count(css(".cloth")) == 1
  second.click("Dye your own")
  paint(second, "space down down space")
  second.click("Dye the thread")
  expect game_shown(first) == before
}
