import test_tabs { css, open_tab }
import ./steps {
  bar, caption, cord, eye_keys, eye_moves, figures, game_shown, press_keys, row_heads, wind,
}

with test_tabs

test "the first pattern can be wound and woven with the keys alone" {
  set_time_limit(120s)
  tab = open_tab("/")
  press_keys(tab, "{eye_keys} enter")
  expect caption(tab).starts_with("A flawless cloth")
}

test "a direction with no peg winds nothing, and keys undo, redo and ask for a hint" {
  set_time_limit(120s)
  tab = open_tab("/")
  press_keys(tab, "w a c control+z")
  expect row_heads(tab) == "5 11 15 9 13"
  tab.press("control+shift+z")
  tab.press("h")
  expect figures(tab) == "1 of 5, 14%" and caption(tab) == "Try the flashing peg: right 4."
}

test "Enter leads the thread to the peg that has the focus" {
  set_time_limit(120s)
  tab = open_tab("/")
  tab.press_in("Left 4", "enter")
  expect row_heads(tab) == "5 11 15 9 13"
}

test "keys don't move the thread while the help is open" {
  set_time_limit(120s)
  tab = open_tab("/")
  tab.click("How to play")
  tab.press("a")
  tab.click("Got it")
  expect row_heads(tab) == "9 11 15 9 13"
}

test "the help says that the keys go by their places" {
  set_time_limit(120s)
  tab = open_tab("/")
  tab.click("How to play")
  expect tab.has_text(css("dialog"), "go by their places on an English (QWERTY) keyboard")
}

test "a hint to unwind can be taken with the keys, when there's nothing to undo" {
  set_time_limit(120s)
  (tab, marked) = (open_tab("/"), css(".peg:has(.beacon)"))
  press_keys(tab, "a c d w")
  tab.reload()
  tab.press("h")
  expect caption(tab).ends_with("Choose the flashing peg to unwind to it.")
  for _ in 0..15 {
    if not tab.is_focused(marked) { tab.press("tab") }
  }

  expect tab.is_focused(marked)
  tab.press("enter")
  expect cord(tab) == "M0 0L-4 0M-4 0L0 3M27 3L31 3"
}

test "the keys can unwind a saved winding to every peg that a click can" {
  set_time_limit(120s)
  (by_keys, by_mouse) = (open_tab("/"), open_tab("/", browser: "another"))
  wind(by_mouse, eye_moves)
  wind(by_keys, eye_moves)
  by_keys.reload()
  for place in eye_moves[..12].reversed() + [(0, 0), (0, 0)] {
    wind(by_mouse, [place])
    by_keys.press("backspace")
    expect cord(by_keys) == cord(by_mouse) and figures(by_keys) == figures(by_mouse)
  }

  by_keys.press("control+z")
  expect cord(by_keys) == "M0 0L-4 0"
}

test "H and W leave a flawless cloth where it is" {
  set_time_limit(120s)
  tab = open_tab("/")
  press_keys(tab, "{eye_keys} enter h w")
  expect tab.count(css(".cloth")) == 1 and caption(tab).starts_with("A flawless cloth")
}

test "H goes back from a flawed cloth to the frame, and gives a hint" {
  set_time_limit(120s)
  tab = open_tab("/")
  press_keys(tab, "a c d x a a x e d z x enter")
  expect figures(tab) == "4 of 5, 76%" and tab.count(css(".cloth")) == 1
  tab.press("h")
  expect tab.count(css(".cloth")) == 0 and tab.count(css(".beacon")) == 1
  expect caption(tab).ends_with("Choose the flashing peg to unwind to it.")
}

test "a key does nothing whenever its button is disabled" {
  set_time_limit(240s)
  tab = open_tab("/")

  // These leave a fresh frame, a hint, a flawless winding, its cloth, and a flawed cloth.
  openings: List<Text> = ["", "a c h", eye_keys, "{eye_keys} enter", "x x x x x enter"]
  press_keys(tab, openings[each(0..5)])

  // A refusal would be lost if a key so much as tidied the frame.
  if tab.count(css("#frame")) == 1 { wind(tab, [(-8, 3)]) }
  before = game_shown(tab)
  for (button, key) in [
    ("Undo", "control+z"),
    ("Redo", "control+shift+z"),
    ("Hint", "h"),
    ("Chalk", "s"),
    ("Follow the chalk", "f"),
  ] {
    if tab.is_disabled(button) { tab.press(key) }
    expect game_shown(tab) == before
  }
}

const no_way = "The thread can't go that way."
const all_wound = "Every row is wound. Choose a wound peg to unwind to it."

test "a direction with no peg says so, until the next move" {
  set_time_limit(120s)
  tab = open_tab("/")
  tab.press("w")
  expect cord(tab) == "" and caption(tab) == no_way
  tab.press("a")
  expect cord(tab) == "M0 0L-4 0" and caption(tab).starts_with("Just right.")
  press_keys(tab, "c x x x x w")
  expect caption(tab) == all_wound
}

test "a direction does nothing while a cloth is shown" {
  set_time_limit(120s)
  tab = open_tab("/")
  press_keys(tab, "x x x x x enter")
  before = game_shown(tab)
  tab.press("w")
  expect game_shown(tab) == before
  tab.click("Back to the frame")
  expect caption(tab).starts_with("It's wound, though")
}

test "at every step of a game, each direction key either winds the thread or says why not" {
  set_time_limit(240s)
  tab = open_tab(bar)

  // The first game is finished, and the second runs out of thread.
  (keys, ending) = each(("x x x", "It's wound"), ("a x e e x z z", "There isn't enough thread"))
  press_keys(tab, keys)
  expect caption(tab).starts_with(ending)
  for _ in keys.words() {
    before = cord(tab)
    reason = if tab.is_visible("Weave the cloth") { all_wound } else { no_way }
    for key in "q w e a d z x c".words() {
      tab.press(key)
      if cord(tab) == before {
        expect caption(tab) == reason
        tab.press("backspace")  // This clears the caption for the next key.
      }

      tab.press("control+z")
    }

    tab.press("backspace")
  }
}
