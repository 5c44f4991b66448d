import test_tabs { BrowserTab, css, open_tab, wait }
import ../steps { bar, brush, cord, figures, open_on_phone, peg, press_keys }

with test_tabs

// Whether something is wholly in the part of the frame that shows, once that has stopped sliding.
fn has_slid_into_view(tab: BrowserTab, target: Str) -> Bool {
  wait(1s)
  (box, loom) = (tab.bounding_box(target), tab.bounding_box(css(".loom")))
  loom.x <= box.x and box.x + box.width <= loom.x + loom.width
}

test "on a phone, a hint to unwind into the last turn shows its peg" {
  set_time_limit(120s)
  tab = open_on_phone("/", has_touch_screen: false)
  marked = css(".peg:has(.beacon)")
  press_keys(tab, "a c d z h")
  expect tab.attribute(marked, "transform") == "translate(31 3)" and has_slid_into_view(tab, marked)
  tab.click(marked)
  expect figures(tab) == "1 of 5, 14%"
}

test "on a phone, every hint is in view, for a player who cuts each turn short" {
  set_time_limit(240s)
  tab = open_on_phone("/", has_touch_screen: false)
  (marked, gold) = (css(".peg:has(.beacon)"), css(".reachable:has(.next)"))
  var strayed_from = Set<Text>()
  for _ in 0..40 {
    if tab.is_disabled("Hint") { break }
    tab.press("h")
    expect has_slid_into_view(tab, marked)
    tab.click(marked)
    if tab.count(gold) == 1 and strayed_from.add(cord(tab)) { tab.press_in(gold, "enter") }
  }

  expect figures(tab) == "5 of 5, 100%"
}

// A finger on the frame drags the thread, so it can only scroll the page from above or below that.
fn leaves_room_to_scroll(tab: BrowserTab, width: Int, height: Int) -> Bool {
  tab.resize(width, height)
  tab.bounding_box(css("#frame")).height <= F64(height - 60)
}

test "the Star leaves room to scroll on a phone that's held sideways" {
  set_time_limit(120s)
  expect leaves_room_to_scroll(open_tab("/?pattern=star"), 740, 360)
}

test "a frame of any shape fits a screen of any shape, with the ringed pegs in view" {
  set_time_limit(240s)
  letters = List.filled(each(3, 13), "i".repeat(each(1, 13))).join("-")
  tab = open_tab("/?pattern=knotty_{letters}_Block")
  for _ in ["left", "right"] {
    for (width, height) in [(360, 740), (568, 320), (740, 360), (820, 1180), (932, 430)] {
      expect leaves_room_to_scroll(tab, width, height)
      for n in 1..=tab.count(css(".reachable")) {
        expect has_slid_into_view(tab, css(".peg:nth-child({n} of .reachable)"))
      }
    }

    tab.press("x")
  }
}

// This motif is so narrow that a slide brings another peg under a finger that's resting on (0, 3).
fn drag_across_the_bar() -> BrowserTab {
  tab = open_on_phone(bar, has_touch_screen: false)
  frame = css("#frame")
  at_first = tab.bounding_box(frame)
  tab.finger_down(frame, 0.0, 0.0)
  for (x, y) in [(-4.0, 0.0), (0.0, 3.0)] { tab.finger_move(frame, x, y) }
  wait(2s)
  expect tab.bounding_box(frame) == at_first and not has_slid_into_view(tab, peg(7, 3))
  tab
}

test "on a phone, a drag that rests on a row's peg catches only the pegs that it goes to" {
  set_time_limit(120s)
  tab = drag_across_the_bar()
  tab.finger_move(css("#frame"), 3.0, 6.0)
  tab.finger_up()
  expect cord(tab) == "M0 0L-4 0M-4 0L0 3M3 3L3 6"
}

test "on a phone, the frame slides once a drag ends or is interrupted" {
  set_time_limit(120s)
  tab = drag_across_the_bar()
  if each(true, false) { tab.finger_up() } else { tab.cancel_touch() }
  expect has_slid_into_view(tab, peg(7, 3)) and cord(tab) == "M0 0L-4 0M-4 0L0 3"
}

test "nothing that happens during a drag moves the frame, on a screen of any shape" {
  set_time_limit(240s)
  (tab, frame) = (open_tab(bar), css("#frame"))
  (width, height) = each((360, 740), (320, 568), (740, 360), (900, 700))
  tab.resize(width, height)
  press_keys(tab, "x x")

  // The drag begins by unwinding a row. Then come a second finger, a hint and a finished winding.
  tab.finger_down(frame, 3.0, 3.0)
  at_first = tab.bounding_box(frame)
  tab.finger_move(frame, 1.5, 4.5)
  expect cord(tab) == "M0 0L0 3" and tab.bounding_box(frame) == at_first
  brush(tab, frame, 0.0, 0.0)
  for key in "h backspace x x x backspace control+z".words() {
    tab.press(key)
    wait(1s)
    expect tab.bounding_box(frame) == at_first
  }

  tab.finger_up()
  expect tab.is_focused("Weave the cloth")
}
