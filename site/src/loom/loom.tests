import test_tabs { BrowserTab, css, open_tab, wait }
import ../steps { figures }

with test_tabs

// Whether something is wholly in the part of the frame that shows, once that has stopped sliding.
fn is_in_view(tab: BrowserTab, target: Str) -> Bool {
  wait(1s)
  (box, loom) = (tab.bounding_box(target), tab.bounding_box(css(".loom")))
  loom.x <= box.x and box.x + box.width <= loom.x + loom.width
}

test "on a phone, a hint to unwind into the last turn shows its peg" {
  set_time_limit(120s)
  (tab, marked) = (open_tab("/"), css(".peg:has(.beacon)"))
  tab.resize(360, 740)
  for key in "a c d z h".words() { tab.press(key) }
  expect tab.attribute(marked, "transform") == "translate(31 3)" and is_in_view(tab, marked)
  tab.click(marked)
  expect figures(tab) == "1 of 5, 20%"
}
