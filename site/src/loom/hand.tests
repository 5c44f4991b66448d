import test_tabs { css, open_blank_tab, open_tab }
import ../steps { brush, cord, row_heads, wind }

with test_tabs

test "a dragged thread catches on pegs, comes off when it's pulled back, and stays when let go" {
  set_time_limit(120s)
  (tab, board) = (open_tab("/"), css("#frame"))
  tab.point_at(board, 0.0, 0.0)
  tab.pointer_down()
  for (x, y) in [(-4.0, 0.0), (0.0, 3.0), (31.0, 3.0), (31.0, 0.0)] { tab.point_at(board, x, y) }
  expect row_heads(tab) == "✓ 4 15 9 13"
  tab.point_at(board, 31.0, 3.0)
  tab.point_at(board, 32.5, 6.0)
  expect row_heads(tab) == "✓ 7 15 9 13" and tab.count(css(".in-hand")) == 1
  tab.pointer_up()
  tab.point_at(board, 27.0, 6.0)
  expect row_heads(tab) == "✓ 4 15 9 13" and tab.count(css(".in-hand")) == 0
  wind(tab, [(27, 6)])
  expect row_heads(tab) == "✓ ✓ 15 9 13"
}

test "a finger drags the thread, and a second one on the picture doesn't disturb it" {
  set_time_limit(120s)
  (tab, board) = (open_blank_tab(), css("#frame"))
  tab.add_touch_screen()
  tab.visit("/")
  tab.finger_down(board, 0.0, 0.0)
  tab.finger_move(board, -4.0, 0.0)
  tab.finger_down(board, 8.0, 3.0, finger: 2)
  tab.finger_move(board, 0.0, 3.0, finger: 2)
  tab.finger_up(finger: 2)
  expect cord(tab) == "M0 0L-4 0"
  tab.finger_move(board, 0.0, 3.0)
  tab.finger_up()
  expect row_heads(tab) == "✓ 11 15 9 13"
}

test "a thread that's let go just past the peg it caught on doesn't jump to the next" {
  set_time_limit(120s)
  (tab, board) = (open_tab("/"), css("#frame"))
  wind(tab, [(0, 3)])
  tab.point_at(board, 27.0, 3.0)
  tab.pointer_down()
  for y in [3.0, 4.2] { tab.point_at(board, 31.0, y) }
  tab.pointer_up()
  expect cord(tab) == "M0 0L0 3M27 3L31 3"
}

test "a thread that's let go between two pegs ends on the nearer, wherever it came from" {
  set_time_limit(240s)
  (tab, board) = (open_tab("/"), css("#frame"))
  (from_x, from_y) = each((27, 3), (31, 3))
  wind(tab, [(0, 3), (from_x, from_y)])
  for (y, nearest) in [(1.3, 0), (1.7, 3), (4.3, 3), (4.7, 6)] {
    tab.point_at(board, F64(from_x), F64(from_y))
    tab.pointer_down()
    tab.point_at(board, 31.0, y)
    tab.pointer_up()
    expect tab.attribute(css(".tip"), "transform") == "translate(31 {nearest})"
  }
}

test "a drag is the same whether a second finger brushes a wound, a ringed or a distant peg" {
  set_time_limit(240s)
  (tab, board) = (open_tab("/"), css("#frame"))
  tab.finger_down(board, 0.0, 0.0)
  tab.finger_move(board, -4.0, 0.0)
  (x, y) = each((0.0, 0.0), (-8.0, 3.0), (31.0, 9.0))
  brush(tab, board, x, y)
  tab.finger_move(board, 0.0, 3.0)
  tab.finger_up()
  expect cord(tab) == "M0 0L-4 0M-4 0L0 3"
}
