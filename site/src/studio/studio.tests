import random
import test_tabs { BrowserTab, css, open_tab }
import ../steps {
  bar, brush, figures, heading, listed, open_copied_link, paint, press_keys, row_heads,
}

with test_tabs

fn painted(tab: BrowserTab, dye: Str) -> Text? { tab.attribute(css("#grid .cells-{dye}"), "d") }

test "a painted motif becomes a puzzle, which its link gives to a friend" {
  set_time_limit(120s)
  tab = open_tab("/")
  tab.click("Dye your own")
  expect tab.is_disabled("Dye the thread")
  paint(tab, "space down left space down right space")
  tab.type("Name", "Salt & pepper?")
  tab.click("Close")
  tab.click("Dye your own")
  tab.click("Dye the thread")
  expect tab.attribute(css(".sketch .cells-indigo"), "d")
    == "M3 0h3v3h-3zM0 3h3v3h-3zM6 3h3v3h-3zM3 6h3v3h-3z"

  friend = open_copied_link(tab)
  expect heading(friend) == "Salt & pepper?"
  expect row_heads(friend) == row_heads(tab)

  tab.visit("/?pattern=eye")
  expect listed(tab) == ["Salt & pepper?: Steady"]
}

test "a motif with no name is dyed as My motif, with the detours that were chosen" {
  set_time_limit(120s)
  tab = open_tab("/")
  tab.click("Dye your own")
  paint(tab, "space down space down space")
  tab.type("Detours", "Knotty")
  tab.click("Dye the thread")
  expect tab.address() == "/?pattern=knotty_i-i-i_My%20motif"
  expect row_heads(tab) == "23 15 13" and listed(tab) == ["My motif: Knotty"]
}

test "a quick stroke has no gaps, can be let go outside the grid, and is undone as one" {
  set_time_limit(120s)
  (tab, grid) = (open_tab("/"), css("#grid"))
  for control in ["Dye your own", "Madder", "Mirror"] { tab.click(control) }
  tab.point_at(grid, 10.0, 1.0)
  tab.pointer_down()
  tab.point_at(grid, 1.0, 1.0)
  tab.point_at(grid, -1.0, 7.0)
  tab.pointer_up()
  tab.point_at(grid, 20.0, 20.0)
  expect painted(tab, "madder") == "M0 0h12v3h-12z"
  tab.click("Clear")
  tab.click("Undo stroke")
  expect painted(tab, "madder") == "M0 0h12v3h-12z"
  tab.click("Undo stroke")
  expect painted(tab, "madder") == "" and tab.is_disabled("Undo stroke")
}

test "a friend can follow hints through a motif with a blank row, whatever signs its name has" {
  set_time_limit(240s)
  name = "#1 a+b=100%25 /_🧵"
  tab = open_tab("/")
  tab.click("Dye your own")
  paint(tab, "left space down down right space")
  tab.type("Name", name)
  tab.click("Dye the thread")

  friend = open_copied_link(tab)
  for _ in 0..15 {
    if friend.is_disabled("Hint") { break }
    friend.click("Hint")
    friend.click(css(".peg:has(.beacon)"))
  }

  expect figures(friend) == "3 of 3, 100%"
  friend.click("Weave the cloth")
  expect listed(friend) == ["{name}: Woven, 100%"]
}

test "a painting is still there after a reload" {
  set_time_limit(120s)
  tab = open_tab("/")
  tab.click("Dye your own")
  paint(tab, "space")
  tab.reload()
  tab.click("Dye your own")
  expect painted(tab, "indigo") == "M18 18h3v3h-3z"
}

type Edit = dab | next_cell | madder | undyed | clear | undo | rename

fn make(tab: BrowserTab, change: Edit) {
  match change {
    :dab => paint(tab, "space")
    :next_cell => paint(tab, "left down space")
    :madder => tab.click("Madder")
    :undyed => tab.click("Undyed")
    :clear => tab.click("Clear")
    :undo => if tab.is_enabled("Undo stroke") { tab.click("Undo stroke") }
    :rename => tab.type("Name", if tab.value("Name") == "" { "Té" } else { "" })
  }
}

fn work(tab: BrowserTab) -> (List<Text?>, Text) {
  (Dye.all.map(dye => painted(tab, dye.name)), tab.value("Name"))
}

test "whatever was done in the studio, the next visit finds it as it was left" {
  set_time_limit(240s)
  tab = open_tab("/")
  tab.click("Dye your own")
  var rng = random.new(each(0..12))
  for _ in 0..10 { make(tab, Edit.all[rng.below(Edit.all.size)]) }
  left = work(tab)
  tab.close()

  next_visit = open_tab("/")
  next_visit.click("Dye your own")
  expect work(next_visit) == left
}

test "two tabs paint one motif, and neither can undo the other's strokes" {
  set_time_limit(120s)
  (first, second) = (open_tab("/"), open_tab("/"))
  first.click("Dye your own")
  second.click("Dye your own")
  paint(first, "space")
  paint(second, "down space")
  expect painted(first, "indigo") == "M18 18h3v3h-3zM18 21h3v3h-3z"
  expect first.is_disabled("Undo stroke")
  second.click("Undo stroke")
  expect painted(first, "indigo") == "M18 18h3v3h-3z" and second.is_disabled("Undo stroke")
}

test "painting goes on when the saved grid is damaged, and nothing can be saved" {
  set_time_limit(120s)
  tab = open_tab("/")
  tab.store(:local, "draft", `{"rows":[["madder"]]}`)
  tab.set_storage_full(true)
  tab.click("Dye your own")
  paint(tab, "space down space")
  expect painted(tab, "indigo") == "M18 18h3v3h-3zM18 21h3v3h-3z" and painted(tab, "madder") == ""
}

test "a second finger on the grid doesn't draw a line to the first" {
  set_time_limit(120s)
  (tab, grid) = (open_tab("/"), css("#grid"))
  for control in ["Dye your own", "Mirror"] { tab.click(control) }
  tab.finger_down(grid, 1.0, 1.0)
  tab.finger_down(grid, 37.0, 37.0, finger: 2)
  tab.finger_move(grid, 2.0, 1.0)
  expect painted(tab, "indigo") == "M0 0h3v3h-3z"
}

test "a stroke is the same wherever a second finger brushes the grid" {
  set_time_limit(240s)
  (tab, grid) = (open_tab("/"), css("#grid"))
  for control in ["Dye your own", "Mirror"] { tab.click(control) }
  tab.finger_down(grid, 1.0, 1.0)
  brush(tab, grid, each(7.0, 37.0), each(1.0, 37.0))
  tab.finger_move(grid, 10.0, 1.0)
  tab.finger_up()
  expect painted(tab, "indigo") == "M0 0h12v3h-12z"
  tab.click("Undo stroke")
  expect painted(tab, "indigo") == ""
}

test "the grid leaves a finger room to scroll the dialog, on a phone that's held either way" {
  set_time_limit(120s)
  tab = open_tab("/")
  tab.click("Dye your own")
  for (width, height) in [(360, 740), (568, 320), (740, 360)] {
    tab.resize(width, height)
    expect tab.bounding_box(css("#grid")).height <= tab.bounding_box(css(".studio")).height - 40.0
  }
}

fn paint_three_rows(tab: BrowserTab) {
  tab.click("Dye your own")
  paint(tab, "space down space down space")
}

fn dyed_name(tab: BrowserTab) -> Text {
  tab.click("Dye the thread")
  heading(tab)
}

test "a name has room for 24 characters of any kind, and the spaces round it don't count" {
  set_time_limit(120s)
  tab = open_tab("/")
  paint_three_rows(tab)
  tab.type("Name", "🧵".repeat(25))
  expect tab.value("Name") == "🧵".repeat(24)
  expect dyed_name(tab) == "🧵".repeat(24)

  tab.click("Dye your own")
  tab.type("Name", "")
  tab.paste("Name", "  Grandmother's best shawl")
  expect dyed_name(tab) == "Grandmother's best shawl"
}

// Characters of one to four bytes, and spaces that are ASCII, wider or unseen.
const letters: List<Text> = ["n", "é", "織", "🧵", "a b"]
const spaces: List<Text> = ["", " ", "\u{a0}", "\u{3000} ", "\u{feff}"]

test "whatever is pasted and then typed, the studio makes of it just what Rename does" {
  set_time_limit(240s)
  var rng = random.new(each(0..12))
  body = List.filled_by([0, 12, 20, 24][rng.below(4)], _ => letters[rng.below(letters.size)])
  text = "{spaces[rng.below(spaces.size)]}{body.join("")}{spaces[rng.below(spaces.size)]}"
  (studio, renaming) = (open_tab("/"), open_tab(bar, browser: "another"))
  paint_three_rows(studio)
  renaming.click("Rename")
  for tab in [studio, renaming] {
    tab.type("Name", "")
    tab.paste("Name", text)
    if not body.is_empty() { press_keys(tab, "left left x y") }
  }

  expect studio.value("Name") == renaming.value("Name")
  renaming.press("enter")
  expected = if body.is_empty() { "My motif" } else { heading(renaming) }
  expect dyed_name(studio) == expected
}
