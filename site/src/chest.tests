import json
import test_tabs { BrowserTab, css, open_blank_tab, open_tab }
import ./rules/motif { Motif }
import ./steps {
  cord, drawn_bands, eye_moves, figures, heading, row_heads, spark, spark_moves, wind,
}

with test_tabs

test "each pattern keeps its own winding, and Undo doesn't reach from one into another" {
  set_time_limit(120s)
  tab = open_tab("/")
  wind(tab, eye_moves[..2])
  tab.click(css("a[href$=fish]"))
  expect row_heads(tab) == "17 11 15 9 13 13 9" and cord(tab) == "" and tab.is_disabled("Undo")
  tab.back()
  expect figures(tab) == "1 of 5, 14%"
  tab.reload()
  expect figures(tab) == "1 of 5, 14%"
}

test "the game goes on when nothing can be saved" {
  set_time_limit(120s)
  tab = open_tab("/")
  tab.set_storage_full(true)
  wind(tab, eye_moves[..5])
  expect figures(tab) == "2 of 5, 33%"
}

test "a move that there was no room for is saved with the next one" {
  set_time_limit(120s)
  tab = open_tab(spark)
  wind(tab, spark_moves[..3])
  expect not tab.screen().contains("couldn't be saved")
  tab.set_storage_full(true)
  wind(tab, [(13, 3)])
  expect tab.screen().contains("couldn't be saved")
  tab.set_storage_full(false)
  wind(tab, [(13, 6)])
  tab.reload()
  expect cord(tab) == "M0 0L-4 0M-4 0L-4 3M-4 3L0 3M9 3L13 3M13 3L13 6"
  expect tab.is_visible("42 of 69 left")
}

test "saved moves are wound only as far as the rules allow" {
  set_time_limit(120s)
  tab = open_tab("/")
  tab.store(:local, "windings", `{"eye":[{"x":-4,"y":0},{"x":31,"y":3},{"x":0,"y":3}]}`)
  expect cord(tab) == "M0 0L-4 0"
  wind(tab, [(0, 3)])
  expect figures(tab) == "1 of 5, 14%"
}

// The strands of Eye when it's wound with no detours. They have 20 of 90 counted units right.
const straight: List<Text> = [
  "...............iiiiiiiii...",
  "....iiiiii.................",
  "..iiiiii..................i",
  "....iiiiii...mmmmmmmmm...ii",
  ".....iiiiii.........iiiiii.",
]

// Opens Eye in a browser that already holds a cloth for it.
fn open_with(strands: [Text], percent: Int) -> BrowserTab {
  dyes = Motif.parse(strands.join(" "))?.rows else panic("the strands aren't a rectangle of dyes")
  cloth = "\{\"strands\":{json.encode(dyes)},\"percent\":{percent}\}"
  tab = open_blank_tab()
  tab.store(:local, "cloths", "\{\"eye\":{cloth}\}")
  tab.visit("/?pattern=eye")
  tab
}

fn eye_label(tab: BrowserTab) -> Text { tab.texts(css(".shelf small"))[0] }

fn weave_afresh(tab: BrowserTab, moves: [(Int, Int)]) {
  wind(tab, [(0, 0)] + moves)
  tab.click("Weave the cloth")
}

test "a cloth that was kept when bare ground counted is shown and compared by today's match" {
  set_time_limit(120s)
  (tab, indigo) = (open_with(straight, 48), ".woven [stroke='#26407c']")
  expect eye_label(tab) == "Woven, 22%" and drawn_bands(tab, indigo).first() == "0: 15 to 24"
  weave_afresh(tab, eye_moves[..5] + [(0, 9), (27, 12), (0, 15)])
  expect eye_label(tab) == "Woven, 47%"  // That's 33 of 69.
  tab.click("Back to the frame")
  weave_afresh(tab, [(0, 3), (27, 6), (0, 9), (27, 12), (0, 15)])
  tab.reload()
  expect eye_label(tab) == "Woven, 47%" and drawn_bands(tab, indigo).first() == "0: 9 to 18"
}

test "a cloth that's stored as 999% shows what it earns, and gives way to a flawless one" {
  set_time_limit(120s)
  tab = open_with(straight, 999)
  expect eye_label(tab) == "Woven, 22%"
  weave_afresh(tab, eye_moves)
  expect eye_label(tab) == "Woven, 100%"
}

test "a cloth that's stored with a strand missing isn't woven" {
  set_time_limit(120s)
  tab = open_with(straight[..4], 999)
  expect eye_label(tab) == "Gentle" and tab.is_visible("0 of 12 woven")
  tab.visit("/")
  expect heading(tab) == "Eye"
  weave_afresh(tab, eye_moves)
  expect eye_label(tab) == "Woven, 100%" and tab.is_visible("1 of 12 woven")
}
