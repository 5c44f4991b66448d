import test_tabs { css, open_tab }
import ./steps { caption, drawn_bands, eye_moves, figures, heading, press_keys, wind }

with test_tabs

const weave = "Weave the cloth"

test "a finished winding is woven, kept in the book, and followed by the next pattern" {
  set_time_limit(120s)
  tab = open_tab("/")
  wind(tab, eye_moves[..12])
  expect not tab.is_visible(weave) and tab.is_visible("0 of 12 woven")
  wind(tab, eye_moves[12..])
  tab.click(weave)
  expect caption(tab).starts_with("A flawless cloth") and tab.is_visible("1 of 12 woven")
  expect tab.texts(css(".shelf small"))[..2] == ["Woven, 100%", "Gentle"]
  tab.click("Next: Lozenge")
  expect figures(tab) == "0 of 7, 0%" and tab.count(css(".cloth")) == 0
  expect heading(open_tab("/")) == "Lozenge"
}

test "the book keeps the better of two cloths" {
  set_time_limit(120s)
  tab = open_tab("/")
  wind(tab, eye_moves[..11])
  short: List<(Int, Int)> = [(0, 15)]
  right: List<(Int, Int)> = [(-4, 18), (0, 15)]
  for (ending, best) in [(short, 88), (right, 100), (short, 100)] {
    wind(tab, ending)
    tab.click(weave)
    expect tab.is_visible("Woven, {best}%")
    tab.click("Back to the frame")
    wind(tab, [(-4, 15)])
  }
}

test "Undo brings the frame back, and Redo doesn't weave by itself" {
  set_time_limit(120s)
  tab = open_tab("/")
  wind(tab, eye_moves)
  tab.click(weave)
  tab.click("Undo")
  expect figures(tab) == "4 of 5, 85%" and tab.count(css(".cloth")) == 0
  tab.click("Redo")
  expect tab.is_visible(weave)
}

test "the saved picture has the strokes that the page shows" {
  set_time_limit(120s)
  tab = open_tab("/")
  wind(tab, eye_moves)
  tab.click(weave)
  tab.click("Save picture")
  [file] = tab.downloads() else panic("there should be one file")
  expect file.name == "Eye ikat.svg" and tab.count(css(".cloth path")) == 16
  for n in 1..=16 {
    expect file.body.contains(tab.attribute(css(".cloth path:nth-child({n})"), "d") else "missing")
  }
}

test "the second click of a double click doesn't press the button that takes Weave's place" {
  set_time_limit(120s)
  tab = open_tab("/")
  wind(tab, eye_moves)
  tab.double_click(weave)
  expect tab.count(css(".cloth")) == 1 and tab.downloads().is_empty()
}

test "a last row that drifted by 4 is drawn that way in the cloth, and in the book" {
  set_time_limit(120s)
  tab = open_tab("/")
  wind(tab, eye_moves[..11] + [(0, 15)])
  tab.click(weave)
  swatch = drawn_bands(tab, ".woven [stroke='#26407c']")
  expect swatch.first() == "0: 9 to 18" and swatch.last() == "4: 13 to 22"

  // The cloth has a plain row above the picture, and 5 plain units before it.
  cloth = drawn_bands(tab, ".cloth [stroke='#94a3c0'] + [stroke='#26407c']")
  expect cloth.first() == "1: 14 to 23" and cloth.has("5: 18 to 27")
}

test "a worse cloth from one tab doesn't replace what another has saved" {
  set_time_limit(120s)
  (tab, other) = (open_tab("/"), open_tab("/", browser: "another"))
  wind(other, eye_moves)
  other.click(weave)
  other.visit("/?pattern=fish")
  press_keys(other, "x x x x x x x enter")  // That's 43 right of 210.

  wind(tab, eye_moves[..11] + [(0, 15)])
  tab.store(:local, "cloths", other.stored(:local, "cloths") else panic("nothing was saved"))
  tab.click(weave)
  expect figures(tab) == "4 of 5, 88%" and caption(tab).starts_with("A misty cloth")
  tab.reload()
  expect tab.texts(css(".shelf small"))[..3] == ["Woven, 100%", "Gentle", "Woven, 20%"]
  expect drawn_bands(tab, "[href$=eye] [stroke='#26407c']").last() == "4: 9 to 18"
}
