import test_tabs { BrowserTab, css, open_tab }
import ../steps { wind }

with test_tabs

// Whether any two step lengths that are side by side have room for another digit between them.
fn are_lengths_apart(tab: BrowserTab) -> Bool {
  boxes = List.filled_by(tab.count(css(".length")), i => {
    tab.bounding_box(css("text:nth-child({i + 1} of .length)"))
  })

  boxes.all(a => boxes.all(b => {
    digit = min(a.width, b.width)
    a == b or (a.y - b.y).abs() > digit or (a.x - b.x).abs() >= 2.0 * digit
  }))
}

test "an upright step's 3 never runs into a slant's 5, on a phone or a large screen" {
  set_time_limit(240s)
  tab = open_tab("/?pattern=tree-of-life")
  (width, height) = each((360, 740), (1280, 800))
  tab.resize(width, height)
  expect tab.texts(css(".length")) == ["3", "8", "5"] and are_lengths_apart(tab)

  // These have a slant on the outer side, on the inner side, and on both.
  wind(tab, [(-4, 3)])
  expect are_lengths_apart(tab)
  wind(tab, [(-8, 0)])
  expect are_lengths_apart(tab)
  wind(tab, [(0, 0), (0, 3), (43, 3)])
  expect tab.texts(css(".length")).sorted() == ["3", "3", "4", "5", "5"] and are_lengths_apart(tab)
  wind(tab, [(43, 0)])
  expect are_lengths_apart(tab)
  wind(tab, [(39, 3), (43, 6), (47, 9), (43, 12), (43, 9)])
  expect are_lengths_apart(tab)
}
