import test_tabs { css, open_tab }
import ./rules/book
import ./steps { caption, eye_moves, figures, open_on_phone, press_keys, tall, wind }

with test_tabs

test "the match is the share of the dyed units that are right, and a bad row lowers it" {
  set_time_limit(120s)
  tab = open_tab("/")
  wind(tab, eye_moves[..2])
  expect figures(tab) == "1 of 5, 14%"  // That's 9 of 63.
  wind(tab, [(27, 6)])
  expect figures(tab) == "1 of 5, 12%"  // That's 9 of 70.
  tab.click("Start over")
  wind(tab, eye_moves[..10] + [(0, 15)])
  expect figures(tab) == "4 of 5, 76%"  // That's 54 of 71.
  tab.click("Weave the cloth")
  expect caption(tab).starts_with("A misty cloth")
}

test "a motif of two dots that loses one scores half" {
  set_time_limit(120s)
  letters = "i............-.............-.............-.............-............i"
  tab = open_tab("/?pattern=gentle_{letters}_Dots")
  wind(tab, [(0, 3), (39, 6), (0, 9), (39, 12), (0, 15)])
  expect figures(tab) == "4 of 5, 50%"
  tab.click("Weave the cloth")
  expect caption(tab) == "Not the cloth that the dyer planned, but it's all your own."
}

test "a winding that has all of the dye in place shows 99% until it's finished" {
  set_time_limit(120s)
  tab = open_tab("/?pattern=gentle_iii-...-..._Top")
  wind(tab, [(-4, 0), (-4, 3), (0, 3)])
  expect figures(tab) == "1 of 3, 99%"
  wind(tab, [(13, 0), (13, 3), (9, 6), (-4, 6), (0, 9)])
  expect figures(tab) == "3 of 3, 100%"
}

test "a blank motif shows 0% until it's finished" {
  set_time_limit(120s)
  tab = open_tab("/?pattern=gentle_...-...-..._Blank")
  wind(tab, [(0, 3), (9, 6)])
  expect figures(tab) == "2 of 3, 0%"
  wind(tab, [(0, 9)])
  expect figures(tab) == "3 of 3, 100%"
}

test "a phone shows the chalk's buttons and Undo with the whole frame, with no scrolling" {
  set_time_limit(240s)
  tab = open_on_phone("/", has_touch_screen: each(true, false))
  for address in book.patterns.map(pattern => "/?pattern={pattern.id}") + [tall] {
    tab.visit(address)

    // A flawed winding has the longest caption.
    if address == tall { press_keys(tab, "x ".repeat(13)) }

    expect tab.bounding_box(css(".caption")).y > 0.0 and not tab.overflows_horizontally(css("html"))
    for name in ["Chalk", "Follow the chalk", "Undo"] {
      box = tab.bounding_box(name)
      expect box.y + box.height <= 740.0 and not tab.overflows_horizontally(name)
    }
  }
}

test "How to play explains chalk, and lists its keys" {
  set_time_limit(120s)
  tab = open_tab("/")
  tab.click("How to play")
  expect tab.has_text(css("dialog"), "Follow the chalk winds along your lines.")
  tab.click(css("summary"))
  expect tab.has_text(css("dialog details"), "Follow the chalk")
}

test "How to play says what the match counts" {
  set_time_limit(120s)
  tab = open_tab("/")
  tab.click("How to play")
  expect tab.has_text(css("dialog"), "counts each spot where the motif or a wound strand is dyed")
}
