import test_tabs { BrowserTab, css, open_tab, wait }
import ./steps {
  bar, caption, chalk, cord, figures, game_shown, heading, listed, open_copied_link, open_on_phone,
  paint, press_keys, row_heads, spark, spark_moves, tall, wind,
}

with test_tabs

fn rename(tab: BrowserTab, name: Str) {
  tab.click("Rename")
  tab.type("Name", name)
  tab.click("Save")
}

fn names_listed(tab: BrowserTab) -> List<Text> { listed(tab).map(entry => entry.cut_last(':').0) }

// Spark has a cloth, a wound row and two lines of chalk, and Bar comes after it in the book.
fn work_on_spark() -> BrowserTab {
  tab = open_tab(spark)
  wind(tab, spark_moves)
  for control in ["Weave the cloth", "Back to the frame"] { tab.click(control) }
  wind(tab, [(9, 3)])
  tab.visit(bar)
  wind(tab, [(0, 3)])
  tab.click(css("a[href$=Spark]"))
  tab
}

fn expect_ember(tab: BrowserTab) {
  expect heading(tab) == "Ember" and tab.title() == "Ember · Wind the Dyed Thread"
  expect tab.address() == "/?pattern=gentle_.i.-imi-.i._Ember"
  expect figures(tab) == "1 of 3, 20%" and tab.is_visible("49 of 69 left")
  expect chalk(tab) == ["2: M9 3L13 3L13 6L9 6", "3: M0 6L-4 6L-4 9L0 9"]
  expect tab.is_disabled("Undo") and listed(tab) == ["Ember: Woven, 100%", "Bar: Gentle"]
}

fn expect_unwound_spark(tab: BrowserTab, name: Str) {
  expect heading(tab) == name and row_heads(tab) == "11 11 11"
  expect chalk(tab).is_empty() and tab.is_visible("69 of 69 left") and tab.is_disabled("Undo")
}

test "a renamed pattern keeps its winding, chalk, cloth and place, in every tab and for good" {
  set_time_limit(120s)
  (tab, second) = (work_on_spark(), open_tab("/"))
  rename(tab, "  Ember ")
  expect_ember(tab)
  expect listed(second) == ["Ember: Woven, 100%", "Bar: Gentle"]
  tab.reload()
  expect_ember(tab)
}

test "the saved picture and the copied link have the new name" {
  set_time_limit(120s)
  tab = work_on_spark()
  rename(tab, "  Ember ")
  tab.click("Follow the chalk")
  expect figures(tab) == "3 of 3, 100%"
  tab.click("Weave the cloth")
  wait(1s)
  tab.click("Save picture")
  expect tab.downloads().map(file => file.name) == ["Ember ikat.svg"]
  expect_unwound_spark(open_copied_link(tab), "Ember")
}

test "a link with the old name opens the same puzzle unwound, and leaves the renamed one alone" {
  set_time_limit(120s)
  tab = work_on_spark()
  rename(tab, "  Ember ")
  tab.visit(spark)
  expect_unwound_spark(tab, "Spark")
  tab.click(css("a[href$=Ember]"))
  expect_ember(tab)
}

test "typing winds and chalks nothing, and neither Escape, Cancel nor the same name changes a thing" {
  set_time_limit(120s)
  tab = open_tab(bar)
  wind(tab, [(-4, 0), (0, 3)])
  tab.click("Rename")
  expect tab.value("Name") == "Bar" and tab.is_focused("Name")
  tab.type("Name", "sax fed")
  tab.press("backspace")
  expect tab.value("Name") == "sax fe"
  tab.press("escape")
  expect tab.count(css("dialog")) == 0 and heading(tab) == "Bar" and chalk(tab).is_empty()
  expect figures(tab) == "1 of 3, 33%" and tab.is_visible("33 of 45 left")

  before = game_shown(tab)
  tab.click("Rename")
  expect tab.value("Name") == "Bar"
  tab.type("Name", "   ")
  tab.press("enter")
  expect tab.is_disabled("Save")
  tab.type("Name", "Rod")
  for key in "x backspace s control+z".words() { tab.press_in("Cancel", key) }
  tab.click("Cancel")
  for name in ["Bar", " Bar "] { rename(tab, name) }
  expect game_shown(tab) == before and tab.is_enabled("Undo") and listed(tab) == ["Bar: Gentle"]
}

test "a linked pattern joins the book when it's renamed, whatever signs the name has" {
  set_time_limit(120s)
  (tab, name) = (open_tab(bar), "R&D #1_é+?")
  rename(tab, "Bar")
  expect listed(tab).is_empty()
  tab.click("Rename")
  tab.type("Name", name)
  tab.press("enter")
  expect listed(tab) == ["{name}: Gentle"] and tab.count(css("dialog")) == 0
  friend = open_copied_link(tab)
  expect heading(friend) == name and row_heads(friend) == "9 13 11"
}

test "only a painted pattern has a Rename button" {
  set_time_limit(120s)
  tab = open_tab(bar)
  expect tab.is_visible("Rename")
  tab.visit("/?pattern={each("eye", "tree-of-life", "gentle_i-i-i_")}")
  expect not tab.is_visible("Rename")
}

test "renaming ends Undo, Redo and chalking" {
  set_time_limit(120s)
  tab = open_tab(bar)
  press_keys(tab, "a s a control+z")
  expect tab.is_enabled("Undo") and tab.is_enabled("Redo") and caption(tab).contains("chalked")
  rename(tab, "Rod")
  tab.press("control+z")
  expect tab.is_disabled("Undo")
    and tab.is_disabled("Redo")
    and not caption(tab).contains("chalked")
  expect heading(tab) == "Rod" and cord(tab) == "M0 0L-4 0"
}

test "renaming puts a cloth away, and shows the frame" {
  set_time_limit(120s)
  tab = open_tab(spark)
  wind(tab, spark_moves)
  tab.click("Weave the cloth")
  expect tab.count(css(".cloth")) == 1
  tab.click("Rename")
  tab.type("Name", "Ember")
  tab.press("enter")
  expect tab.count(css(".cloth")) == 0 and figures(tab) == "3 of 3, 100%"
}

test "a name is refused if the same puzzle has thread, chalk or a cloth under it" {
  set_time_limit(120s)
  tab = open_tab("/?pattern=gentle_i-i-i_Rod")
  keys = each("a", "s a", "x x x enter backspace backspace backspace")
  press_keys(tab, keys)

  // Unwinding has left chalk, so this leaves the cloth alone.
  if keys.contains("enter") { tab.click("Start over") }
  tab.visit(bar)
  press_keys(tab, "x s x")
  saved = ["windings", "chalk", "cloths"].map(slot => tab.stored(:local, slot))
  tab.click("Rename")
  tab.type("Name", " Rod")
  tab.press("enter")
  expect tab.is_disabled("Save") and tab.has_text(css("dialog"), "already has work under that name")
  expect ["windings", "chalk", "cloths"].map(slot => tab.stored(:local, slot)) == saved
  tab.type("Name", "Rod 2")
  tab.click("Save")
  expect heading(tab) == "Rod 2" and names_listed(tab) == ["Rod", "Rod 2"]
}

test "another puzzle's name can be taken, and so can a name that the pattern had before" {
  set_time_limit(120s)
  tab = open_tab(spark)
  tab.press("x")
  tab.visit(bar)
  press_keys(tab, "a c")
  for name in ["Spark", "Eye", "Bar"] {
    rename(tab, name)
    expect listed(tab) == ["Spark: Gentle", "{name}: Gentle"] and figures(tab) == "1 of 3, 33%"
  }
}

test "work can take the name that its motif was dyed again under, and the studio stays as it is" {
  set_time_limit(120s)
  tab = open_tab("/")
  tab.click("Dye your own")
  paint(tab, "space down down space")
  tab.click("Dye the thread")
  tab.press("x")
  tab.click("Dye your own")
  tab.type("Name", "Dots")
  tab.click("Dye the thread")
  tab.back()
  expect listed(tab) == ["My motif: Steady", "Dots: Steady"]
  for name in ["Dots", "Colon"] {
    rename(tab, name)
    expect listed(tab) == ["{name}: Steady"] and cord(tab) == "M0 0L0 3"
  }

  tab.click("Dye your own")
  expect tab.value("Name") == "Dots"
  expect tab.attribute(css("#grid .cells-indigo"), "d") == "M18 18h3v3h-3zM18 24h3v3h-3z"
}

test "a tab that's left on the old name has the puzzle unwound, with nothing to undo" {
  set_time_limit(120s)
  (first, second) = (open_tab(spark), open_tab(spark))
  keys = each("a x d", "s a", "a backspace", "x x x enter")
  press_keys(second, keys)
  expect second.is_enabled("Undo")
  rename(first, "Ember")
  expect_unwound_spark(second, "Spark")
  expect second.address() == spark and names_listed(second) == ["Ember"]

  before = game_shown(first)
  press_keys(second, "x x")
  expect game_shown(first) == before
  expect names_listed(first) == ["Ember", "Spark"]
}

test "of two tabs that are renaming one pattern, the second can't overwrite the first's work" {
  set_time_limit(120s)
  (first, second) = (open_tab(bar), open_tab(bar))
  first.press("x")
  for tab in [first, second] {
    tab.click("Rename")
    tab.type("Name", "Rod")
  }

  for tab in [first, second] { tab.press("enter") }
  expect second.is_disabled("Save") and cord(first) == "M0 0L0 3"
  second.type("Name", "Pole")
  second.click("Save")
  expect listed(first) == ["Rod: Gentle", "Pole: Gentle"]
  expect cord(first) == "M0 0L0 3" and cord(second) == ""
}

test "a renaming takes what another tab has just wound, and doesn't disturb other patterns" {
  set_time_limit(120s)
  (first, second, third) = (open_tab(bar), open_tab(bar), open_tab(spark))
  press_keys(third, "a s a")
  before = game_shown(third)
  first.click("Rename")
  first.type("Name", "Rod")
  second.press("x")
  first.click("Save")
  expect heading(first) == "Rod" and cord(first) == "M0 0L0 3" and game_shown(third) == before
}

test "Back skips the old name, and closes the dialog without renaming anything" {
  set_time_limit(120s)
  tab = open_tab(spark)
  tab.press("x")
  tab.visit(bar)
  tab.click(css("a[href$=Spark]"))
  rename(tab, "Ember")
  tab.click("Rename")
  tab.type("Name", "Flame")
  tab.back()
  expect heading(tab) == "Bar" and tab.count(css("dialog")) == 0
  expect listed(tab) == ["Ember: Gentle"]
}

test "when nothing can be saved, the page says so, and the pattern stays as it was in every tab" {
  set_time_limit(120s)
  (tab, second) = (open_tab(bar), open_tab(bar))
  press_keys(tab, "x s x")
  tab.set_storage_full(true)
  before = game_shown(tab)
  rename(tab, "A longer name")
  expect tab.has_text(css("dialog"), "The new name couldn't be saved")
  tab.click("Cancel")
  expect game_shown(tab) == before and tab.is_enabled("Undo")
  for it in [tab, second, open_tab(bar)] {
    expect it.address() == bar and listed(it) == ["Bar: Gentle"]
    expect cord(it) == "M0 0L0 3" and chalk(it) == ["2: M3 3L3 6"]
  }
}

test "a refused name can be saved once there's room, along with work that had none" {
  set_time_limit(120s)
  tab = open_tab(bar)
  tab.set_storage_full(true)
  press_keys(tab, "x s x")
  rename(tab, "Rod")
  expect heading(tab) == "Bar" and cord(tab) == "M0 0L0 3"
  tab.set_storage_full(false)
  tab.click("Save")
  tab.reload()
  expect listed(tab) == ["Rod: Gentle"] and heading(tab) == "Rod"
  expect cord(tab) == "M0 0L0 3" and chalk(tab) == ["2: M3 3L3 6"]
}

test "a name has room for 24 characters of any kind, typed or pasted, and a 25th isn't taken" {
  set_time_limit(120s)
  (tab, name) = (open_tab(bar), each("Grandmother's best shawl", "🧵".repeat(24)))
  tab.click("Rename")
  tab.type("Name", "  {name}s")
  expect tab.value("Name") == "  {name}"
  tab.type("Name", "")
  tab.paste("Name", name.repeat(1000))
  expect tab.value("Name") == name
  tab.click("Save")
  tab.reload()
  expect heading(tab) == name and listed(tab) == ["{name}: Gentle"]
}

test "typing in the middle of a full name pushes nothing off its end, and keeps the caret" {
  set_time_limit(120s)
  tab = open_on_phone(bar, has_touch_screen: false)
  rename(tab, "Grandmother's bést shawl")
  tab.click("Rename")
  press_keys(tab, "end left left x")
  expect tab.value("Name") == "Grandmother's bést shawl"
  press_keys(tab, "backspace o")
  expect tab.value("Name") == "Grandmother's bést showl"
}

// Whether something is wholly on a phone's screen.
fn is_on_screen(tab: BrowserTab, target: Str) -> Bool {
  box = tab.bounding_box(target)
  box.x >= 0.0 and box.x + box.width <= 360.0 and box.y >= 0.0 and box.y + box.height <= 740.0
}

test "on a phone, the dialog fits, and the whole frame and its buttons are in view after it" {
  set_time_limit(240s)
  (address, name) = each((bar, "Grandmother's best shawl"), (tall, "W".repeat(24)))
  tab = open_on_phone(address)
  tab.scroll_by(css("h1"), 0.0, 600.0)
  tab.tap("Rename")
  tab.type("Name", name)
  for target in [css("dialog"), "Name", "Cancel", "Save"] { expect is_on_screen(tab, target) }
  expect not tab.overflows_horizontally(css("dialog"))
  tab.tap("Save")
  wait(1s)
  expect heading(tab) == name and not tab.overflows_horizontally(css("html"))
  for target in [css(".stage"), "Chalk", "Follow the chalk", "Undo"] {
    expect is_on_screen(tab, target)
  }
}
