// These steps are shared by the page tests.
import test_tabs { BrowserTab, css, open_blank_tab, open_tab }

// One winding that makes the first pattern. Its turns are 4 + 5, 4 + 3 + 4, 4 + 6 + 5, 4 + 5 and
// 5 + 3 + 5 long.
pub const eye_moves: List<(Int, Int)> = [
  (-4, 0), (0, 3),
  (31, 3), (31, 6), (27, 6),
  (-4, 6), (-4, 12), (0, 9),
  (31, 9), (27, 12),
  (-4, 15), (-4, 18), (0, 15),
]

// The keys that make the same moves.
pub const eye_keys = "a c d x a a x e d z z x e"

// The addresses of three painted patterns: a small one, the smallest, and one of the tallest.
pub const spark = "/?pattern=gentle_.i.-imi-.i._Spark"
pub const bar = "/?pattern=gentle_i-i-i_Bar"
pub const tall = "/?pattern=gentle_i-i-i-i-i-i-i-i-i-i-i-i-i_Tall"

// One winding that makes Spark.
pub const spark_moves: List<(Int, Int)> = [
  (-4, 0), (-4, 3), (0, 3),
  (13, 3), (13, 6), (9, 6),
  (-4, 6), (-4, 9), (0, 9),
]

// Opens a tab of 360 by 740.
pub fn open_on_phone(address: Str, has_touch_screen: Bool = true) -> BrowserTab {
  tab = open_blank_tab()
  if has_touch_screen { tab.add_touch_screen() }
  tab.resize(360, 740)
  tab.visit(address)
  tab
}

// Presses Copy link, and opens that link in a friend's browser.
pub fn open_copied_link(tab: BrowserTab) -> BrowserTab {
  tab.click("Copy link")
  open_tab("/?{(tab.copied() else "").cut('?').1 else ""}", browser: "friend")
}

pub fn peg(x: Int, y: Int) -> Text { css(".peg[transform='translate({x} {y})']") }

pub fn wind(tab: BrowserTab, pegs: [(Int, Int)]) {
  for (x, y) in pegs { tab.click(peg(x, y)) }
}

// Presses keys one after another, as in "a c control+z".
pub fn press_keys(tab: BrowserTab, keys: Str) {
  for key in keys.words() { tab.press(key) }
}

// Presses keys in the studio's grid, where the arrows move and Space paints.
pub fn paint(tab: BrowserTab, keys: Str) {
  for key in keys.words() { tab.press_in(css("#grid"), key) }
}

// What the first peg of each row shows.
pub fn row_heads(tab: BrowserTab) -> Text { tab.texts(css(".row-head text")).join(" ") }

// The path of the thread that's on the side pegs.
pub fn cord(tab: BrowserTab) -> Text { tab.attribute(css(".twist"), "d") else "" }

// Each chalk line that's drawn, as its row's number and the pegs that it goes through.
pub fn chalk(tab: BrowserTab) -> List<Text> {
  var lines = List<Text>()
  for row in 0..13 {
    dots = css(".chalk.for-row-{row} .dots")
    if tab.count(dots) == 1 { lines.push("{row + 1}: {tab.attribute(dots, "d") else ""}") }
  }

  lines
}

pub fn caption(tab: BrowserTab) -> Text { tab.texts(css(".caption")).join("") }

pub fn figures(tab: BrowserTab) -> Text { tab.texts(css(".summary dd")).join(", ") }

// The name of the pattern that's on the frame.
pub fn heading(tab: BrowserTab) -> Text { tab.texts(css(".summary h2")).join("") }

// What the book lists after its own twelve.
pub fn listed(tab: BrowserTab) -> List<Text> {
  (names, notes) = (tab.texts(css(".shelf strong")), tab.texts(css(".shelf small")))
  List.filled_by(names.size - 12, i => "{names[12 + i]}: {notes[12 + i]}")
}

// All that a tab shows of its own game, which leaves out the book.
pub fn game_shown(tab: BrowserTab) -> (List<Text>, Text, List<Text>) {
  drawn = if tab.count(css(".cloth")) == 1 { "a cloth" } else { cord(tab) }
  (tab.texts(css("main")), drawn, tab.texts(css(".tools button:disabled")))
}

// Reads a path of fibers back as bands, each with its row and its two ends to the nearest unit.
pub fn drawn_bands(tab: BrowserTab, selector: Str) -> List<Text> {
  var found = List<Text>()
  path = tab.attribute(css(selector), "d") else ""
  for dash in path.replace("H", " ").split('M') {
    [from, y, to] = dash.words().list().filter_map(word => word.to_float()) else continue
    band = "{(y / 3.0).floor().to_fixed(0)}: {from.to_fixed(0)} to {to.to_fixed(0)}"
    if not found.has(band) { found.push(band) }
  }

  found
}

// Touches a point with a second finger, slides it a little and lifts it.
pub fn brush(tab: BrowserTab, target: Str, x: F64, y: F64) {
  tab.finger_down(target, x, y, finger: 2)
  tab.finger_move(target, x, y + 3.0, finger: 2)
  tab.finger_up(finger: 2)
}
