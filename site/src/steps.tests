// These steps are shared by the page tests.
import test_tabs { BrowserTab, css }

// One winding that makes the first pattern. Its turns are 4 + 5, 4 + 3 + 4, 4 + 6 + 5, 4 + 5 and
// 5 + 3 + 5 long.
pub const eye_moves: List<(Int, Int)> = [
  (-4, 0), (0, 3),
  (31, 3), (31, 6), (27, 6),
  (-4, 6), (-4, 12), (0, 9),
  (31, 9), (27, 12),
  (-4, 15), (-4, 18), (0, 15),
]

// The keys that make the same moves.
pub const eye_keys = "a c d x a a x e d z z x e"

pub fn peg(x: Int, y: Int) -> Text { css(".peg[transform='translate({x} {y})']") }

pub fn wind(tab: BrowserTab, pegs: [(Int, Int)]) {
  for (x, y) in pegs { tab.click(peg(x, y)) }
}

// Presses keys one after another, as in "a c control+z".
pub fn press_keys(tab: BrowserTab, keys: Str) {
  for key in keys.words() { tab.press(key) }
}

// Presses keys in the studio's grid, where the arrows move and Space paints.
pub fn paint(tab: BrowserTab, keys: Str) {
  for key in keys.words() { tab.press_in(css("#grid"), key) }
}

// What the first peg of each row shows.
pub fn row_heads(tab: BrowserTab) -> Text { tab.texts(css(".row-head text")).join(" ") }

// The path of the thread that's on the side pegs.
pub fn cord(tab: BrowserTab) -> Text { tab.attribute(css(".twist"), "d") else "" }

// Each chalk line that's drawn, as its row's number and the pegs that it goes through.
pub fn chalk(tab: BrowserTab) -> List<Text> {
  var lines = List<Text>()
  for row in 0..13 {
    dots = css(".chalk.for-row-{row} .dots")
    if tab.count(dots) == 1 { lines.push("{row + 1}: {tab.attribute(dots, "d") else ""}") }
  }

  lines
}

pub fn caption(tab: BrowserTab) -> Text { tab.texts(css(".caption")).join("") }

pub fn figures(tab: BrowserTab) -> Text { tab.texts(css(".summary dd")).join(", ") }

// All that a tab shows of its own game, which leaves out the book.
pub fn game_shown(tab: BrowserTab) -> (List<Text>, Text, List<Text>) {
  drawn = if tab.count(css(".cloth")) == 1 { "a cloth" } else { cord(tab) }
  (tab.texts(css("main")), drawn, tab.texts(css(".tools button:disabled")))
}

// Reads a path of fibers back as bands, each with its row and its two ends to the nearest unit.
pub fn drawn_bands(tab: BrowserTab, selector: Str) -> List<Text> {
  var found = List<Text>()
  path = tab.attribute(css(selector), "d") else ""
  for dash in path.replace("H", " ").split('M') {
    [from, y, to] = dash.words().list().filter_map(word => word.to_float()) else continue
    band = "{(y / 3.0).floor().to_fixed(0)}: {from.to_fixed(0)} to {to.to_fixed(0)}"
    if not found.has(band) { found.push(band) }
  }

  found
}

// Touches a point with a second finger, slides it a little and lifts it.
pub fn brush(tab: BrowserTab, target: Str, x: F64, y: F64) {
  tab.finger_down(target, x, y, finger: 2)
  tab.finger_move(target, x, y + 3.0, finger: 2)
  tab.finger_up(finger: 2)
}
