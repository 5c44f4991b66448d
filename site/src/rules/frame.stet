// The picture area runs from x = 0 to the frame's width. Each of its rows has a peg at either end,
// and the side pegs stand beyond those.
import ./peg { Peg, row_gap }

pub type Side = left | right

pub data Frame { width: Int, row_count: Int, side_pegs: List<Peg> }
  where width > 0 and row_count > 0 and side_pegs.all(peg => peg.x < 0 or peg.x > width)

// The thread is tied on here, just above the first row.
pub const knot = Peg { x: 0, y: 0 }

// The thread goes back and forth, so the rows start on alternate sides.
pub fn starting_side(row: Int) -> Side {
  if row % 2 == 0 { :left } else { :right }
}

pub fn row_y(row: Int) -> Int { (row + 1) * row_gap }

pub fn Frame.entry(self, row: Int) -> Peg {
  Peg { x: if starting_side(row) == :left { 0 } else { @width }, y: row_y(row) }
}

pub fn Frame.exit(self, row: Int) -> Peg {
  Peg { x: if starting_side(row) == :left { @width } else { 0 }, y: row_y(row) }
}

// A turn is the way into a row, from the knot or the end of the row before.
pub fn Frame.turn_start(self, row: Int) -> Peg {
  if row == 0 { knot } else { @exit(row - 1) }
}

// How many units of a row's strand come before the one that lies at x.
pub fn Frame.units_before(self, row: Int, x: Int) -> Int {
  if starting_side(row) == :left { x } else { @width - 1 - x }
}

// Whether a peg is clear of the picture area, on the side where a row starts.
pub fn Frame.is_beside(self, row: Int, peg: Peg) -> Bool {
  if starting_side(row) == :left { peg.x < 0 } else { peg.x > @width }
}

pub fn Frame.pegs(self) -> List<Peg> {
  entries = List.filled_by(@row_count, row => @entry(row))
  exits = List.filled_by(@row_count, row => @exit(row))
  [knot] + entries + exits + @side_pegs
}

// The pegs that the thread may visit on its way into a row.
pub fn Frame.pegs_for(self, row: Int) -> List<Peg> {
  [@entry(row)] + @side_pegs.filter(peg => @is_beside(row, peg))
}
