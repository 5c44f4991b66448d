// Pegs stand on a grid that's 4 units across and 3 down, so that its diagonal is exactly 5. A
// thread that runs along the grid or its diagonals therefore has a whole length, with no rounding.
import json { Json }

pub const column_gap = 4
pub const row_gap = 3

// A peg's place is measured in the same units as the thread.
pub data Peg { x: Int, y: Int }
Peg is Json

// This is Pythagoras's rule, which says what a true length is.
pub spec fn is_distance(from: Peg, to: Peg, length: Int) -> Bool {
  length > 0
    and length * length == (to.x - from.x) * (to.x - from.x) + (to.y - from.y) * (to.y - from.y)
}

// The thread runs level, upright, or on a slant of 4 across and 3 down.
pub spec fn is_on_a_line(from: Peg, to: Peg) -> Bool {
  from.x == to.x or from.y == to.y or 3 * (to.x - from.x).abs() == 4 * (to.y - from.y).abs()
}

// The thread runs through a peg if it carries on from there with the same slope and heading.
pub spec fn runs_through(from: Peg, to: Peg, peg: Peg) -> Bool {
  from != to
    and carries_on(from.x, peg.x, to.x)
    and carries_on(from.y, peg.y, to.y)
    and (peg.x - from.x) * (to.y - peg.y) == (peg.y - from.y) * (to.x - peg.x)
}

spec fn carries_on(first: Int, middle: Int, last: Int) -> Bool {
  first < middle < last or first > middle > last or (first == middle and middle == last)
}

// Returns the length of thread between two pegs, or none if they aren't on a line of the grid.
pub fn span(from: Peg, to: Peg) -> Int? {
  claim if result is some(length) { is_distance(from, to, length) }
  claim (result is not none) == (from != to and is_on_a_line(from, to))
  claim if from.y == to.y and from.x != to.x { result == (to.x - from.x).abs() }

  across = (to.x - from.x).abs()
  down = (to.y - from.y).abs()
  if from == to { return none }
  if down == 0 { return across }
  if across == 0 { return down }
  if across * row_gap == down * column_gap { return across / column_gap * 5 }
  none
}

// Whether this peg stands in the way of a straight thread between two others.
pub fn Peg.is_between(self, from: Peg, to: Peg) -> Bool {
  claim result == runs_through(from, to, self)

  self != from
    and self != to
    and min(from.x, to.x) <= @x <= max(from.x, to.x)
    and min(from.y, to.y) <= @y <= max(from.y, to.y)
    and (@x - from.x) * (to.y - from.y) == (@y - from.y) * (to.x - from.x)
}
