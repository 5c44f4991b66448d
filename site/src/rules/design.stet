// People can design patterns of their own. Such a pattern's id holds all of it, as in
// "gentle_.i.-imi-.i._Spark", so a link is enough to give a friend the same puzzle.
import json { Json }
import unicode
import ./dyer { Difficulty }
import ./motif { Motif }
import ./pattern { Pattern }
import ./thread { Dye }

pub const grid_size = 13
pub const fewest_rows = 3
pub const longest_name = 24

pub type Position = Int where 0 <= it < grid_size
pub data Cell { row: Position, column: Position }

// The cells on a straight line to another, including both ends.
pub fn Cell.line_to(self, end: Cell) -> List<Cell> {
  (down, across) = (end.row - @row, end.column - @column)
  steps = max(1, max(down.abs(), across.abs()))
  List.filled_by(steps + 1, step => Cell {
    row: @row + (2 * down * step + steps).floor_div(2 * steps),
    column: @column + (2 * across * step + steps).floor_div(2 * steps),
  })
}

pub type Design { rows: List<List<Dye>> }
  where rows.size == grid_size and rows.all(row => row.size == grid_size)

pub Design is Json

pub fn Design.new() -> Design {
  Design { rows: List.filled(grid_size, List.filled(grid_size, Dye.undyed)) }
}

pub fn Design.paint(edit self, cell: Cell, dye: Dye, is_mirrored: Bool) {
  @rows[cell.row][cell.column] = dye
  if is_mirrored { @rows[cell.row][grid_size - 1 - cell.column] = dye }
}

pub fn Design.whole_grid(self) -> Motif {
  Motif.from_rows(@rows) else panic("the grid isn't a rectangle")
}

// Crops the grid to what's painted. It's none if that has too few rows, or the name is too long.
pub fn Design.to_pattern(self, name: Str, difficulty: Difficulty) -> Pattern? {
  positions = List.filled_by(grid_size, i => i)
  rows = positions.filter(row => @rows[row].any(dye => dye != :undyed))
  columns = positions.filter(column => @rows.any(row => row[column] != :undyed))
  (top, bottom) = (try rows.first(), try rows.last())
  (left, right) = (try columns.first(), try columns.last())
  letters = @rows[top..bottom + 1].map(row => row[left..right + 1].map(dye => dye.letter).join(""))
  title = if name.is_blank() { "My motif" } else { unicode.trim(name) }
  from_id("{difficulty.name}_{letters.join("-")}_{title}")
}

// An id may come from anyone's link, so its motif and name are held to the studio's limits.
pub fn from_id(id: Str) -> Pattern? {
  claim if result is some(pattern) {
    pattern.motif.rows.size <= grid_size and pattern.motif.column_count <= grid_size
  }

  // Work is saved under the pattern's id, and Copy link passes that on.
  claim if result is some(pattern) { pattern.id == id }

  (level, some(rest)) = id.cut('_') else return none
  (letters, some(name)) = rest.cut('_') else return none
  motif = try Motif.parse(letters.replace("-", " "))
  if not (fewest_rows <= motif.rows.size <= grid_size) or motif.column_count > grid_size {
    return none
  }

  if name.is_blank() or name.char_count() > longest_name { return none }
  Pattern { id, name, motif, difficulty: try Difficulty.from_name(level), seed: seed_of(letters) }
}

// The same puzzle under the name that was typed, and so with another id. It's none for a pattern
// that wasn't painted, or if the name is blank or too long.
pub fn renamed(id: Str, typed: Str) -> Pattern? {
  // The motif, the difficulty and the seed are all that the dyer is given.
  claim if from_id(id) is some(before) and result is some(after) {
    after.motif == before.motif
      and after.difficulty == before.difficulty
      and after.seed == before.seed
  }

  // Nobody's winding is left on another thread, or on other pegs.
  claim if from_id(id) is some(before) and result is some(after) {
    after.puzzle() == before.puzzle()
  }

  // A painted pattern takes the trimmed name just when that has 1 to 24 characters.
  claim if from_id(id) is some(before) and typed != before.name {
    name = unicode.trim(typed)
    if name.is_blank() or name.char_count() > 24 { result is none } else { result?.name == name }
  }

  claim if from_id(id) is some(before) and typed == before.name { result?.id == id }

  // A friend who gets the new link has the same pattern as its sender.
  claim if result is some(after) { from_id(after.id) == after }

  (level, some(rest)) = id.cut('_') else return none
  (letters, some(present)) = rest.cut('_') else return none

  // A link's name may have spaces round it, and saving that as it stands changes nothing.
  name = if typed == present { typed } else { unicode.trim(typed) }
  from_id("{level}_{letters}_{name}")
}

// What stays of the text before the caret, once any that makes a name too long is left out.
pub fn fitted(before: Str, after: Str) -> Str {
  counts = List.filled_by(before.char_count(), i => i + 1)
  before.first_chars(counts.partition_point(count => {
    unicode.trim("{before.first_chars(count)}{after}").char_count() <= longest_name
  }))
}

fn seed_of(letters: Str) -> Int {
  var hash: u32 = 0
  for letter in letters.bytes { hash = (hash *% 31) +% u32(letter) }
  hash
}
