// A motif is the picture to aim for. It's drawn in square cells, one row of cells to a strand.
import ./peg { row_gap }
import ./thread { Dye }

pub const cell_width = row_gap

pub type Motif { pub readonly column_count: Size, pub readonly rows: List<List<Dye>> }
  claim @column_count > 0 and @rows.size > 0
  claim every row in @rows { row.size == @column_count }

// Returns none unless the rows make a rectangle.
pub fn Motif.from_rows(take rows: List<List<Dye>>) -> Motif? {
  column_count = (try rows.first()).size
  if column_count == 0 or rows.any(row => row.size != column_count) { return none }
  Motif { column_count, rows }
}

// Reads rows of the dyes' letters, with white space between them.
pub fn Motif.parse(text: Str) -> Motif? {
  var rows = List<List<Dye>>()
  for word in text.words() {
    var row = List<Dye>()
    for letter in word.chars {
      row.push(try Dye.all.first_where(dye => dye.letter == "{letter}"))
    }

    rows.push(row)
  }

  Motif.from_rows(rows)
}

// The width in units of thread.
pub fn Motif.width(self) -> Int { Int(@column_count) * cell_width }

pub fn Motif.height(self) -> Int { @rows.size * row_gap }

pub fn Motif.dye_at(self, row: Int, x: Int) -> Dye { @rows[row][x / cell_width] }
