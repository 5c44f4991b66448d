// A design is the studio's grid, on which people paint motifs of their own.
import json { Json }
import ./motif { Motif }
import ./thread { Dye }

pub const grid_size = 13
pub const fewest_rows = 3

pub type Position = Int where 0 <= it < grid_size
pub data Cell { row: Position, column: Position }

// The cells on a straight line to another, including both ends.
pub fn Cell.line_to(self, end: Cell) -> List<Cell> {
  (down, across) = (end.row - @row, end.column - @column)
  steps = max(1, max(down.abs(), across.abs()))
  List.filled_by(steps + 1, step => Cell {
    row: @row + (2 * down * step + steps).floor_div(2 * steps),
    column: @column + (2 * across * step + steps).floor_div(2 * steps),
  })
}

pub type Design { rows: List<List<Dye>> }
  where rows.size == grid_size and rows.all(row => row.size == grid_size)

pub Design is Json

pub fn Design.new() -> Design {
  Design { rows: List.filled(grid_size, List.filled(grid_size, Dye.undyed)) }
}

pub fn Design.paint(edit self, cell: Cell, dye: Dye, is_mirrored: Bool) {
  @rows[cell.row][cell.column] = dye
  if is_mirrored { @rows[cell.row][grid_size - 1 - cell.column] = dye }
}

pub fn Design.whole_grid(self) -> Motif {
  Motif.from_rows(@rows) else panic("the grid isn't a rectangle")
}

// The rows of the grid, less its blank margins. It's none if nothing is painted.
pub fn Design.cropped(self) -> List<List<Dye>>? {
  positions = List.filled_by(grid_size, i => i)
  rows = positions.filter(row => @rows[row].any(dye => dye != :undyed))
  columns = positions.filter(column => @rows.any(row => row[column] != :undyed))
  (top, bottom) = (try rows.first(), try rows.last())
  (left, right) = (try columns.first(), try columns.last())
  @rows[top..bottom + 1].map(row => row[left..right + 1].list())
}
