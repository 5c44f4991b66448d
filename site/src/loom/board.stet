// The board is the part of the plane that the loom's drawing shows.
import ../rules/frame { Frame, row_y }
import ../rules/peg { Peg, column_gap }

const margin = 3

// `reach` is how far the side pegs stand out from the picture.
pub data Board { reach: Int, left: Int, top: Int, width: Int, height: Int }

pub fn Board.around(frame: Frame) -> Board {
  reach = frame.side_pegs.map(peg => max(-peg.x, peg.x - frame.width)).max() else column_gap
  Board {
    reach,
    left: -reach - margin,
    top: -margin,
    width: frame.width + 2 * (reach + margin),
    height: row_y(frame.row_count) + 2 * margin,
  }
}

pub data Point { x: F64, y: F64 }

// Where a pointer is, given an event from the element that the board fills.
pub fn Board.locate(self, event: PointerEvent) -> Point {
  scale = F64(@width) / event.width
  Point { x: F64(@left) + event.x * scale, y: F64(@top) + event.y * scale }
}

pub fn Point.distance(self, other: Point) -> F64 { (@x - other.x).hypot(@y - other.y) }

pub fn Point.distance_to(self, peg: Peg) -> F64 {
  @distance(Point { x: F64(peg.x), y: F64(peg.y) })
}
