// The board is the part of the plane that the loom's drawing shows.
import ../rules/frame { Frame, row_y }
import ../rules/peg { column_gap }

const margin = 3

pub data Board { left: Int, top: Int, width: Int, height: Int }

pub fn Board.around(frame: Frame) -> Board {
  reach = frame.side_pegs.map(peg => max(-peg.x, peg.x - frame.width)).max() else column_gap
  Board {
    left: -reach - margin,
    top: -margin,
    width: frame.width + 2 * (reach + margin),
    height: row_y(frame.row_count) + 2 * margin,
  }
}
