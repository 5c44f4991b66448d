// The picture area. The thread is drawn just once, and each row is a window onto a piece of it.
import ../drawing/fibers
import ../drawing/shapes { MotifCells, Strokes }
import ../rules/frame { row_y, starting_side }
import ../rules/peg { row_gap }
import ../rules/puzzle { Puzzle }

const fiber_count = 10
const half_row = F64(row_gap) / 2.0

// `starts` has the rows that are wound, and `outlook` has where every row is now set to start.
pub view Picture(puzzle: Puzzle, starts: [Int], outlook: [Int]) {
  live width = puzzle.motif.width()
  live thread = fibers.strokes([puzzle.thread.units], fiber_count)

  <defs><g id="thread"><Strokes strokes={@thread}/></g></defs>
  <g class="sketch" transform="translate(0 {half_row})">
    <MotifCells motif={puzzle.motif} is_pale={true}/>
  </g>
  for row, start in outlook key row {
    <g class="loose" class.next={row == starts.size} class.covered={row < starts.size}>
      <Strand row={row} start={start} width={@width}/>
    </g>
  }
  for row, start in starts key row {
    <g class="wound"><Strand row={row} start={start} width={@width}/></g>
  }
}

view Strand(row: Int, start: Int, width: Int) {
  live (left, direction) = if starting_side(row) == :left { (0, 1) } else { (width, -1) }

  <g class="strand row-{row}" transform="translate({@left} {row_y(row)}) scale({@direction} 1)">
    <g class="spread" style.--width="{width}px">
      <svg y={-half_row} width={width} height={row_gap}>
        <rect class="backing" width={width} height={row_gap}/>
        <use href="#thread" style.translate="{-start}px"/>
      </svg>
    </g>
  </g>
}
