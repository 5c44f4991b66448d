// The grid to paint on, by pointer or by the arrow keys and Space.
import ../drawing/shapes { MotifCells }
import ../hovering
import ../rules/design { Cell, Position, grid_size }
import ../rules/motif { cell_width }
import ../rules/thread { Dye }
import ./draft

const side = grid_size * cell_width

pub view Grid(dye: Dye, is_mirrored: Bool) {
  var cursor = Cell { row: grid_size / 2, column: grid_size / 2 }
  var last_painted: Cell? = none

  // A stroke belongs to the pointer that began it, and any other is ignored until it ends.
  var painter: Int? = none
  live mouse = hovering.watch(on.move: end_stroke(value))

  fn end_stroke(pointer: Int) {
    if @painter == pointer { @painter = none }
  }

  // A quick pointer skips cells, so each one is joined to the one before.
  fn paint_under(event: PointerEvent) {
    previous = @last_painted.take()
    row = position(event.y / event.height) else return
    column = position(event.x / event.width) else return
    @cursor = Cell { row, column }
    for cell in (previous else @cursor).line_to(@cursor) { draft.paint(cell, dye, is_mirrored) }
    @last_painted = @cursor
  }

  fn move_cursor(down: Int, across: Int) {
    row = Position.of(@cursor.row + down) else return
    column = Position.of(@cursor.column + across) else return
    @cursor = Cell { row, column }
  }

  <svg
    id="grid"
    viewBox="0 0 {side} {side}"
    role="application"
    aria-label="Your motif. The arrow keys move, and Space paints."
    tabindex="0"
    on.pointerdown={
      if event.button != 0 or (@painter is some(other) and other != event.id) { return }
      @painter = event.id
      @last_painted = none
      draft.begin_stroke()
      paint_under(event)
    }
    on.pointermove={if @painter == event.id { paint_under(event) }}
    on.pointerup={end_stroke(event.id)}
    on.pointercancel={end_stroke(event.id)}
    on.keydown.up.prevent={move_cursor(-1, 0)}
    on.keydown.down.prevent={move_cursor(1, 0)}
    on.keydown.left.prevent={move_cursor(0, -1)}
    on.keydown.right.prevent={move_cursor(0, 1)}
    on.keydown.space.prevent={
      draft.begin_stroke()
      draft.paint(@cursor, dye, is_mirrored)
    }
  >
    <MotifCells motif={draft.drawing.whole_grid()}/>
    for line in 1..grid_size {
      <path class="rule" d="M0 {line * cell_width}H{side}M{line * cell_width} 0V{side}"/>
    }
    <rect
      class="cursor"
      x={@cursor.column * cell_width}
      y={@cursor.row * cell_width}
      width={cell_width}
      height={cell_width}
    />
  </svg>
}

// The row or column that's some share of the way across the grid.
fn position(share: F64) -> Position? { Position.of(try (share * F64(grid_size)).floor().to_int()) }
