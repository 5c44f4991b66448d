// The design that's being painted. It's kept here so that closing the dialog doesn't lose it.
import extra/undo
import ../rules/design { Cell, Design }
import ../rules/thread { Dye }

pub var drawing = Design()
pub var history = undo.History<Design>.new()

// A stroke is one step for Undo, which is recorded when it first changes a cell.
var is_stroke_recorded = false

pub fn begin_stroke() { @is_stroke_recorded = false }

pub fn paint(cell: Cell, dye: Dye, is_mirrored: Bool) {
  before = copy @drawing
  @drawing.paint(cell, dye, is_mirrored)
  if @drawing == before or @is_stroke_recorded { return }
  @history.record(before)
  @is_stroke_recorded = true
}

pub fn clear() { @history.change(edit @drawing, it => it = Design()) }

pub fn step_back() { @history.undo(edit @drawing) }
