// The design that's being painted, and its name. They're saved at every change.
import storage
import extra/undo
import ../rules/design { Cell, Design }
import ../rules/thread { Dye }

live saved_drawing = storage.slot("draft", Design(), on.outside_change: @history.clear())
live saved_name = storage.slot<Text>("draft-name", "")

pub live drawing = @saved_drawing.value
pub live name = @saved_name.value
pub var history = undo.History<Design>.new()

// A stroke is one step for Undo, which is recorded when it first changes a cell.
var is_stroke_recorded = false

pub fn begin_stroke() { @is_stroke_recorded = false }

pub fn paint(cell: Cell, dye: Dye, is_mirrored: Bool) {
  before = copy @drawing
  @saved_drawing.change(it => it.paint(cell, dye, is_mirrored))
  if @drawing == before or @is_stroke_recorded { return }
  @history.record(before)
  @is_stroke_recorded = true
}

pub fn clear() {
  if @drawing != Design() { @history.record(@drawing) }
  @saved_drawing.set(Design())
}

pub fn step_back() {
  var earlier = copy @drawing
  if @history.undo(edit earlier) { @saved_drawing.set(earlier) }
}

pub fn rename(text: Str) { @saved_name.set(text) }
