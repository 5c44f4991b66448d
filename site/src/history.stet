// The steps that Undo and Redo go through on the frame. Each holds thread and chalk together.
import extra/undo
import ./chest { Work }

var steps = undo.History<Work>.new()

pub live can_undo = @steps.can_undo()
pub live can_redo = @steps.can_redo()

// A change that leaves the work as it was is no step.
pub fn record(before: Work, after: Work) {
  if after != before { @steps.record(before) }
}

// The work as it was before the last step, if there was one.
pub fn step_back(take present: Work) -> Work? {
  var work = present
  if @steps.undo(edit work) { work } else { none }
}

pub fn step_forward(take present: Work) -> Work? {
  var work = present
  if @steps.redo(edit work) { work } else { none }
}

pub fn forget() { @steps.clear() }
