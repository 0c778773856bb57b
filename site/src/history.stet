// This tab's Undo and Redo. They step through whole designs, so they can lead to another name.
import extra/undo
import ./design { Design }

var steps = undo.History<Design>.new()

pub live can_undo = @steps.can_undo()
pub live can_redo = @steps.can_redo()

// Call this with the design that's about to be replaced.
pub fn record(outgoing: Design) { @steps.record(outgoing) }

// These two are given the design that's open, and return the one to open in its place.
pub fn undo(take design: Design) -> Design? {
  if @steps.undo(edit design) { design } else { none }
}

pub fn redo(take design: Design) -> Design? {
  if @steps.redo(edit design) { design } else { none }
}

pub fn clear() { @steps.clear() }
