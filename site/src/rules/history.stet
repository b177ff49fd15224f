// The steps of Undo and Redo.
import extra/undo

pub type History<T> { steps: undo.History<T> }

pub fn History.new<T>(recent_steps: Size) -> History<T> {
  History { steps: undo.History<T>.new(max_steps: recent_steps) }
}

pub fn History.can_undo(self) -> Bool { @steps.can_undo() }

pub fn History.can_redo(self) -> Bool { @steps.can_redo() }

// The present version is about to be replaced, and Undo has to be able to bring it back.
pub fn History.keep_present(edit self) {}

// Adds a step for a change that has been made.
pub fn History.record(edit self, take before: T) { @steps.record(before) }

pub fn History.undo(edit self, edit value: T) -> Bool { @steps.undo(edit value) }

pub fn History.redo(edit self, edit value: T) -> Bool { @steps.redo(edit value) }

pub fn History.clear(edit self) { @steps.clear() }
