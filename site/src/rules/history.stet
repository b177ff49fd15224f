// The steps of Undo and Redo. Only the recent ones are remembered, apart from the versions that are
// marked to be kept.

data Version<T> { value: T, is_kept: Bool }

// The nearest version is last, both in `earlier` and in `later`.
pub type History<T> {
  recent_steps: Size,
  earlier: List<Version<T>> = [],
  later: List<Version<T>> = [],
  is_present_kept: Bool = false,
}

pub fn History.new<T>(recent_steps: Size) -> History<T> { History { recent_steps } }

pub fn History.can_undo(self) -> Bool { not @earlier.is_empty() }

pub fn History.can_redo(self) -> Bool { not @later.is_empty() }

spec fn is_among<T>(kept: T, versions: [Version<T>]) -> Bool {
  any version in versions { version.is_kept and identical(version.value, kept) }
}

// It's marked to be kept, and is either showing or within reach of Undo or Redo.
spec fn History.keeps(self, present: T, kept: T) -> Bool {
  is_among(kept, @earlier)
    or is_among(kept, @later)
    or (@is_present_kept and identical(present, kept))
}

pub fn History.keep_present(edit self) {
  claim identical(self, History { ..old self, is_present_kept: true })

  @is_present_kept = true
}

// Adds a step for a change that has been made.
pub fn History.record(edit self, take before: T) {
  // Undo reaches every kept version, however many changes have followed it.
  claim every kept: T {
    if (old self).keeps(before, kept) { is_among(kept, @earlier) }
  }

  // A change ends Redo, so a kept version that only Redo could reach goes behind all the others.
  while @later.pop() is some(version) {
    if version.is_kept { @earlier.insert(0, version) }
  }

  @earlier.push(Version { value: before, is_kept: replace(edit @is_present_kept, false) })
  too_old = @earlier.size - @recent_steps - 1
  if too_old >= 0 and not @earlier[too_old].is_kept { _ = @earlier.remove(too_old) }
}

pub fn History.undo(edit self, edit value: T) -> Bool {
  claim every kept: T { @keeps(value, kept) == (old self).keeps(old value, kept) }

  version = @earlier.pop() else return false
  @later.push(@change_to(version, edit value))
  true
}

pub fn History.redo(edit self, edit value: T) -> Bool {
  claim every kept: T { @keeps(value, kept) == (old self).keeps(old value, kept) }

  version = @later.pop() else return false
  @earlier.push(@change_to(version, edit value))
  true
}

// Returns the version that was the present one.
fn History.change_to(edit self, take version: Version<T>, edit value: T) -> Version<T> {
  Version {
    value: replace(edit value, version.value),
    is_kept: replace(edit @is_present_kept, version.is_kept),
  }
}

pub fn History.clear(edit self) { self = History.new(@recent_steps) }
