const recent_steps = 3

// A plan that's replaced by its like is kept, though that makes no step.
type Move = change | replace | replace_by_like | undo | redo
type Moves = List<Move> where it.size <= 60

// The versions that Undo shows, until it's grayed out.
fn way_back(history: History<Int>, present: Int) -> List<Int> {
  var trial = copy history, value = present, shown = List<Int>()
  while trial.can_undo() {
    expect trial.undo(edit value)
    shown.push(value)
  }

  shown
}

// Each version is a new number. `behind` and `ahead` are the steps that mustn't have been merged.
test "Undo retraces the last steps, and reaches every version that was replaced" (moves: Moves) {
  var history = History<Int>.new(recent_steps), value = 0
  var replaced = Set<Int>(), behind = List<Int>(), ahead = List<Int>()
  for turn, move in moves {
    before = value
    if move is :replace | :replace_by_like {
      history.keep_present()
      replaced.add(value)
    }

    match move {
      :change | :replace => {
        history.record(value)
        (value, ahead) = (turn + 1, [])
        behind.insert(0, before)
        behind.truncate(recent_steps)
      }
      :undo => if history.undo(edit value) {
        if not behind.is_empty() { expect value == behind.remove(0) }
        ahead.push(before)
      }
      :redo => if history.redo(edit value) {
        expect value == ahead.pop()
        behind.insert(0, before)
      }
      :replace_by_like => {}
    }

    back = way_back(history, value)
    expect back[..behind.size] == behind and history.can_redo() == not ahead.is_empty()
    for version in replaced { expect (back + [value] + ahead).has(version) }

    // However long the work goes on, no other old version takes up memory.
    expect back.count(it => not replaced.has(it)) <= recent_steps
  }
}
