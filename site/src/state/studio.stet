// The plan that's being worked on, the day of it that's showing, and what's selected there.
import storage
import widgets/toasts
import ../rules/example { example_plan }
import ../rules/hanging { Hung }
import ../rules/history { History }
import ../rules/journey { light_journeys, unlit_on }
import ../rules/lights { light_strings }
import ../rules/plan { Day, Id, Plan, day_count }
import ../rules/survey { survey }

pub type Item = anchor(Id) | strand(Id) | route(Id)

live store = storage.slot("wedding", example_plan(), on.outside_change: forget_history())

var history = History<Plan>.new(recent_steps: 200)
var chosen: Item? = none

// The plan as a drag has it for now. It's saved only when the drag ends.
var draft: Plan? = none

pub live plan = @draft else @store.value
pub live is_unreadable = @store.is_unreadable
pub live can_undo = @history.can_undo()
pub live can_redo = @history.can_redo()

pub live surveys = List.filled_by(day_count, each => survey(@store.value, each))

// The page opens on the first day that needs attention.
pub var day = Day(@surveys.find_where(it => not it.problems.is_empty()) else 0)

pub live ceremony = @plan.ceremonies[@day]
pub live today = survey(@plan, @day)

// Which strings wait depends on all five days, so like `surveys`, it's settled when a drag ends.
// Until then they just follow their anchors. Only Design has drags, so the sheets are never behind.
pub live journeys = light_journeys(@store.value)
pub live unlit = unlit_on(@journeys, @day).map(it => Hung(@plan, it.id, it.strand))

// Unlike the journeys, these follow a drag, since a strand's card has to show the string and the
// spares for the sag that's being tried.
pub live strings = if @draft is some(draft) {
  light_strings(draft)
} else {
  @journeys.map(it => it.string)
}

pub live headroom_check = @today.headroom_check(@unlit)
pub live margin = @today.margin(@plan, @unlit)

// Undo or another tab can take away what was chosen.
pub live selection: Item? = match @chosen {
  some(:anchor(id)) if @plan.anchors.has(id) => @chosen
  some(:strand(id)) if @plan.strands.get(id)?.day == @day => @chosen
  some(:route(id)) if @plan.processions.get(id)?.day == @day => @chosen
  else => none
}

pub fn select(item: Item?) { @chosen = item }

pub fn show_day(shown: Day) {
  @day = shown
  @chosen = none
}

// Makes a change as one step for Undo, and saves it.
pub fn change<R: Owned>(make_change: fn(edit Plan) -> R) -> R {
  var next = copy @store.value
  outcome = make_change(edit next)
  save(next)
  outcome
}

pub fn replace_plan(next: Plan) {
  @history.keep_present()
  save(next)
  show_day(0)
}

// Shows a change to the saved plan, in place of any that was being shown.
pub fn try_out(make_change: fn(edit Plan)) {
  var next = @store.value
  make_change(edit next)
  @draft = next
}

pub fn keep_draft() { save(@draft else return) }

pub fn drop_draft() { @draft = none }

fn save(next: Plan) {
  // `==` ignores the order of a Map, and the order in which strands were strung matters.
  if next != @store.value or next.strands.keys() != @store.value.strands.keys() {
    @history.record(@store.value)
    @store.set(next)
  }

  drop_draft()
}

pub fn remove_selection() {
  item = @selection else return
  match item {
    :anchor(id) => remove_anchor(id)
    :strand(id) => change(edited => edited.remove_strand(id))
    :route(id) => change(edited => edited.remove_route(id))
  }

  @chosen = none
}

// Strands of other days go with it unseen, so that's said.
fn remove_anchor(id: Id) {
  (name, held) = (@plan.anchor_name(id), @plan.strands.count((_, strand) => strand.is_tied_to(id)))
  change(edited => edited.remove_anchor(id))
  if held > 0 {
    toasts.show(
      "{name} is gone, with the {held.with_noun("strand", "strands")} that it held over the five days."
    )
  }
}

pub fn step_back() {
  drop_draft()
  var next = copy @store.value
  if @history.undo(edit next) { @store.set(next) }
}

pub fn step_forward() {
  drop_draft()
  var next = copy @store.value
  if @history.redo(edit next) { @store.set(next) }
}

// Undo, or the end of a drag, would otherwise erase what another tab has saved.
fn forget_history() {
  @history.clear()
  drop_draft()
}
