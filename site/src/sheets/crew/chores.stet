// The crew sheet's "Before you start": what to throw out, leave up and take down.
import ../../panels/phrase { Phrase }
import ../../rules/changeover { Changeover, Discard, Fate }
import ../../rules/journey { Journey }
import ../../rules/lights { string_name }
import ../../rules/plan { Day, Plan }
import ../../state/studio
import ../../words { ends_name }
import ./garland_names { name_in_a_chore }

// The checks count on everything being gone but the day's own design and its unlit strings.
pub view Chores(changeovers: [Changeover]) {
  live chores = stale_flowers(studio.plan, changeovers)
    + Fate.all.flat_map(
      fate => changeovers.flat_map(change => old_garlands(studio.plan, change, fate))
    )
    + lights_to_leave_unlit(studio.plan, studio.journeys, studio.day)
    + lights_to_take_down(studio.journeys, studio.day)
    + poles_to_take_down(studio.plan, studio.day)

  if not @chores.is_empty() {
    <section class="chores">
      <h3>"Before you start"</h3>
      <ul>
        for chore in @chores { <li><Phrase text={chore}/></li> }
      </ul>
    </section>
  }
}

// The oldest delivery is first.
fn stale_flowers(plan: Plan, changeovers: [Changeover]) -> List<Text> {
  changeovers
    .flat_map(change => change.discards().map(it => (it.delivery, throw_out(plan, change, it))))
    .sorted_by(((delivery, _)) => delivery)
    .map(((_, chore)) => chore)
}

fn throw_out(plan: Plan, change: Changeover, discard: Discard) -> Text {
  var places = discard.in_garlands.map(
    ((identity, count)) => "{count} in {name_in_a_chore(plan, change.before.garlands, identity)}"
  )
  places.push(if discard.in_store == 0 { "none in store" } else { "{discard.in_store} in store" })
  what = "{discard.count.with_noun("length", "lengths")} of {change.flower.label.lower_ascii()}"
  "Throw out the {what} that came on day {discard.delivery + 1}: {places.join(", ")}."
}

fn old_garlands(plan: Plan, change: Changeover, fate: Fate) -> List<Text> {
  listed = change.listed(fate)
  if listed.is_empty() { return [] }
  names = listed.map(it => name_in_a_chore(plan, change.before.garlands, it)).join(", ")
  flower = change.flower.label.lower_ascii()
  match fate {
    :left_up => ["Leave up the {flower}: {names}."]
    :taken_down => ["Take down the {flower}: {names}."]
    :remade => ["Take down and remake the stale {flower}: {names}."]
  }
}

fn lights_to_leave_unlit(plan: Plan, journeys: [Journey], day: Day) -> List<Text> {
  var names = List<Text>()
  for position, journey in journeys {
    hung = journey.unlit[day] else continue
    names.push("{string_name(position)} at {ends_name(plan, hung.strand)}")
  }

  if names.is_empty() { [] } else { ["Leave up these lights, unlit: {names.join(", ")}."] }
}

fn lights_to_take_down(journeys: [Journey], day: Day) -> List<Text> {
  var stored = List<Text>(), moved = List<Text>()
  for position, journey in journeys {
    if journey.step(day) == :taken_down { stored.push(string_name(position)) }
    if journey.moves_on(day) { moved.push(string_name(position)) }
  }

  take_down("these lights", stored) + take_down("these lights, to hang elsewhere", moved)
}

fn poles_to_take_down(plan: Plan, day: Day) -> List<Text> {
  if day == 0 { return [] }
  ids = plan.anchors.keys().filter(
    id => plan.anchor(id).kind == :pole
      and plan.is_in_use(id, day - 1)
      and not plan.is_in_use(id, day)
  )
  take_down("these poles", ids.map(id => plan.anchor_name(id)))
}

fn take_down(things: Str, names: [Text]) -> List<Text> {
  if names.is_empty() { [] } else { ["Take down {things}: {names.join(", ")}."] }
}
