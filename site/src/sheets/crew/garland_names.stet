// What the crew sheet calls a garland. Those of one flower between the same anchors are told apart
// by their sag, and then by number. `garlands` are always one day's, of one flower.
import ../../rules/inventory { Garlands, Place }
import ../../rules/plan { Plan }
import ../../words { ends_name, meters }

// Such as "P1–P2 (sag 1.50 m, no. 2)".
pub fn name_in_a_chore(plan: Plan, garlands: Garlands, place: Place) -> Text {
  marked_name(plan, garlands, place, sag_mark(garlands, place) + number_mark(garlands, place))
}

// The table has a column for the sag, so only the number is needed.
pub fn name_in_the_table(plan: Plan, garlands: Garlands, place: Place) -> Text {
  marked_name(plan, garlands, place, number_mark(garlands, place))
}

fn marked_name(plan: Plan, garlands: Garlands, place: Place, marks: [Text]) -> Text {
  garland = garlands.get(place) else panic("the day has no such garland")
  strand = plan.strands.get(garland.strand) else panic("the garland is from another plan")
  name = ends_name(plan, strand)
  if marks.is_empty() { name } else { "{name} ({marks.join(", ")})" }
}

fn sag_mark(garlands: Garlands, place: Place) -> List<Text> {
  has_other_sags = garlands.any((other, _) => other.ends == place.ends and other.sag != place.sag)
  if has_other_sags { ["sag {meters(place.sag)}"] } else { [] }
}

// Identical garlands may hold different deliveries. Each keeps its number from day to day.
fn number_mark(garlands: Garlands, place: Place) -> List<Text> {
  if garlands.has(Place { ..place, rank: 1 }) { ["no.\u{a0}{place.rank + 1}"] } else { [] }
}
