// What the crew sheet calls a garland. Those of one flower between the same anchors are told apart
// by their sag, and then by number. `garlands` are always one day's, of one flower.
import ../../rules/inventory { Garlands, Identity }
import ../../rules/plan { Plan }
import ../../words { ends_name, meters }

// Such as "P1–P2 (sag 1.50 m, no. 2)".
pub fn name_in_a_chore(plan: Plan, garlands: Garlands, identity: Identity) -> Text {
  marks = sag_mark(garlands, identity) + number_mark(garlands, identity)
  marked_name(plan, garlands, identity, marks)
}

// The table has a column for the sag, so only the number is needed.
pub fn name_in_the_table(plan: Plan, garlands: Garlands, identity: Identity) -> Text {
  marked_name(plan, garlands, identity, number_mark(garlands, identity))
}

fn marked_name(plan: Plan, garlands: Garlands, identity: Identity, marks: [Text]) -> Text {
  garland = garlands.get(identity) else panic("the day has no such garland")
  strand = plan.strands.get(garland.strand) else panic("the garland is from another plan")
  name = ends_name(plan, strand)
  if marks.is_empty() { name } else { "{name} ({marks.join(", ")})" }
}

fn sag_mark(garlands: Garlands, identity: Identity) -> List<Text> {
  has_other_sags =
    garlands.any((other, _) => other.ends == identity.ends and other.sag != identity.sag)
  if has_other_sags { ["sag {meters(identity.sag)}"] } else { [] }
}

// Identical garlands may hold different deliveries. Each keeps its number from day to day.
fn number_mark(garlands: Garlands, identity: Identity) -> List<Text> {
  if garlands.has(Identity { ..identity, rank: 1 }) { ["no.\u{a0}{identity.rank + 1}"] } else { [] }
}
