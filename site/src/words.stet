// How the page writes its figures, and what it calls things.
import ./rules/bundles { Bundle }
import ./rules/inventory { Garland }
import ./rules/plan { Day, Id, Plan, Strand }
import ./rules/survey { Problem }
import ./rules/tying { Spare }

// Two decimal places of a meter are whole centimeters.
pub type Meters = Decimal(2)

// The space is one that a line never breaks at.
pub fn meters(centimeters: Int) -> Text { "{Meters.units(centimeters)}\u{a0}m" }

expect meters(1205) == "12.05\u{a0}m"
expect meters(-7) == "-0.07\u{a0}m"

// The digits are grouped as they are in India: in twos, apart from the last three.
pub fn rupees(amount: Int) -> Text {
  if amount < 1000 { return "₹{amount}" }
  var groups = ",{(amount % 1000).zero_pad(3)}", rest = amount / 1000
  while rest >= 100 {
    groups = ",{(rest % 100).zero_pad(2)}{groups}"
    rest /= 100
  }

  "₹{rest}{groups}"
}

expect rupees(999) == "₹999"
expect rupees(12_005) == "₹12,005"
expect rupees(10_203_040) == "₹1,02,03,040"

pub fn bundle_text(bundle: Bundle) -> Text { "{bundle.count} × {meters(bundle.stock_length)}" }

pub fn work_label(garland: Garland) -> Str {
  if garland.stays_up { "Stays up" } else { "To be made" }
}

// `counts` has a number of stock lengths for each day of delivery.
pub fn origins(counts: [Size]) -> List<Text> {
  var parts = List<Text>()
  for day, count in counts {
    if count > 0 { parts.push("{count} from day {day + 1}") }
  }

  parts
}

expect origins([3, 0, 5]) == ["3 from day 1", "5 from day 3"]

pub fn spare_text(plan: Plan, spare: Spare) -> Text {
  "{meters(spare.length)} at {plan.anchor_name(spare.anchor)}"
}

pub fn day_name(plan: Plan, day: Day) -> Text {
  name = plan.ceremonies[day].name.trim()
  if name.is_empty() { "Unnamed" } else { name }
}

pub fn day_title(plan: Plan, day: Day) -> Text { "Day {day + 1}, {day_name(plan, day)}" }

pub fn ends_name(plan: Plan, strand: Strand) -> Text {
  "{plan.anchor_name(strand.from)}–{plan.anchor_name(strand.to)}"
}

pub fn strand_name(plan: Plan, strand: Strand) -> Text {
  "{strand.material.label()} {ends_name(plan, strand)}"
}

pub fn route_name(plan: Plan, id: Id) -> Str { plan.route(id)?.traveler.label else "Route" }

// A problem in a few words, and then in a sentence with its figures.
pub fn describe(plan: Plan, problem: Problem) -> (Text, Text) {
  match problem {
    :too_low(low) => (
      "Too low for the {route_name(plan, low.route).lower_ascii()}",
      "{name_of(plan, low.strand)} leaves {meters(low.height)}, and the route needs {meters(low.needed)}.",
    )
    :on_ground(strand, _) => ("On the ground", "{name_of(plan, strand)} sags all the way down.")
    :touching(one, other, at) => (
      "Strands touch",
      "{name_of(plan, one)} meets {name_of(plan, other)}, about {(at.z / 100.0).to_fixed(1)} m up.",
    )
    :against_pole(strand, pole, _) =>
      ("Touching a pole", "{name_of(plan, strand)} runs into {plan.anchor_name(pole)}.")
    :pole_in_route(pole, route) => (
      "Pole in the way",
      "{plan.anchor_name(pole)} stands in the route of the {route_name(plan, route).lower_ascii()}.",
    )
  }
}

fn name_of(plan: Plan, id: Id) -> Text {
  strand_name(plan, plan.strands.get(id) else panic("the problem is from another plan"))
}
