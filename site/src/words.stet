// How the page writes its figures, and what it calls things.
import ./rules/plan { Day, Plan, Strand }

// Two decimal places of a meter are whole centimeters.
pub type Meters = Decimal(2)

pub fn meters(centimeters: Int) -> Text { "{Meters.units(centimeters)} m" }

pub fn day_name(plan: Plan, day: Day) -> Text {
  name = plan.ceremonies[day].name.trim()
  if name.is_empty() { "Day {day + 1}" } else { name }
}

pub fn ends_name(plan: Plan, strand: Strand) -> Text {
  "{plan.anchor_name(strand.from)}–{plan.anchor_name(strand.to)}"
}

pub fn strand_name(plan: Plan, strand: Strand) -> Text {
  "{strand.material.label()} {ends_name(plan, strand)}"
}

expect meters(1205) == "12.05 m"
expect meters(-7) == "-0.07 m"
