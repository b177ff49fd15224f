// Short ways for tests to build a plan.
import ./materials { Material }
import ./plan { Day, Id, Plan, Sag, Strand }
import ./route { Route }
import ./yard { Anchor, Height, Offset, Spot, Yard }

pub const marigold = Material.garland(:orange_marigold)
pub const fairy_lights = Material.lights(:fairy)

pub fn empty_plan() -> Plan { Plan(Yard { width: 2000, depth: 1400 }) }

pub fn spot(x: Offset, y: Offset) -> Spot { Spot { x, y } }

pub fn add_pole(edit plan: Plan, x: Offset, y: Offset, height: Height) -> Id {
  plan.add_anchor(Anchor { kind: :pole, spot: spot(x, y), height })
}

pub fn hang(
  edit plan: Plan,
  from: Id,
  to: Id,
  sag: Sag,
  day: Day = 0,
  material: Material = marigold,
) -> ignorable Id {
  plan.add_strand(Strand { day, from, to, material, sag }) else panic("the strand can't hang")
}

// The horse goes straight from north to south, with a width of 2 m and a headroom of 3.5 m.
pub fn horse_route(x: Offset) -> Route { Route(:horse, spot(x, 0), spot(x, 1400)) }
