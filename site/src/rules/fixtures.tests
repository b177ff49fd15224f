// Short ways for tests to build a plan, and to sum up what comes of it.
import ./journey { light_journeys }
import ./materials { Material }
import ./plan { Day, Id, Plan, Sag, Strand, day_count }
import ./route { Route, Traveler }
import ./space { Point }
import ./yard { Anchor, Height, Offset, Spot, Yard }

// A Day counts from 0, and the page from 1. The tests name each day as the page does.
pub const day_1: Day = 0
pub const day_2: Day = 1
pub const day_3: Day = 2
pub const day_4: Day = 3
pub const day_5: Day = 4

pub const marigold = Material.garland(:orange_marigold)
pub const fairy_lights = Material.lights(:fairy)

pub fn empty_plan() -> Plan { Plan(Yard { width: 2000, depth: 1400 }) }

pub fn spot(x: Offset, y: Offset) -> Spot { Spot { x, y } }

pub fn add_pole(edit plan: Plan, x: Offset, y: Offset, height: Height) -> Id {
  plan.add_anchor(Anchor { kind: :pole, spot: spot(x, y), height })
}

// Each has its distance from the west and from the north, and its height.
pub fn hooks_at(places: [(Offset, Offset, Height)]) -> Plan {
  var plan = empty_plan()
  for (x, y, height) in places {
    _ = plan.add_anchor(Anchor { kind: :hook, spot: spot(x, y), height })
  }

  plan
}

pub fn hang(
  edit plan: Plan,
  from: Id,
  to: Id,
  sag: Sag,
  day: Day = day_1,
  material: Material = marigold,
) -> ignorable Id {
  plan.add_strand(Strand { day, from, to, material, sag }) else panic("the strand can't hang")
}

// P1–P2, P3–P4 and P5–P6 are each 10 m across and 5 m high, in rows 4 m apart. With a sag of 1.5 m,
// a garland there is 10.58 m long, and takes 8 lengths of marigold.
pub fn six_poles() -> Plan {
  var plan = empty_plan()
  for y in [300, 700, 1100] {
    for x in [500, 1500] { _ = add_pole(edit plan, x, y, 500) }
  }

  plan
}

// P2 is moved so that the first day's fairy lights, from P2 to P1, are just 10 m long.
pub fn ten_meters_of_lights() -> Plan {
  var plan = six_poles()
  plan.set_anchor(2, Anchor { ..plan.anchor(2), spot: spot(1493, 300) })
  hang(edit plan, 2, 1, 50, material: fairy_lights)
  plan
}

// H1–H2 on the north wall and P5–P6 are each 9 m across, and H3–H4 spans the courtyard between
// them. All are 5 m high.
pub fn hooks_and_poles() -> Plan {
  var plan = hooks_at([(500, 0, 500), (1400, 0, 500), (0, 700, 500), (2000, 700, 500)])
  for x in [500, 1400] { _ = add_pole(edit plan, x, 1100, 500) }
  plan
}

// That courtyard with fairy lights. Each has its day, its two anchors and its sag.
pub fn lit_on(lights: [(Day, Id, Id, Sag)]) -> Plan {
  var plan = hooks_and_poles()
  for (day, from, to, sag) in lights {
    hang(edit plan, from, to, sag, day: day, material: fairy_lights)
  }

  plan
}

// Each light string's length, and what's done with it on each day.
pub fn rota(plan: Plan) -> List<Text> {
  light_journeys(plan).map(journey => {
    steps = List.filled_by(day_count, day => journey.step(day).name)
    "{journey.string.length}: {steps.join(" ")}"
  })
}

// The horse goes straight from north to south, with a width of 2 m and a headroom of 3.5 m.
pub fn horse_route(x: Offset) -> Route { Route(:horse, spot(x, 0), spot(x, 1400)) }

// A ceiling of marigolds and lights over the largest courtyard. Each row has one of each every day.
pub fn canopy(rows: Int) -> Plan {
  var plan = Plan(Yard { width: 4000, depth: 4000 })
  for row in 0..rows {
    ends = [0, 4000].map(x => plan.add_anchor(Anchor {
      kind: :hook,
      spot: spot(x, row * 4000 / rows),
      height: 700,
    }))

    for day in 0..day_count {
      hang(edit plan, ends[0], ends[1], 200, day: day)
      hang(edit plan, ends[0], ends[1], 40, day: day, material: fairy_lights)
    }
  }

  plan
}

// How far a point is beyond a route's edge, as seen from above, which is negative inside it. This
// judges the route's own code, so it works from the stops and shares nothing with that.
pub fn distance_outside(route: Route, point: Point) -> F64 {
  var nearest = F64.infinity()
  for at, stop in route.stops {
    (x, y) = (point.x - F64(stop.x), point.y - F64(stop.y))
    nearest = min(nearest, x.hypot(y))
    next = route.stops.get(at + 1) else continue
    (east, south) = (F64(next.x - stop.x), F64(next.y - stop.y))
    if 0.0 < x * east + y * south < east * east + south * south {
      nearest = min(nearest, (x * south - y * east).abs() / east.hypot(south))
    }
  }

  nearest - F64(route.width) / 2.0
}

// A generated design for two days. It's on a coarse grid, so that much of it meets or overlaps.
pub data Sketch { poles: [(Place, Height); 5], strands: Swags, routes: Walks }

type Cell = Int where 0 <= it <= 6
type Pole = Int where 1 <= it <= 5
type EarlyDay = Int where 0 <= it <= 1
type Drop = Int where 5 <= it <= 300
data Place { x: Cell, y: Cell }
data Swag { day: EarlyDay, from: Pole, to: Pole, material: Material, sag: Drop }
data Walk { day: EarlyDay, traveler: Traveler, stops: List<Place> } where 2 <= stops.size <= 7
type Swags = List<Swag> where 3 <= it.size <= 9
type Walks = List<Walk> where 1 <= it.size <= 3

fn Place.spot(self) -> Spot { spot(@x * 200, @y * 200) }

pub fn Sketch.plan(self) -> Plan {
  var plan = empty_plan()
  for (place, height) in @poles {
    _ = add_pole(edit plan, place.spot().x, place.spot().y, height)
  }

  for swag in @strands {
    if swag.from == swag.to { continue }
    hang(edit plan, swag.from, swag.to, swag.sag, day: swag.day, material: swag.material)
  }

  for walk in @routes {
    stops = walk.stops.map(place => place.spot())
    _ = plan.add_route(walk.day, Route { ..Route(walk.traveler, stops[0], stops[1]), stops })
  }

  plan
}
