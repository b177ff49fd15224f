// The wedding that a first visit opens with. The baraat has two mistakes left in it on purpose, so
// that there's something to find and mend.
import ./materials { Material }
import ./plan { Day, Id, Plan, Sag, Strand }
import ./route { Route, Traveler }
import ./yard { Anchor, AnchorKind, Height, Offset, Spot, Yard }

const orange = Material.garland(:orange_marigold)
const yellow = Material.garland(:yellow_marigold)
const rose = Material.garland(:rose)
const jasmine = Material.garland(:jasmine)
const mango = Material.garland(:mango_leaf)
const fairy = Material.lights(:fairy)
const festoon = Material.lights(:festoon)
const colored = Material.lights(:colored)

// These get the numbers from 1 up.
const anchors: List<(AnchorKind, Offset, Offset, Height)> = [
  // 1 to 8 go clockwise round the balconies, from the west wall to the east one.
  (:hook, 0, 1120, 560),
  (:hook, 0, 560, 560),
  (:hook, 285, 0, 600),
  (:hook, 780, 0, 640),
  (:hook, 1220, 0, 640),
  (:hook, 1715, 0, 600),
  (:hook, 2000, 560, 560),
  (:hook, 2000, 1120, 560),
  // 9 is the mast in the middle.
  (:pole, 1000, 700, 780),
  // 10 to 13 line the aisle.
  (:pole, 700, 560, 500),
  (:pole, 1300, 560, 500),
  (:pole, 700, 1120, 500),
  (:pole, 1300, 1120, 500),
]

pub fn example_plan() -> Plan {
  var plan = Plan(Yard { width: 2000, depth: 1400 })
  for (kind, x, y, height) in anchors {
    _ = plan.add_anchor(Anchor { kind, spot: Spot { x, y }, height })
  }

  dress_haldi(edit plan, 0)
  dress_mehndi(edit plan, 1)
  dress_sangeet(edit plan, 2)
  dress_baraat(edit plan, 3)
  dress_reception(edit plan, 4)
  plan
}

fn dress_haldi(edit plan: Plan, day: Day) {
  for hook in [1, 3, 5, 7] { swag(edit plan, day, yellow, 130, [9, hook]) }
  for hook in [2, 4, 6, 8] { swag(edit plan, day, orange, 130, [9, hook]) }
  swag(edit plan, day, yellow, 90, [1, 2, 3, 4, 5, 6, 7, 8])
  swag(edit plan, day, mango, 140, [4, 5])
  walk(edit plan, day, :guests, [(1000, 0), (1000, 300), (650, 700), (650, 1150)])
}

fn dress_mehndi(edit plan: Plan, day: Day) {
  swag(edit plan, day, fairy, 40, [1, 2, 3, 4, 5, 6, 7, 8])
  swag(edit plan, day, mango, 100, [3, 4, 5, 6])
  swag(edit plan, day, mango, 70, [10, 11, 13, 12, 10])
  swag(edit plan, day, yellow, 130, [10, 11, 13, 12, 10])
  for (hook, pole) in [(1, 12), (2, 10), (3, 10), (6, 11), (7, 11), (8, 13)] {
    swag(edit plan, day, orange, 110, [hook, pole])
  }

  walk(edit plan, day, :canopy, [(1000, 0), (1000, 840)])
}

fn dress_sangeet(edit plan: Plan, day: Day) {
  swag(edit plan, day, fairy, 40, [1, 2, 3, 4, 5, 6, 7, 8])
  for hook in [1, 3, 5, 7] { swag(edit plan, day, festoon, 110, [9, hook]) }
  for hook in [2, 4, 6, 8] { swag(edit plan, day, colored, 110, [9, hook]) }
  swag(edit plan, day, orange, 120, [3, 4, 5, 6])
  walk(edit plan, day, :guests, [(1000, 0), (1000, 300), (1350, 700), (1350, 1150)])
}

fn dress_baraat(edit plan: Plan, day: Day) {
  swag(edit plan, day, fairy, 40, [3, 4, 5, 6])
  swag(edit plan, day, orange, 110, [1, 2, 3, 4, 5, 6, 7, 8])
  swag(edit plan, day, yellow, 100, [2, 10, 12, 1])
  swag(edit plan, day, yellow, 100, [7, 11, 13, 8])
  swag(edit plan, day, orange, 90, [4, 10, 11, 5])
  swag(edit plan, day, rose, 60, [12, 13])

  // The first of these hangs too low for the horse, and the other two touch where they cross.
  swag(edit plan, day, orange, 190, [12, 13])
  swag(edit plan, day, festoon, 60, [6, 11])
  swag(edit plan, day, festoon, 110, [5, 7])
  walk(edit plan, day, :horse, [(1000, 0), (1000, 1300)])
}

fn dress_reception(edit plan: Plan, day: Day) {
  swag(edit plan, day, fairy, 40, [1, 2, 3, 4, 5, 6, 7, 8])
  swag(edit plan, day, jasmine, 110, [3, 4, 5, 6])
  swag(edit plan, day, rose, 70, [10, 11, 13, 12, 10])
  swag(edit plan, day, orange, 130, [10, 11, 13, 12, 10])
  for (hook, pole) in [(1, 12), (2, 10), (4, 10), (5, 11), (7, 11), (8, 13)] {
    swag(edit plan, day, festoon, 70, [hook, pole])
  }

  walk(edit plan, day, :guests, [(1000, 0), (1000, 840)])
}

// Hangs a strand from each anchor to the next.
fn swag(edit plan: Plan, day: Day, material: Material, sag: Sag, ends: [Id]) {
  for at in 1..ends.size {
    _ = plan.add_strand(Strand { day, from: ends[at - 1], to: ends[at], material, sag })
  }
}

fn walk(edit plan: Plan, day: Day, traveler: Traveler, places: [(Offset, Offset)]) {
  stops = places.map(((x, y)) => Spot { x, y })
  _ = plan.add_route(day, Route { ..Route(traveler, stops[0], stops[1]), stops })
}
