import json
import ./fixtures {
  Sketch, add_pole, day_1, day_2, day_5, empty_plan, hang, horse_route, marigold, spot,
}
import ./materials { Terms }

// Three poles in a row, 10 m apart.
fn three_poles() -> Plan {
  var plan = empty_plan()
  for x in [0, 1000, 2000] { _ = add_pole(edit plan, x, 700, 600) }
  plan
}

test "a strand's length is its curve's, rounded up to a centimeter" {
  // A catenary with a span of 10 m and a sag of 1 m is 1026.19 cm long.
  expect three_poles().length(Strand { day: day_1, from: 1, to: 2, material: marigold, sag: 100 })
    == 1027
}

test "a strand needs two different anchors" {
  var plan = three_poles()
  for to in [1, 9] {
    expect plan.add_strand(Strand { day: day_1, from: 1, to, material: marigold, sag: 50 }) is none
  }
}

test "removing an anchor takes down its strands on every day, and no others" {
  var plan = three_poles()
  hang(edit plan, 1, 2, 50)
  kept = hang(edit plan, 2, 3, 50)
  hang(edit plan, 3, 1, 50, day: day_5)
  plan.remove_anchor(1)
  expect plan.strands.keys() == [kept] and plan.anchors.keys() == [2, 3]
}

test "a second strand between the same anchors hangs below the first" {
  var plan = three_poles()
  expect plan.pleasing_sag(day_1, 1, 2) == 100
  hang(edit plan, 1, 2, 100)
  expect plan.pleasing_sag(day_1, 2, 1) == 150 and plan.pleasing_sag(day_2, 2, 1) == 100
}

test "copying a day replaces the strands of the other, and not its routes" {
  var plan = three_poles()
  hang(edit plan, 1, 2, 50)
  hang(edit plan, 2, 3, 70, day: day_2)
  _ = plan.add_route(day_1, horse_route(500))
  _ = plan.add_route(day_2, horse_route(900))
  plan.copy_day(day_1, day_2)
  expect plan.strands.values().map(strand => (strand.day, strand.sag)) == [(day_1, 50), (day_2, 50)]
  expect plan.processions.values().map(it => (it.day, it.route.stops[0].x))
    == [(day_1, 500), (day_2, 900)]
}

test "resizing the courtyard stretches what's in it" {
  var plan = three_poles()
  hook = plan.add_anchor(Anchor { kind: :hook, spot: spot(2000, 350), height: 500 })
  route = plan.add_route(day_1, horse_route(500))
  plan.resize(Yard { width: 3000, depth: 1000 })
  expect plan.anchor(2).spot == spot(1500, 500) and plan.anchor(hook).spot == spot(3000, 250)
  expect plan.processions.get(route)?.route.stops == [spot(750, 0), spot(750, 1000)]
}

test "a saved plan reads back, unless a strand has lost its anchor" {
  var plan = three_poles()
  hang(edit plan, 1, 3, 50)
  saved = json.encode(plan)
  expect json.try_decode<Plan>(saved) == plan
  expect json.try_decode<Plan>(saved.replace(`"to":3`, `"to":4`)) is none
}

fn routes_of(plan: Plan, day: Day) -> List<Route> {
  plan.processions.values().filter(it => it.day == day).map(it => it.route)
}

test "a copy brings routes only to a day with none, and leaves every other day as it was" (
  sketch: Sketch,
) {
  // A sketch fills only the first two days, so the third is bare.
  before = sketch.plan()
  (copied, target) = (each(0..3), each(0..day_count))
  var plan = copy before
  plan.copy_day(copied, target)
  shown = [before, plan].map(
    it => (it.strands.values().filter(strand => strand.day == target), routes_of(it, target))
  )
  expect before.is_changed_by_copy(copied, target) == (shown[0] != shown[1])
  for day in 0..day_count {
    source = if day == target { copied } else { day }
    expect plan.strands.values().filter(it => it.day == day)
      == before.strands.values().filter(it => it.day == source).map(it => Strand { ..it, day })

    own = routes_of(before, day)
    expect routes_of(plan, day) == if own.is_empty() { routes_of(before, source) } else { own }
  }
}

test "a saved plan keeps its routes and the florist's terms" (sketch: Sketch, supplies: Supplies) {
  var plan = sketch.plan()
  plan.supplies = supplies
  expect json.try_decode<Plan>(json.encode(plan)) == plan
}

test "a saved plan is refused for a hook off its wall, or terms or a route that make no sense" {
  var plan = three_poles()
  _ = plan.add_anchor(Anchor { kind: :hook, spot: spot(0, 333), height: 500 })
  _ = plan.add_route(day_1, horse_route(500))
  plan.supplies.flowers[:rose] = Terms { stock_length: 100, fresh_days: 3, price: 50 }
  saved = json.encode(plan)
  expect json.try_decode<Plan>(saved) == plan
  for (good, bad) in [
    (`"x":0,"y":333`, `"x":1,"y":333`),
    (`"x":0,"y":333`, `"x":0,"y":1401`),
    (`"fresh_days":3`, `"fresh_days":0`),
    (`"stock_length":100`, `"stock_length":0`),
    (`"day":0`, `"day":5`),
    (`,{"x":500,"y":1400}`, ""),
  ] {
    expect saved.contains(good) and json.try_decode<Plan>(saved.replace(good, bad)) is none
  }
}
