import ./fixtures {
  Sketch, add_pole, canopy, day_1, day_2, distance_outside, empty_plan, fairy_lights, hang,
  horse_route, marigold, spot,
}
import ./route { Route }
import ./yard { Anchor }

// Poles 1 and 2 are 4.55 m high, and the horse passes halfway between them on the first day.
fn low_poles() -> Plan {
  var plan = empty_plan()
  for x in [500, 1500] { _ = add_pole(edit plan, x, 700, 455) }
  _ = plan.add_route(day_1, horse_route(1000))
  plan
}

fn problems_with_sag(sag: Sag, day: Day = day_1) -> List<Problem> {
  var plan = low_poles()
  hang(edit plan, 1, 2, sag, day: day)
  survey(plan, day).problems
}

test "exactly the headroom is enough, and a centimeter less isn't" {
  expect problems_with_sag(100) == []
  expect problems_with_sag(101) is [:too_low(Clearance { height: 349, needed: 350, .. })]
}

test "a strand that's a few millimeters too low isn't rounded up to the headroom" {
  // With the horse off to one side, the underside is 349.77 cm high at the edge of the route.
  var plan = low_poles()
  plan.set_route(1, horse_route(1130))
  plan.set_anchor(1, Anchor { ..plan.anchor(1), height: 454 })
  hang(edit plan, 1, 2, 100)
  [:too_low(low)] = survey(plan, day_1).problems else panic("it passed")
  expect low.crossing.lowest.z.is_near(349.77, 0.01) and low.height == 349
}

test "lights are thinner than a garland, so they can sag 2 cm more" {
  var plan = low_poles()
  lights = hang(edit plan, 1, 2, 102, material: fairy_lights)
  expect survey(plan, day_1).problems == []
  plan.set_sag(lights, 103)
  expect survey(plan, day_1).problems is [:too_low(Clearance { height: 349, .. })]
}

test "a route counts only on its own day" { expect problems_with_sag(200, day: day_2) == [] }

test "a strand that reaches the ground is reported, even with no route" {
  expect problems_with_sag(449, day: day_2) == []
  expect problems_with_sag(450, day: day_2) is [:on_ground(1, _)]
}

test "each route is checked against its own headroom" {
  var plan = low_poles()
  guests = plan.add_route(day_1, Route(:guests, spot(1000, 0), spot(1000, 1400)))
  hang(edit plan, 1, 2, 150)
  found = survey(plan, day_1)
  expect found.clearances.map(it => (it.route, it.height, it.is_enough()))
    == [(1, 300, false), (guests, 300, true)]
}

test "only strands of the same day can touch" {
  var plan = low_poles()
  hang(edit plan, 1, 2, 50)
  hang(edit plan, 2, 1, 50, day: day_2)
  expect survey(plan, day_1).problems == []
  hang(edit plan, 2, 1, 55, material: fairy_lights)
  expect survey(plan, day_1).problems is [:touching(1, 3, _)]
}

test "two strands touch when their threads are as close as their two thicknesses allow" {
  // They cross at their middles, where the second hangs `gap` lower than the first.
  for (upper, lower, reach) in [
    (marigold, marigold, 10),
    (marigold, fairy_lights, 8),
    (fairy_lights, marigold, 8),
    (fairy_lights, fairy_lights, 6),
  ] {
    for gap in [reach, reach + 2] {
      var plan = low_poles()
      ends = [200, 1200].map(y => add_pole(edit plan, 1000, y, 455))
      hang(edit plan, 1, 2, 50, day: day_2, material: upper)
      hang(edit plan, ends[0], ends[1], 50 + gap, day: day_2, material: lower)
      expect survey(plan, day_2).problems.size == if gap == reach { 1 } else { 0 }
    }
  }
}

test "a pole is in a route's way only on a day when it holds something" {
  var plan = low_poles()
  pole = add_pole(edit plan, 1100, 200, 600)
  expect survey(plan, day_1).problems == []
  hang(edit plan, pole, 2, 20)
  expect survey(plan, day_1).problems == [:pole_in_route(pole, 1)]
}

test "a strand can pass over a standing pole, but not through it" {
  var plan = low_poles()
  pole = add_pole(edit plan, 1000, 708, 380)
  other = add_pole(edit plan, 1000, 1200, 200)
  strand = hang(edit plan, 1, 2, 100, day: day_2)
  expect survey(plan, day_2).problems == []
  hang(edit plan, pole, other, 10, day: day_2)
  expect survey(plan, day_2).problems is [:against_pole(1, 3, _)]
  expect mending_sag(plan, strand) == 65
}

test "a pole is 10 cm thick, both to a route and to a garland" {
  for (miss, count) in [(0, 1), (1, 0)] {
    var plan = low_poles()
    beside_route = add_pole(edit plan, 1105 + miss, 200, 600)
    hang(edit plan, beside_route, 2, 20)
    expect survey(plan, day_1).problems.size == count

    beside_garland = add_pole(edit plan, 1000, 710 + miss, 600)
    hang(edit plan, beside_garland, add_pole(edit plan, 1000, 1200, 600), 10, day: day_2)
    hang(edit plan, 1, 2, 100, day: day_2)
    expect survey(plan, day_2).problems.size == count
  }
}

test "lengths are totaled by material" {
  var plan = low_poles()
  for sag in [50, 100] { hang(edit plan, 1, 2, sag) }
  hang(edit plan, 1, 2, 10, material: fairy_lights)
  expect survey(plan, day_1).length_of(marigold) == 1007 + 1027
  expect survey(plan, day_1).length_of(fairy_lights) == 1001
}

test "mending finds the nearest sag that clears the route and the other strands" {
  var plan = low_poles()
  low = hang(edit plan, 1, 2, 180)
  expect mending_sag(plan, low) == 100
  hang(edit plan, 1, 2, 100)
  plan.set_sag(low, mending_sag(plan, low) else panic("there's room above"))
  expect survey(plan, day_1).problems == []
}

test "no sag mends a strand whose anchors are too low" {
  var plan = low_poles()
  ends = [500, 1500].map(x => add_pole(edit plan, x, 200, 340))
  low = hang(edit plan, ends[0], ends[1], 50)
  expect mending_sag(plan, low) is none
}

test "in a full day, the first strand and the last are compared too" {
  var plan = empty_plan()
  for row in 0..30 {
    ends = [500, 1500].map(x => add_pole(edit plan, x, row * 40, 455))
    hang(edit plan, ends[0], ends[1], 50)
  }

  expect survey(plan, day_1).problems == []
  last = hang(edit plan, 1, 2, 55)
  expect survey(plan, day_1).problems is [:touching(1, other, _)] and other == last
}

fn problems_of(plan: Plan, day: Day, id: Id) -> List<Problem> {
  survey(plan, day).problems.filter(problem => problem.strands().has(id))
}

test "in a busy day, every low strand is listed for every route that it dips into" (
  sketch: Sketch,
) {
  plan = sketch.plan()
  problems = survey(plan, day_1).problems
  for id, strand in plan.strands {
    reach = if strand.material is :garland(_) { 5.0 } else { 3.0 }
    points = plan.curve(strand).points(100)
    for route, procession in plan.processions {
      if strand.day != day_1 or procession.day != day_1 { continue }
      over = points.filter(point => distance_outside(procession.route, point) < reach - 0.001)
      lowest = (over.map(point => point.z).min() else continue) - reach
      if lowest > F64(procession.route.headroom) - 0.001 { continue }
      expect problems.any(
        it => it is :too_low(low)
          and low.strand == id
          and low.route == route
          and F64(low.height) <= lowest + 0.001
      )
    }
  }
}

test "in a busy day, each problem is listed as it would be with nothing else wrong" (
  sketch: Sketch,
) {
  plan = sketch.plan()
  problems = survey(plan, day_1).problems
  for one in plan.strands.keys() {
    for other in plan.strands.keys().filter(it => it >= one) {
      var pair = copy plan
      for id in plan.strands.keys() {
        if id != one and id != other { pair.remove_strand(id) }
      }

      for problem in survey(pair, day_1).problems {
        expect problems.count(it => it == problem) == 1
      }
    }
  }
}

test "mending agrees with trying every step of 5 cm" (sketch: Sketch) {
  var plan = sketch.plan()
  strand = plan.strands.get(1) else return
  mended = mending_sag(plan, 1)
  for sag in 5..=600 by 5 {
    if mended is some(best)
        and best % 5 == 0
        and best != sag
        and (sag - strand.sag).abs() >= (best - strand.sag).abs() {
      continue
    }

    plan.set_sag(1, sag)
    expect problems_of(plan, strand.day, 1).is_empty() == (mended == sag)
  }
}

type Spacing = Int where 17 <= it <= 21
type Shallow = Int where 5 <= it <= 80

// Three strings of lights cross the middle of a garland, one below another. They leave it gaps of a
// few centimeters, and the horse leaves it none below the last.
fn between_lights(sag: Sag, spacings: [Spacing; 3]) -> Plan {
  var plan = low_poles()
  hang(edit plan, 1, 2, sag)
  ends = [200, 1200].map(y => add_pole(edit plan, 1000, y, 455))
  var depth = -7
  for spacing in spacings {
    depth += spacing
    hang(edit plan, ends[0], ends[1], depth, material: fairy_lights)
  }

  plan.set_route(1, Route { ..horse_route(1000), headroom: 450 - depth })
  plan
}

test "in tight gaps, mending takes the nearest step, or else the nearest centimeter" (
  own: Shallow,
  spacings: [Spacing; 3],
) {
  var working = List<Int>()
  for sag in 5..=60 {
    if problems_of(between_lights(sag, spacings), day_1, 1).is_empty() { working.push(sag) }
  }

  steps = working.filter(sag => sag % 5 == 0)
  choices = if steps.is_empty() { working } else { steps }
  expect mending_sag(between_lights(own, spacings), 1)
    == choices.min_by(sag => ((sag - own).abs(), sag))
}

test "of two centimeters that are as near, mending takes the smaller" {
  // The lights sag 10, 28 and 46 cm, which leaves the garland only 19 and 37.
  for (own, mended) in [(27, 19), (28, 19), (29, 37)] {
    expect mending_sag(between_lights(own, [17, 18, 18]), 1) == mended
  }
}

test "mending takes a step of 5 cm that works, though a centimeter that works is nearer" {
  // The lights sag 10, 28 and 49 cm, which leaves the garland 19, and 37 to 40.
  expect mending_sag(between_lights(18, [17, 18, 21]), 1) == 40
}

test "mending and the checks agree about a near miss between strands of the same length" {
  // At a sag of 81 cm, the first strand misses the second by under 1 cm. With less it touches one
  // of the four above it, and with more it's too low for the route.
  var plan = empty_plan()
  for (x, y, height) in [(0, 150, 500), (548, 150, 500), (189, 0, 480), (189, 548, 480)] {
    _ = add_pole(edit plan, x, y, height)
  }

  for (from, to) in [(1, 2), (3, 4)] { hang(edit plan, from, to, 81) }
  ends = [0, 300].map(y => add_pole(edit plan, 274, y, 500))
  for sag in [10, 30, 50, 70] { hang(edit plan, ends[0], ends[1], sag) }
  _ = plan.add_route(day_1, Route {
    ..Route(:horse, spot(274, 140), spot(274, 160)),
    width: 50,
    headroom: 414,
  })

  expect mending_sag(plan, 1)
    == if problems_of(plan, day_1, 1).is_empty() { some(81) } else { none }
}

// The page checks all five days at each edit. What judges the speed is a test's limit of 30 s.
test "a ceiling of hundreds of strands can be edited without a long wait" {
  var plan = canopy(rows: 220)
  for sag in 200..205 {
    plan.set_sag(1, sag)
    for day in 0..5 { expect survey(plan, day).problems == [] }
  }
}
