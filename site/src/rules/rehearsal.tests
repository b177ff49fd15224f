import ./fixtures { Sketch, add_pole, day_1, empty_plan, hang, hooks_at, horse_route, spot }
import ./survey { survey }

fn bent_route() -> Route {
  Route { ..horse_route(0), stops: [spot(0, 200), spot(1000, 200), spot(1000, 1400)] }
}

test "a walk turns the corner, and ends at the last stop" {
  expect position_after(bent_route(), 1300.0) == Point { x: 1000.0, y: 500.0 }
  expect position_after(bent_route(), 9000.0) == Point { x: 1000.0, y: 1400.0 }
}

test "the halt is before the first low strand along the way, and not the first that was hung" {
  var plan = empty_plan()
  id = plan.add_route(day_1, bent_route())
  expect first_halt(plan, id, survey(plan, day_1).problems) is none
  for y in [1100, 700] {
    ends = [500, 1500].map(x => add_pole(edit plan, x, y, 500))
    hang(edit plan, ends[0], ends[1], 200)
  }

  expect first_halt(plan, id, survey(plan, day_1).problems) == 1500.0 - 130.0
}

test "a pole halts the walk, but only on the route that it stands in" {
  var plan = empty_plan()
  (blocked, open) =
    (plan.add_route(day_1, horse_route(500)), plan.add_route(day_1, horse_route(1500)))
  hang(edit plan, add_pole(edit plan, 550, 900, 600), add_pole(edit plan, 900, 900, 600), 10)
  halt = first_halt(plan, blocked, survey(plan, day_1).problems) else panic("the way is clear")
  expect halt.is_near(900.0 - 130.0, 1e-9)
  expect first_halt(plan, open, survey(plan, day_1).problems) is none
}

test "under a strand that runs along the route, the halt is before it first gets too low" {
  // It's lowest at 7 m, but its underside is down to 3.5 m by 2.83 m.
  var plan = hooks_at([(1000, 0, 600), (1000, 1400, 600)])
  id = plan.add_route(day_1, horse_route(1000))
  hang(edit plan, 1, 2, 370)
  halt = first_halt(plan, id, survey(plan, day_1).problems) else panic("the way is clear")
  expect 282.7 - 130.0 <= halt <= 282.7 - 130.0 + spacing
}

test "nobody is walked into a strand that's too low for them" (sketch: Sketch) {
  plan = sketch.plan()
  procession = plan.processions.get(1) else panic("a sketch has a route")
  route = procession.route
  halt = first_halt(plan, 1, survey(plan, procession.day).problems) else route.length()
  if halt == 0.0 { return }
  for _, strand in plan.strands {
    if strand.day != procession.day { continue }
    low = plan.curve(strand).points(100).filter(point => point.z < F64(route.headroom))
    for step in 0..=100 {
      walker = position_after(route, halt * F64(step) / 100.0)
      expect low.all(point => point.on_ground().distance_to(walker) > F64(route.width) / 2.0)
    }
  }
}
