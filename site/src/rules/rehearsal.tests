import ./fixtures { add_pole, empty_plan, hang, horse_route, spot }
import ./survey { survey }

fn bent_route() -> Route {
  Route { ..horse_route(0), stops: [spot(0, 200), spot(1000, 200), spot(1000, 1400)] }
}

test "a walk turns the corner, and ends at the last stop" {
  expect position_after(bent_route(), 1300.0) == Point { x: 1000.0, y: 500.0 }
  expect position_after(bent_route(), 9000.0) == Point { x: 1000.0, y: 1400.0 }
}

test "the halt is before the first low strand along the way, and not the first that was hung" {
  var plan = empty_plan()
  id = plan.add_route(0, bent_route())
  expect first_halt(plan, id, survey(plan, 0).problems) is none
  for y in [1100, 700] {
    ends = [500, 1500].map(x => add_pole(edit plan, x, y, 500))
    hang(edit plan, ends[0], ends[1], 200)
  }

  expect first_halt(plan, id, survey(plan, 0).problems) == 1500.0 - 130.0
}
