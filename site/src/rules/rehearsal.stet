// How far someone gets along a route before something is in the way. Lengths are in centimeters.
import ./plan { Id, Plan }
import ./route { Route }
import ./space { Point }
import ./survey { Problem }

// They stop this far short of an obstacle.
const stopping_room = 130.0

// Returns none if the way is clear.
pub fn first_halt(plan: Plan, id: Id, problems: [Problem]) -> F64? {
  route = try plan.route(id)
  obstacles = problems.filter_map(problem => match problem {
    :too_low(low) if low.route == id => some(low.crossing.lowest)
    :pole_in_route(pole, blocked) if blocked == id => some(plan.anchor(pole).tip())
    else => none
  })

  max((try obstacles.map(point => distance_to(route, point)).min()) - stopping_room, 0.0)
}

// How far along the route is when it first passes a point that's over it, or just beside it.
fn distance_to(route: Route, point: Point) -> F64 {
  var passed = 0.0
  for leg in route.legs() {
    if leg.distance_from(point) <= F64(route.width) / 2.0 + 10.0 {
      return passed + leg.from.distance_to(point.nearest_between(leg.from, leg.to))
    }

    passed += leg.length()
  }

  passed
}

// Where someone stands after going this far.
pub fn position_after(route: Route, distance: F64) -> Point {
  var left = distance
  for leg in route.legs() {
    if left < leg.length() {
      return leg.from.toward(leg.to, max(left, 0.0) / max(leg.length(), 1.0))
    }

    left -= leg.length()
  }

  route.stops[route.stops.size - 1].point()
}
