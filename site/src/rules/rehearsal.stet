// How far someone gets along a route before something is in the way. Lengths are in centimeters.
import ./crossings { Stretch }
import ./hanging { height_of }
import ./headroom { Clearance }
import ./materials { thickness }
import ./plan { Id, Plan }
import ./route { Route }
import ./space { Point }
import ./survey { Problem }

// They stop this far short of an obstacle.
const stopping_room = 130.0

// A low strand is looked at in steps of at most this, as seen from above.
const spacing = 10.0

// Returns none if the way is clear.
pub fn first_halt(plan: Plan, id: Id, problems: [Problem]) -> F64? {
  route = try plan.route(id)
  var obstacles = List<Point>()
  for problem in problems {
    match problem {
      :too_low(low) if low.route == id => obstacles.append(low_points(plan, low))
      :pole_in_route(pole, blocked) if blocked == id => obstacles.push(plan.anchor(pole).tip())
      else => {}
    }
  }

  max((try obstacles.map(point => distance_to(route, point)).min()) - stopping_room, 0.0)
}

// A strand that runs along a route, or slants across it, is in the way well before its lowest
// point.
fn low_points(plan: Plan, low: Clearance) -> List<Point> {
  strand = plan.strands.get(low.strand) else panic("the problem is from another plan")
  curve = plan.curve(strand)
  Stretch { start, end } = low.crossing.stretch
  span = curve.from.on_ground().distance_to(curve.to.on_ground())
  steps = (span * (end - start) / spacing).ceil().to_int_clamped(1, 10_000)
  points = List.filled_by(
    steps + 1,
    step => curve.point_across(start + (end - start) * F64(step) / F64(steps)),
  )
  points.filter(point => height_of(point) - thickness(strand.material) < low.needed)
    + [low.crossing.lowest]
}

// How far along the route is when it first passes a point that's over it, or just beside it.
fn distance_to(route: Route, point: Point) -> F64 {
  var passed = 0.0
  for leg in route.legs() {
    if leg.distance_from(point) <= F64(route.width) / 2.0 + 10.0 {
      return passed + leg.from.distance_to(point.nearest_between(leg.from, leg.to))
    }

    passed += leg.length()
  }

  passed
}

// Where someone stands after going this far.
pub fn position_after(route: Route, distance: F64) -> Point {
  var left = distance
  for leg in route.legs() {
    if left < leg.length() {
      return leg.from.toward(leg.to, max(left, 0.0) / max(leg.length(), 1.0))
    }

    left -= leg.length()
  }

  route.stops[route.stops.size - 1].point()
}
