import ./fixtures { distance_outside, horse_route, spot }
import ./plan { Sag }
import ./route { Width }
import ./yard { Height }

// It runs from west to east, and is z = 500 cosh(x / 500) about its middle, where it's 328.46 high.
fn swag() -> Curve {
  Curve(Point { x: 0.0, y: 700.0, z: 600.0 }, Point { x: 1000.0, y: 700.0, z: 600.0 }, 271.5403)
}

fn heights(found: [Crossing]) -> List<Text> { found.map(it => it.lowest.z.to_fixed(1)) }

test "under the middle, the headroom is to the underside of the lowest point" {
  expect heights(crossings(swag(), 5.0, horse_route(500))) == ["323.5"]
}

test "off to one side, the headroom is at the route's edge, and not on its center line" {
  // The edge is at x = 300, where the height is 328.46 + 500 (cosh 0.4 - 1).
  found = crossings(swag(), 0.0, horse_route(200))
  expect heights(found) == ["369.0"] and found[0].lowest.x.is_near(300.0, 0.001)
}

test "a strand that only overhangs the edge of a route is checked too" {
  alongside = Route(:horse, spot(0, 804), spot(2000, 804))
  expect heights(crossings(swag(), 5.0, alongside)) == ["323.5"]
  expect crossings(swag(), 3.0, alongside).is_empty()
}

test "a route that doubles back is crossed twice, and one that bends underneath once" {
  stops = [spot(200, 0), spot(200, 1200), spot(600, 1200), spot(600, 0)]
  expect heights(crossings(swag(), 0.0, Route { ..horse_route(0), stops })) == ["369.0", "328.5"]
  bent = Route { ..horse_route(0), stops: [spot(200, 0), spot(200, 700), spot(0, 1400)] }
  expect heights(crossings(swag(), 0.0, bent)) == ["369.0"]
}

test "two passes with a hand's width between them are two crossings" {
  stops = [spot(200, 0), spot(200, 1200), spot(410, 1200), spot(410, 0)]
  expect heights(crossings(swag(), 0.0, Route { ..horse_route(0), stops })) == ["369.0", "328.5"]
}

test "a strand is checked over any leg of a long route" {
  // The route paces up and down the north wall, and only one of its stops is out by the strand.
  for out in 0..40 {
    stops =
      List.filled_by(40, at => if at == out { spot(500, 700) } else { spot(500, at % 2 * 300) })
    expect heights(crossings(swag(), 5.0, Route { ..horse_route(0), stops })) == ["323.5"]
  }
}

test "a strand that hangs straight down is over a route that goes nowhere" {
  plumb = Curve(Point { x: 0.0, y: 0.0, z: 200.0 }, Point { x: 0.0, y: 0.0, z: 600.0 }, 5.0)
  expect heights(crossings(plumb, 0.0, Route(:horse, spot(50, 50), spot(50, 50)))) == ["200.0"]
}

// A coarse grid makes it likely that lines are parallel, meet at their ends, or have no length.
type Cell = Int where 0 <= it <= 12
data Place { x: Cell, y: Cell }

fn Place.at_height(self, height: Height) -> Point {
  spot(@x * 70, @y * 70).point().at_height(F64(height))
}

type Stops = List<Place> where 2 <= it.size <= 12

test "the crossings agree with a walk along the strand" (
  ends: [(Place, Height); 2],
  sag: Sag,
  stops: Stops,
  width: Width,
) {
  curve = Curve(ends[0].0.at_height(ends[0].1), ends[1].0.at_height(ends[1].1), F64(sag))
  route = Route { ..horse_route(0), width, stops: stops.map(it => spot(it.x * 70, it.y * 70)) }
  found = crossings(curve, 4.0, route)

  // Nothing is made up.
  span = curve.from.on_ground().distance_to(curve.to.on_ground())
  for crossing in found {
    expect distance_outside(route, crossing.lowest) <= 4.001
    expect route.is_under(crossing.lowest, 4.001)
    if span > 0.0 {
      share = curve.from.on_ground().distance_to(crossing.lowest.on_ground()) / span
      expect crossing.lowest.z.is_near(curve.point_across(share).z - 4.0, 0.001)
    }
  }

  // Nothing is missed.
  for step in 0..=200 {
    share = F64(step) / 200.0
    point = curve.point_across(share)
    if distance_outside(route, point) > 3.999 { continue }
    expect route.is_under(point, 4.0)
    expect found.any(
      it => it.stretch.start <= share <= it.stretch.end and it.lowest.z <= point.z - 3.999
    )
  }
}
