// The ways that people take through the courtyard, which the decorations have to stay clear of.
// Lengths are in centimeters.
import ./space { Point }
import ./yard { Spot }

pub const narrowest_route = 50
pub const widest_route = 800
pub const least_headroom = 150
pub const most_headroom = 700

pub type Width = Int where narrowest_route <= it <= widest_route
pub type Headroom = Int where least_headroom <= it <= most_headroom

pub table Traveler | label: Str       | usual_width: Width | usual_headroom: Headroom {
  horse            | "Groom's horse"  | 200                | 350
  canopy           | "Bride's canopy" | 220                | 270
  guests           | "Guests"         | 160                | 220
}

// A route covers all the ground within half its width of the line through its stops.
pub data Route { traveler: Traveler, width: Width, headroom: Headroom, stops: List<Spot> }
  where stops.size >= 2

pub fn Route.new(traveler: Traveler, from: Spot, to: Spot) -> Route {
  Route {
    traveler,
    width: traveler.usual_width,
    headroom: traveler.usual_headroom,
    stops: [from, to],
  }
}

// A route that has only been begun has its first stop twice, and the next one takes the spare
// place.
pub fn Route.extended_to(self, stop: Spot) -> Route {
  if @stops.last() == stop { return self }
  is_just_begun = @stops.size == 2 and @stops[0] == @stops[1]
  Route { ..self, stops: if is_just_begun { [@stops[0], stop] } else { @stops + [stop] } }
}

pub fn Route.with_stop(self, index: Size, stop: Spot) -> Route {
  var stops = @stops
  stops[index] = stop
  Route { ..self, stops }
}

// The new stop is halfway to the next one, or on top of the last.
pub fn Route.with_stop_after(self, index: Size) -> Route {
  (here, next) = (@stops[index], @stops.get(index + 1) else @stops[index])
  var stops = @stops
  stops.insert(index + 1, Spot { x: (here.x + next.x) / 2, y: (here.y + next.y) / 2 })
  Route { ..self, stops }
}

pub fn Route.without_stop(self, index: Size) -> Route {
  if @stops.size == 2 { return self }
  Route { ..self, stops: @stops[..index] + @stops[index + 1..] }
}

// The width and the headroom become the new traveler's usual ones.
pub fn Route.taken_by(self, traveler: Traveler) -> Route {
  Route { ..self, traveler, width: traveler.usual_width, headroom: traveler.usual_headroom }
}

// The straight part between two stops.
pub data Leg { from: Point, to: Point }

pub fn Leg.length(self) -> F64 { @from.distance_to(@to) }

// The distance is along the ground, however high the point is.
pub fn Leg.distance_from(self, point: Point) -> F64 {
  point.on_ground().distance_to(point.nearest_between(@from, @to))
}

pub fn Route.legs(self) -> List<Leg> {
  // There's a leg from each stop to the next, however many stops there are.
  claim result.size == @stops.size - 1
  claim every at, leg in result {
    identical(leg, Leg { from: @stops[at].point(), to: @stops[at + 1].point() })
  }

  List.filled_by(@stops.size - 1, at => Leg {
    from: @stops[at].point(),
    to: @stops[at + 1].point(),
  })
}

pub fn Route.length(self) -> F64 { @legs().sum(leg => leg.length()) }

pub fn Route.goes_somewhere(self) -> Bool { @stops.any(stop => stop != @stops[0]) }

// Whether something that reaches `margin` from this point is over any part of the route.
pub fn Route.is_under(self, point: Point, margin: F64) -> Bool {
  @legs().any(leg => leg.distance_from(point) <= F64(@width) / 2.0 + margin)
}

test "a route covers half its width on each side, and round its ends" {
  route = Route(:horse, Spot { x: 500, y: 200 }, Spot { x: 500, y: 900 })
  expect route.length() == 700.0
  expect route.is_under(Point { x: 600.0, y: 400.0, z: 300.0 }, 0.0)
  expect not route.is_under(Point { x: 601.0, y: 400.0 }, 0.0)
  expect route.is_under(Point { x: 560.0, y: 980.0 }, 0.0)
  expect not route.is_under(Point { x: 590.0, y: 990.0 }, 0.0)
}
