// Finds where a strand passes over a route, and how low it hangs there.
//
// Seen from above, a strand is a straight line, so the parts of it that are over a route are worked
// out exactly, and not by sampling. A part is given as shares of the way from one end to the other.
import ./catenary { Curve }
import ./route { Leg, Route }
import ./space { Point }

pub data Stretch { start: F64, end: F64 }

spec fn Stretch.covers(self, part: Stretch) -> Bool { @start <= part.start and part.end <= @end }

const whole_strand = Stretch { start: 0.0, end: 1.0 }

// `lowest` is on the strand's underside, where it's lowest in the stretch.
pub data Crossing { stretch: Stretch, lowest: Point }

// There's a crossing for each separate time that any part of the strand is over the route.
pub fn crossings(curve: Curve, thickness: F64, route: Route) -> List<Crossing> {
  // No leg is skipped, and none of what's over a leg is lost when the stretches are joined.
  spec half_width = F64(route.width) / 2.0 + thickness
  claim every leg in route.legs() {
    every part in stretches_over(leg, half_width, curve.from.on_ground(), curve.to.on_ground()) {
      any crossing in result { crossing.stretch.covers(part) }
    }
  }

  reach = F64(route.width) / 2.0 + thickness
  (from, to) = (curve.from.on_ground(), curve.to.on_ground())
  parts = route.legs().flat_map(leg => stretches_over(leg, reach, from, to))
  prove every leg in route.legs() {
    every part in stretches_over(leg, reach, from, to) {
      any it in parts { identical(it, part) }
    }
  }

  joined(parts).map(stretch => {
    thread = curve.point_across(curve.lowest_share(stretch.start, stretch.end))
    Crossing { stretch, lowest: thread.at_height(thread.z - thickness) }
  })
}

// The lowest of the curve's points that are within `reach` of a spot, as seen from above.
pub fn lowest_near(curve: Curve, spot: Point, reach: F64) -> Point? {
  stretch = try over_disc(spot, reach, curve.from.on_ground(), curve.to.on_ground())
  curve.point_across(curve.lowest_share(stretch.start, stretch.end))
}

// The ground within reach of a leg is a rectangle with a disc at each end.
fn stretches_over(leg: Leg, reach: F64, from: Point, to: Point) -> List<Stretch> {
  claim every part in result { part.start <= part.end }

  parts = [
    over_disc(leg.from, reach, from, to),
    over_rectangle(leg, reach, from, to),
    over_disc(leg.to, reach, from, to),
  ]

  parts.filter_map(part => part)
}

fn over_disc(center: Point, radius: F64, from: Point, to: Point) -> Stretch? {
  span = from.distance_to(to)
  if span == 0.0 {
    return if from.distance_to(center) <= radius { whole_strand } else { none }
  }

  nearest = center.minus(from).dot(to.minus(from)) / (span * span)
  miss = from.toward(to, nearest).distance_to(center)
  if miss > radius { return none }
  half_chord = (radius * radius - miss * miss).sqrt() / span
  overlap(whole_strand, Stretch { start: nearest - half_chord, end: nearest + half_chord })
}

fn over_rectangle(leg: Leg, reach: F64, from: Point, to: Point) -> Stretch? {
  if leg.length() == 0.0 { return none }
  ahead = leg.to.minus(leg.from).times(1.0 / leg.length())
  aside = Point { x: -ahead.y, y: ahead.x }
  (first, last) = (from.minus(leg.from), to.minus(leg.from))
  overlap(
    try while_between(first.dot(ahead), last.dot(ahead), 0.0, leg.length()),
    try while_between(first.dot(aside), last.dot(aside), -reach, reach),
  )
}

// The stretch in which a measure that goes evenly from `first` to `last` is from `low` to `high`.
fn while_between(first: F64, last: F64, low: F64, high: F64) -> Stretch? {
  if first == last {
    return if low <= first <= high { whole_strand } else { none }
  }

  (at_low, at_high) = ((low - first) / (last - first), (high - first) / (last - first))
  overlap(whole_strand, Stretch { start: min(at_low, at_high), end: max(at_low, at_high) })
}

fn overlap(one: Stretch, other: Stretch) -> Stretch? {
  (start, end) = (max(one.start, other.start), min(one.end, other.end))
  if start <= end { Stretch { start, end } } else { none }
}

// Joins the stretches that meet, so that a bend in the route isn't counted as two crossings.
fn joined(stretches: [Stretch]) -> List<Stretch> {
  proved require every part in stretches { part.start <= part.end }
  claim every part in stretches {
    any whole in result { whole.covers(part) }
  }

  in_order = stretches.sorted_by(it => it.start)
  var separate = List<Stretch>()
  for at, stretch in in_order {
    invariant every whole in separate { whole.start <= whole.end }
    invariant every part in in_order[..at] {
      any whole in separate { whole.covers(part) }
    }

    invariant if separate.last() is some(last) {
      every part in in_order[at..] { last.start <= part.start }
    }

    if separate.last() is some(last) and stretch.start <= last.end + 1e-9 {
      separate[separate.size - 1].end = max(last.end, stretch.end)
    } else {
      separate.push(stretch)
    }
  }

  separate
}
