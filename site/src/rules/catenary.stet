// The curve in which a strand hangs under its own weight.
//
// Seen from the side, it's a piece of `z = radius * cosh(phase)`, where the phase grows evenly
// from one end to the other and is 0 where the curve is level. The slope is `sinh(phase)`, and the
// length between two places is the radius times the difference of their slopes.
import ./space { Point }

// Ends that are right above one another are treated as this far apart, so that the curve exists.
const least_span = 0.1

pub type Curve {
  pub readonly from: Point,
  pub readonly to: Point,
  pub readonly length: F64,
  radius: F64,
  first_phase: F64,
  last_phase: F64,
}

// `sag` is how far the curve hangs below the straight line between its ends, halfway across.
pub fn Curve.new(from: Point, to: Point, sag: F64) -> Curve {
  require sag > 0.0

  span = max(from.on_ground().distance_to(to.on_ground()), least_span)
  rise = to.z - from.z
  bend = bend_for(span, rise, sag)
  middle_phase = (rise / level_length(span, bend)).asinh()

  Curve {
    from,
    to,
    length: level_length(span, bend).hypot(rise),
    radius: span / (2.0 * bend),
    first_phase: middle_phase - bend,
    last_phase: middle_phase + bend,
  }
}

// How long the curve would be with level ends. Its bend is half of the phase that it covers.
fn level_length(span: F64, bend: F64) -> F64 { span * bend.sinh() / bend }

// No formula gives the bend from the sag, but the sag grows with the bend, so halving finds it.
fn bend_for(span: F64, rise: F64, sag: F64) -> F64 {
  var low = 0.0, high = 32.0
  for _ in 0..52 {
    bend = (low + high) / 2.0
    its_sag = level_length(span, bend).hypot(rise) * (bend / 2.0).tanh() / 2.0
    if its_sag < sag { low = bend } else { high = bend }
  }

  high
}

// The point that is this share of the way across, as seen from above.
pub fn Curve.point_across(self, share: F64) -> Point {
  phase = @first_phase + (@last_phase - @first_phase) * share
  height = @from.z + @radius * (phase.cosh() - @first_phase.cosh())
  @from.toward(@to, share).at_height(height)
}

// The point that is this far from the first end, measured along the strand itself.
pub fn Curve.point_along(self, distance: F64) -> Point {
  @point_across(@share_at((@first_phase.sinh() + distance / @radius).asinh()))
}

fn Curve.share_at(self, phase: F64) -> F64 { (phase - @first_phase) / (@last_phase - @first_phase) }

// Where the curve is lowest between two shares of the way across. It falls until it's level and
// rises after that, so this is the place that's nearest to the level one.
pub fn Curve.lowest_share(self, start: F64, end: F64) -> F64 { @share_at(0.0).clamp(start, end) }

pub fn Curve.lowest(self) -> Point { @point_across(@lowest_share(0.0, 1.0)) }

// The ends of this many pieces of equal length, for drawing.
pub fn Curve.points(self, pieces: Int) -> List<Point> {
  List.filled_by(pieces + 1, index => @point_along(@length * F64(index) / F64(pieces)))
}
