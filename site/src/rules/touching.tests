fn at(x: F64, y: F64, z: F64 = 500.0) -> Point { Point { x, y, z } }

fn west_to_east(sag: F64) -> Curve { Curve(at(0.0, 500.0), at(1000.0, 500.0), sag) }

fn north_to_south(sag: F64) -> Curve { Curve(at(500.0, 0.0), at(500.0, 1000.0), sag) }

test "strands that cross touch only if they're at about the same height there" {
  point = touch_point(west_to_east(100.0), north_to_south(109.0), 10.0) else panic("no touch")
  expect point.distance_to(at(500.0, 500.0, 395.5)) < 6.0
  expect touch_point(west_to_east(100.0), north_to_south(112.0), 10.0) is none
}

test "strands that run side by side can touch without crossing" {
  expect touch_point(west_to_east(80.0), Curve(at(0.0, 509.0), at(1000.0, 509.0), 80.0), 10.0)
    is not none
  expect touch_point(west_to_east(80.0), Curve(at(0.0, 512.0), at(1000.0, 512.0), 80.0), 10.0)
    is none
}

test "meeting at a shared anchor isn't touching" {
  fanned = Curve(at(0.0, 500.0), at(1000.0, 700.0), 100.0)
  expect touch_point(west_to_east(100.0), fanned, 10.0) is none
  expect touch_point(west_to_east(100.0), west_to_east(150.0), 10.0) is none
}

test "strands that lie together beyond their shared anchors are touching, however short" {
  expect touch_point(west_to_east(100.0), west_to_east(105.0), 10.0) is not none
  short = Curve(at(0.0, 0.0), at(80.0, 0.0), 20.0)
  expect touch_point(short, short, 10.0) is not none
}

test "just the first meter is let off, at whichever end the anchor is shared" {
  // Two taut strands fan out from one anchor. A meter along, they're a tenth of `spread` apart.
  for (spread, is_touching) in [(98.0, true), (112.0, false)] {
    (shared, near, far) = (at(0.0, 0.0), at(1000.0, 0.0), at(1000.0, spread))
    for one in [Curve(shared, near, 5.0), Curve(near, shared, 5.0)] {
      for other in [Curve(shared, far, 5.0), Curve(far, shared, 5.0)] {
        expect (touch_point(one, other, 10.0) is not none) == is_touching
      }
    }
  }
}

test "of a short strand, just the first quarter is let off" {
  // These are 2 m long, so half a meter along, they're a quarter of `spread` apart.
  for (spread, is_touching) in [(39.0, true), (47.0, false)] {
    one = Curve(at(0.0, 0.0), at(200.0, 0.0), 5.0)
    other = Curve(at(0.0, 0.0), at(200.0, spread), 5.0)
    expect (touch_point(one, other, 10.0) is not none) == is_touching
  }
}

test "nothing is let off at an anchor that isn't shared" {
  // The second strand starts 9 cm from the first one's end, and goes straight away from it.
  for x in [0.0, 1000.0] {
    leaving = Curve(at(x, 509.0), at(x, 1400.0), 5.0)
    expect touch_point(west_to_east(100.0), leaving, 10.0) is not none
    expect touch_point(leaving, west_to_east(100.0), 10.0) is not none
  }
}

// The space is small, so that many of the pairs come close.
type Near = Int where 0 <= it <= 120
type Drop = Int where 5 <= it <= 60
data Swag { ends: [(Near, Near, Near); 2], sag: Drop }

fn Swag.curve(self) -> Curve {
  ends = @ends.map(((x, y, z)) => at(F64(x), F64(y), F64(z)))
  Curve(ends[0], ends[1], F64(@sag))
}

test "touching agrees with measuring between every two points" (first: Swag, second: Swag) {
  (one, other) = (first.curve(), second.curve())
  if has_end(one, other.from) or has_end(one, other.to) { return }
  others = other.points(120)
  var gap = F64.infinity()
  for here in one.points(120) {
    for there in others { gap = min(gap, here.distance_to(there)) }
  }

  if touch_point(one, other, 10.0) is none {
    expect gap > 10.0
  } else {
    expect gap <= 10.0 + tolerance + (one.length + other.length) / 240.0
  }
}

type Far = Int where 200 <= it <= 1200
data Spoke { end: (Far, Near, Near), sag: Drop, is_reversed: Bool }

// It hangs from an anchor at the origin, which every spoke shares.
fn Spoke.outward(self) -> Curve {
  Curve(at(0.0, 0.0, 0.0), at(F64(@end.0), F64(@end.1), F64(@end.2)), F64(@sag))
}

fn Spoke.curve(self) -> Curve {
  outward = @outward()
  if @is_reversed { Curve(outward.to, outward.from, F64(@sag)) } else { outward }
}

// Points that are 4 cm apart or less, from where the tie ends.
fn Spoke.points_past_the_tie(self) -> List<Point> {
  curve = @outward()
  tie = if curve.length >= 400.0 { 100.0 } else { curve.length / 4.0 }
  List.filled_by(301, step => curve.point_along(tie + (curve.length - tie) * F64(step) / 300.0))
}

test "past a shared anchor, touching agrees with measuring too" (first: Spoke, second: Spoke) {
  if first.end == second.end { return }
  others = second.points_past_the_tie()
  var gap = F64.infinity()
  for here in first.points_past_the_tie() {
    for there in others { gap = min(gap, here.distance_to(there)) }
  }

  if touch_point(first.curve(), second.curve(), 10.0) is none {
    expect gap > 10.0
  } else {
    expect gap <= 11.0 + 4.0
  }
}

// A test has 30 s, and a search along each of these pairs takes several times that.
test "strands that run side by side are told apart at once, in any direction" {
  for degrees in 0..360 by 15 {
    angle = F64(degrees).to_radians()
    (run, aside) = (at(angle.cos(), angle.sin(), 0.0), at(-angle.sin(), angle.cos(), 0.0))
    rows = List.filled_by(2, row => {
      start = at(0.0, 0.0).plus(aside.times(F64(row) * 12.0))
      Curve(start, start.plus(run.times(4000.0)), 100.0)
    })

    for _ in 0..500 { expect touch_point(rows[0], rows[1], 10.0) is none }
  }
}

test "a pair that's passed over has no touch that the search would find" (
  first: Swag,
  second: Swag,
) {
  (one, other) = (first.curve(), second.curve())
  expect touch_point(one, other, 10.0) == search_free_parts(one, other, 10.0)
}
