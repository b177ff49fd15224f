fn at(x: F64, y: F64, z: F64 = 500.0) -> Point { Point { x, y, z } }

fn west_to_east(sag: F64) -> Curve { Curve(at(0.0, 500.0), at(1000.0, 500.0), sag) }

fn north_to_south(sag: F64) -> Curve { Curve(at(500.0, 0.0), at(500.0, 1000.0), sag) }

test "strands that cross touch only if they're at about the same height there" {
  point = touch_point(west_to_east(100.0), north_to_south(109.0), 10.0) else panic("no touch")
  expect point.distance_to(at(500.0, 500.0, 395.5)) < 6.0
  expect touch_point(west_to_east(100.0), north_to_south(112.0), 10.0) is none
}

test "strands that run side by side can touch without crossing" {
  expect touch_point(west_to_east(80.0), Curve(at(0.0, 509.0), at(1000.0, 509.0), 80.0), 10.0)
    is not none
  expect touch_point(west_to_east(80.0), Curve(at(0.0, 512.0), at(1000.0, 512.0), 80.0), 10.0)
    is none
}

test "meeting at a shared anchor isn't touching" {
  fanned = Curve(at(0.0, 500.0), at(1000.0, 700.0), 100.0)
  expect touch_point(west_to_east(100.0), fanned, 10.0) is none
  expect touch_point(west_to_east(100.0), west_to_east(150.0), 10.0) is none
}

test "strands that lie together beyond their shared anchors are touching, however short" {
  expect touch_point(west_to_east(100.0), west_to_east(105.0), 10.0) is not none
  short = Curve(at(0.0, 0.0), at(80.0, 0.0), 20.0)
  expect touch_point(short, short, 10.0) is not none
}

// The space is small, so that many of the pairs come close.
type Near = Int where 0 <= it <= 120
type Drop = Int where 5 <= it <= 60
data Swag { ends: [(Near, Near, Near); 2], sag: Drop }

fn Swag.curve(self) -> Curve {
  ends = @ends.map(((x, y, z)) => at(F64(x), F64(y), F64(z)))
  Curve(ends[0], ends[1], F64(@sag))
}

test "touching agrees with measuring between every two points" (first: Swag, second: Swag) {
  (one, other) = (first.curve(), second.curve())
  if has_end(one, other.from) or has_end(one, other.to) { return }
  others = other.points(120)
  var gap = F64.infinity()
  for here in one.points(120) {
    for there in others { gap = min(gap, here.distance_to(there)) }
  }

  if touch_point(one, other, 10.0) is none {
    expect gap > 10.0
  } else {
    expect gap <= 10.0 + tolerance + (one.length + other.length) / 240.0
  }
}
