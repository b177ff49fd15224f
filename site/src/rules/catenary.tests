import ./space { Point }

type Across = Int where 0 <= it <= 4000
type Up = Int where 50 <= it <= 800
type Drop = Int where 5 <= it <= 600
data End { x: Across, y: Across, z: Up }

fn End.point(self) -> Point { Point { x: F64(@x), y: F64(@y), z: F64(@z) } }

fn at(x: F64, z: F64) -> Point { Point { x, y: 0.0, z } }

test "a level strand is the textbook's catenary, and not a parabola" {
  // This is z = 500 cosh(x / 500), from x = -500 to 500. A parabola would be 1171.4 long.
  curve = Curve(at(0.0, 600.0), at(1000.0, 600.0), 271.5403)
  expect curve.length.is_near(1175.2012, 0.001)
  expect curve.point_across(0.25).z.is_near(392.2727, 0.001)
  expect curve.lowest().distance_to(at(500.0, 328.4597)) < 0.001
}

test "with uneven ends, the lowest point is nearer to the lower one" {
  // This is z = 400 cosh(x / 400), from x = -200 to 600.
  curve = Curve(at(0.0, 451.0504), at(800.0, 940.9638), 244.9567)
  expect curve.length.is_near(1060.1499, 0.001)
  expect curve.lowest().distance_to(at(200.0, 400.0)) < 0.001
}

test "a taut, steep strand is lowest at its lower end" {
  expect Curve(at(0.0, 200.0), at(400.0, 700.0), 5.0).lowest() == at(0.0, 200.0)
}

test "between ends that are above one another, a strand hangs straight or in a loop" {
  expect Curve(at(0.0, 300.0), at(0.0, 700.0), 5.0).length.is_near(400.0, 0.01)
  looped = Curve(at(0.0, 300.0), at(0.0, 700.0), 300.0)
  expect looped.length.is_near(600.0, 0.2)
  expect looped.lowest().z.is_near(200.0, 0.2)
}

test "a curve meets both its ends, and sags as asked" (from: End, to: End, sag: Drop) {
  curve = Curve(from.point(), to.point(), F64(sag))
  expect curve.point_along(0.0).distance_to(from.point()) < 0.001
  expect curve.point_along(curve.length).distance_to(to.point()) < 0.001
  expect curve.point_across(0.5).z.is_near(F64(from.z + to.z) / 2.0 - F64(sag), 0.001)
}

test "the length is what a tape along the curve measures" (from: End, to: End, sag: Drop) {
  curve = Curve(from.point(), to.point(), F64(sag))
  var taped = 0.0
  for step in 0..500 {
    here = curve.point_across(F64(step) / 500.0)
    taped += here.distance_to(curve.point_across(F64(step + 1) / 500.0))
  }

  expect taped.is_near(curve.length, 0.11)
}

test "no point is lower than the lowest" (from: End, to: End, sag: Drop) {
  curve = Curve(from.point(), to.point(), F64(sag))
  expect curve.points(100).all(point => point.z >= curve.lowest().z - 0.001)
}
