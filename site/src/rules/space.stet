// Points in the courtyard, in centimeters. The origin is on the ground in the north-west corner,
// and x runs east, y south and z up.

pub data Point { x: F64, y: F64, z: F64 = 0.0 }

pub fn Point.plus(self, other: Point) -> Point {
  Point { x: @x + other.x, y: @y + other.y, z: @z + other.z }
}

pub fn Point.minus(self, other: Point) -> Point {
  Point { x: @x - other.x, y: @y - other.y, z: @z - other.z }
}

pub fn Point.times(self, factor: F64) -> Point {
  Point { x: @x * factor, y: @y * factor, z: @z * factor }
}

pub fn Point.dot(self, other: Point) -> F64 { @x * other.x + @y * other.y + @z * other.z }

pub fn Point.distance_to(self, other: Point) -> F64 {
  gap = @minus(other)
  gap.dot(gap).sqrt()
}

// A share of 0 gives this point, and a share of 1 gives the other.
pub fn Point.toward(self, other: Point, share: F64) -> Point {
  @plus(other.minus(self).times(share))
}

pub fn Point.at_height(self, z: F64) -> Point { Point { ..self, z } }

pub fn Point.on_ground(self) -> Point { @at_height(0.0) }

// The point of the straight line between `from` and `to` that is nearest to this one.
pub fn Point.nearest_between(self, from: Point, to: Point) -> Point {
  line = to.minus(from)
  if line.dot(line) == 0.0 { return from }
  from.toward(to, (@minus(from).dot(line) / line.dot(line)).clamp(0.0, 1.0))
}

test "the nearest point of a line is beside the point, or else at an end" {
  (from, to) = (Point { x: 0.0, y: 0.0 }, Point { x: 100.0, y: 0.0 })
  expect Point { x: 25.0, y: 40.0 }.nearest_between(from, to) == Point { x: 25.0, y: 0.0 }
  expect Point { x: 130.0, y: 40.0 }.nearest_between(from, to) == to
  expect Point { x: 130.0, y: 40.0 }.nearest_between(from, from) == from
}
