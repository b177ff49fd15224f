// How the courtyard is seen. There's no perspective, so a flat surface is drawn by one SVG matrix,
// and a drag on the picture is a straight move in the courtyard.
import extra/gestures { Placement }
import ../rules/space { Point }
import ../rules/yard { Compass, Yard, longest_side, wall_height }

// The size of the picture, in the units of its viewBox.
pub const width = 1000.0
pub const height = 720.0

// A place in the picture.
pub data Dot { x: F64, y: F64 }

pub fn Dot.distance_to(self, other: Dot) -> F64 { (@x - other.x).hypot(@y - other.y) }

pub fn Dot.translation(self) -> Text { "translate({@x.to_fixed(1)} {@y.to_fixed(1)})" }

// In degrees. With no turn the camera is south of the courtyard, and a tilt of 90 looks straight
// down.
pub data Angle { turn: F64, tilt: F64 }

pub const from_the_roof = Angle { turn: 20.0, tilt: 30.0 }
pub const from_above = Angle { turn: 0.0, tilt: 90.0 }

// `right`, `down` and `nearer` are the picture's directions, as seen from the courtyard.
pub type Camera { right: Point, down: Point, nearer: Point, origin: Dot, pub readonly scale: F64 }

// Fits the courtyard in the picture, and then pans and zooms by `placement`.
pub fn Camera.new(yard: Yard, angle: Angle, placement: Placement) -> Camera {
  (turn, tilt) = (angle.turn.to_radians(), angle.tilt.to_radians())
  right = Point { x: turn.cos(), y: -turn.sin() }
  front = Point { x: turn.sin(), y: turn.cos() }
  down = front.times(tilt.sin()).at_height(-tilt.cos())
  nearer = front.times(tilt.cos()).at_height(tilt.sin())

  // This box has room for the plinth and for the domes on the roof.
  middle = yard.middle().at_height(F64(wall_height) / 2.0 + 60.0)
  half = middle.plus(Point { x: 70.0, y: 70.0, z: 0.0 })
  fit = min(width * 0.48 / extent(half, right), height * 0.47 / extent(half, down))
  origin = Dot {
    x: placement.x + placement.scale * (width / 2.0 - fit * middle.dot(right)),
    y: placement.y + placement.scale * (height / 2.0 - fit * middle.dot(down)),
  }

  Camera { right, down, nearer, origin, scale: fit * placement.scale }
}

// How far a box reaches from its middle in some direction.
fn extent(half: Point, direction: Point) -> F64 {
  half.dot(Point { x: direction.x.abs(), y: direction.y.abs(), z: direction.z.abs() })
}

pub fn Camera.dot(self, point: Point) -> Dot {
  Dot { x: @origin.x + @scale * point.dot(@right), y: @origin.y + @scale * point.dot(@down) }
}

pub fn Camera.nearness(self, point: Point) -> F64 { point.dot(@nearer) }

// Heights can't be seen or dragged from straight above.
pub fn Camera.shows_heights(self) -> Bool { @down.z < -0.01 }

// How far up the picture something goes for each centimeter that it rises.
pub fn Camera.rise_scale(self) -> F64 { -@down.z * @scale }

// An SVG path through these points.
pub fn Camera.path(self, points: [Point]) -> Text { path_through(points.map(it => @dot(it))) }

pub fn path_through(dots: [Dot]) -> Text {
  "M" + dots.map(dot => "{dot.x.to_fixed(1)} {dot.y.to_fixed(1)}").join("L")
}

// A flat surface, such as the ground or a wall, with a corner and two directions of its own.
pub data Surface { corner: Point, across: Point, along: Point }

pub fn level(z: F64) -> Surface {
  Surface {
    corner: Point { x: 0.0, y: 0.0, z },
    across: Point { x: 1.0, y: 0.0 },
    along: Point { x: 0.0, y: 1.0 },
  }
}

// The SVG transform for drawing on a surface in centimeters.
pub fn Camera.onto(self, surface: Surface) -> Text {
  (across, along, corner) = (@step(surface.across), @step(surface.along), @dot(surface.corner))
  numbers = [across.x, across.y, along.x, along.y, corner.x, corner.y]
  "matrix({numbers.map(number => number.to_fixed(5)).join(" ")})"
}

fn Camera.step(self, direction: Point) -> Dot {
  Dot { x: @scale * direction.dot(@right), y: @scale * direction.dot(@down) }
}

// The point of a surface that's drawn at `dot`. The surface mustn't be seen edge on.
pub fn Camera.point_on(self, surface: Surface, dot: Dot) -> Point {
  (across, along, corner) = (@step(surface.across), @step(surface.along), @dot(surface.corner))
  (x, y) = (dot.x - corner.x, dot.y - corner.y)
  area = across.x * along.y - across.y * along.x
  surface.corner
    .plus(surface.across.times((x * along.y - y * along.x) / area))
    .plus(surface.along.times((across.x * y - across.y * x) / area))
}

// The inside of a wall, which runs from left to right and from the ground up.
pub data Wall { key side: Compass, surface: Surface, length: F64 }

// The nearer walls are cut away, so that they don't hide the courtyard.
pub fn Camera.far_walls(self, yard: Yard) -> List<Wall> {
  Compass.all.filter(side => side.inward.dot(@nearer) > 0.02).map(side => {
    length = F64(yard.wall_length(side))
    middle = yard.spot_on(side, 0).point().toward(yard.spot_on(side, longest_side).point(), 0.5)
    across = Point { x: side.inward.y, y: -side.inward.x }
    corner = middle.minus(across.times(length / 2.0))

    Wall {
      side,
      surface: Surface { corner, across, along: Point { x: 0.0, y: 0.0, z: 1.0 } },
      length,
    }
  })
}

// The far walls that aren't too nearly edge on to point at.
pub fn Camera.facing_walls(self, yard: Yard) -> List<Wall> {
  @far_walls(yard).filter(wall => wall.side.inward.dot(@nearer) > 0.2)
}

pub fn Wall.has(self, point: Point) -> Bool {
  offset = point.minus(@surface.corner)
  offset.dot(@side.inward).abs() < 0.5
    and 0.0 <= offset.dot(@surface.across) <= @length
    and 0.0 <= offset.z <= F64(wall_height)
}
