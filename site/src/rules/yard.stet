// The courtyard, and the poles and hooks in it. Lengths are in centimeters.
import ./space { Point }

pub const shortest_side = 800
pub const longest_side = 4000
pub const lowest_anchor = 50
pub const wall_height = 800

pub type Side = Int where shortest_side <= it <= longest_side
pub type Offset = Int where 0 <= it <= longest_side
pub type Height = Int where lowest_anchor <= it <= wall_height

pub data Yard { width: Side, depth: Side }

pub table Compass | label: Str | runs_east: Bool | inward: Point {
  north           | "North"    | true            | Point { x: 0.0, y: 1.0 }
  east            | "East"     | false           | Point { x: -1.0, y: 0.0 }
  south           | "South"    | true            | Point { x: 0.0, y: -1.0 }
  west            | "West"     | false           | Point { x: 1.0, y: 0.0 }
}

// A place on the ground, measured from the west wall and from the north wall.
pub data Spot { x: Offset, y: Offset }

pub table AnchorKind | label: Str | letter: Str {
  pole               | "Pole"     | "P"
  hook               | "Hook"     | "H"
}

pub data Anchor { kind: AnchorKind, spot: Spot, height: Height }

pub fn Spot.point(self) -> Point { Point { x: F64(@x), y: F64(@y) } }

// Where strands are tied on.
pub fn Anchor.tip(self) -> Point { @spot.point().at_height(F64(@height)) }

pub fn Yard.middle(self) -> Point { Point { x: F64(@width) / 2.0, y: F64(@depth) / 2.0 } }

pub fn Yard.contains(self, spot: Spot) -> Bool { spot.x <= @width and spot.y <= @depth }

// A pole can stand anywhere in the courtyard, but a hook needs a wall.
pub fn Yard.supports(self, anchor: Anchor) -> Bool {
  Spot { x, y } = anchor.spot
  is_on_wall = x == 0 or y == 0 or x == @width or y == @depth
  @contains(anchor.spot) and (anchor.kind == :pole or is_on_wall)
}

pub fn Yard.nearest_spot(self, x: Int, y: Int) -> Spot {
  claim @contains(result)

  Spot { x: x.clamp(0, @width), y: y.clamp(0, @depth) }
}

// Moves an anchor to the nearest place that supports it.
pub fn Yard.settle(self, anchor: Anchor) -> Anchor {
  claim @supports(result) and result.kind == anchor.kind and result.height == anchor.height
  claim if @supports(anchor) { result == anchor }

  inside = @nearest_spot(anchor.spot.x, anchor.spot.y)
  Anchor { ..anchor, spot: if anchor.kind == :hook { @on_nearest_wall(inside) } else { inside } }
}

fn Yard.on_nearest_wall(self, spot: Spot) -> Spot {
  wall = @wall_at(spot)
  @spot_on(wall, if wall.runs_east { spot.x } else { spot.y })
}

// The wall that's nearest to a spot.
pub fn Yard.wall_at(self, spot: Spot) -> Compass {
  if min(spot.x, @width - spot.x) < min(spot.y, @depth - spot.y) {
    if spot.x * 2 < @width { :west } else { :east }
  } else {
    if spot.y * 2 < @depth { :north } else { :south }
  }
}

pub fn Yard.wall_length(self, wall: Compass) -> Side {
  if wall.runs_east { @width } else { @depth }
}

// `along` is measured from the wall's west or north end.
pub fn Yard.spot_on(self, wall: Compass, along: Int) -> Spot {
  match wall {
    :north => @nearest_spot(along, 0)
    :east => @nearest_spot(@width, along)
    :south => @nearest_spot(along, @depth)
    :west => @nearest_spot(0, along)
  }
}

// Where a hook goes when it's moved to this wall from `along` another.
pub fn Yard.spot_moved_to(self, wall: Compass, along: Int) -> Spot {
  // It's on the wall that was asked for, and as far along as it was if there's room.
  claim @wall_at(result) == wall
  claim if 0 < along < @wall_length(wall) { result == @spot_on(wall, along) }

  // A corner belongs to two walls, so the hook stops just short of it.
  @spot_on(wall, along.clamp(1, @wall_length(wall) - 1))
}

// The place in a courtyard of another size that matches this one, with everything stretched to fit.
pub fn Yard.matching_spot(self, spot: Spot, other: Yard) -> Spot {
  claim other.contains(result)

  other.nearest_spot(spot.x * other.width / @width, spot.y * other.depth / @depth)
}

test "a hook goes to the nearest wall, and a pole stays where it's put" {
  yard = Yard { width: 2000, depth: 1000 }
  pole = Anchor { kind: :pole, spot: Spot { x: 1900, y: 300 }, height: 400 }
  expect yard.settle(pole) == pole
  expect yard.settle(Anchor { ..pole, kind: :hook }).spot == Spot { x: 2000, y: 300 }
  expect yard.settle(Anchor { ..pole, kind: :hook, spot: Spot { x: 900, y: 700 } }).spot
    == Spot { x: 900, y: 1000 }
}
