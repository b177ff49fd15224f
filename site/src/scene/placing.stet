// Where a click on the picture would put something.
import ../rules/plan { Id, Plan }
import ../rules/yard { Anchor, AnchorKind, Height, Spot, Yard }
import ./camera { Camera, Dot, level }
import ./dragging { height_near, spot_near }

// A click that's this many centimeters outside the walls is taken to mean the wall.
const slack = 150.0

// A strand that's let go this near to an anchor, in the picture's units, is tied to it.
const tying_reach = 28.0

pub fn spot_at(camera: Camera, yard: Yard, dot: Dot) -> Spot? {
  point = camera.point_on(level(0.0), dot)
  spot = spot_near(yard, point)
  if spot.point().distance_to(point) <= slack { spot } else { none }
}

// A hook that's put right on a wall gets the height of the click, and otherwise `height` is used.
pub fn anchor_at(
  camera: Camera,
  yard: Yard,
  dot: Dot,
  kind: AnchorKind,
  height: Height,
) -> Anchor? {
  if kind == :hook {
    for wall in camera.facing_walls(yard) {
      point = camera.point_on(wall.surface, dot)
      if wall.has(point) {
        return yard.settle(Anchor {
          kind,
          spot: spot_near(yard, point),
          height: height_near(point.z),
        })
      }
    }
  }

  yard.settle(Anchor { kind, spot: try spot_at(camera, yard, dot), height })
}

pub fn anchor_near(camera: Camera, plan: Plan, dot: Dot) -> Id? {
  distances = plan.anchors.map((id, anchor) => (camera.dot(anchor.tip()).distance_to(dot), id))
  (distance, id) = try distances.min_by(it => it.0)
  if distance <= tying_reach { id } else { none }
}
