// What a drag on the picture does to the plan. A drag is always applied to the plan as it was when
// the drag began, so nothing drifts, and bringing the pointer back puts the thing back.
import ../rules/plan { Id, Plan, least_sag, most_sag }
import ../rules/route { Route }
import ../rules/space { Point }
import ../rules/yard { Anchor, Height, Spot, Yard, lowest_anchor, wall_height }
import ./camera { Camera, Dot, Surface, level }

// Dragging moves things by this many centimeters at a time.
const notch = 5

// What the pointer can take hold of. A bend is the middle of the leg that follows a stop.
pub type Grip =
  | anchor(Id)
  | height(anchor: Id)
  | strand(Id)
  | route(Id)
  | stop(route: Id, index: Size)
  | bend(route: Id, index: Size)

pub data Drag { camera: Camera, from: Dot, to: Dot }

pub fn Drag.can_move(self, grip: Grip) -> Bool {
  match grip {
    :route(_) => false
    :height(_) | :strand(_) => @camera.shows_heights()
    else => true
  }
}

// Does nothing if what's held has gone from the plan.
pub fn Drag.apply(self, edit plan: Plan, grip: Grip) {
  match grip {
    :anchor(id) => {
      anchor = plan.anchors.get(id) else return
      plan.set_anchor(id, shifted(plan.yard, anchor, @shift_on(@surface_for(plan.yard, anchor))))
    }
    :height(id) => {
      anchor = plan.anchors.get(id) else return
      plan.set_anchor(id, shifted(plan.yard, anchor, Point { x: 0.0, y: 0.0, z: @rise() }))
    }
    :strand(id) => {
      strand = plan.strands.get(id) else return
      plan.set_sag(id, (strand.sag - notched(@rise())).clamp(least_sag, most_sag))
    }
    :stop(id, index) => @reroute(edit plan, id, index, is_new_stop: false)
    :bend(id, index) => @reroute(edit plan, id, index, is_new_stop: true)
    :route(_) => {}
  }
}

fn Drag.reroute(self, edit plan: Plan, id: Id, index: Size, is_new_stop: Bool) {
  route = plan.route(id) else return
  shift = @shift_on(level(0.0))
  var stops = route.stops
  if is_new_stop {
    leg = route.legs().get(index) else return
    stops.insert(index + 1, spot_near(plan.yard, leg.from.toward(leg.to, 0.5).plus(shift)))
  } else {
    stops[index] = shifted_spot(plan.yard, route.stops.get(index) else return, shift)
  }

  plan.set_route(id, Route { ..route, stops })
}

// A hook slides over its wall if that faces the camera. Anything else moves at its own height.
fn Drag.surface_for(self, yard: Yard, anchor: Anchor) -> Surface {
  if anchor.kind == :pole { return level(0.0) }
  @camera.facing_walls(yard).first_where(wall => wall.has(anchor.tip()))?.surface else level(0.0)
}

fn Drag.shift_on(self, surface: Surface) -> Point {
  @camera.point_on(surface, @to).minus(@camera.point_on(surface, @from))
}

fn Drag.rise(self) -> F64 { (@from.y - @to.y) / @camera.rise_scale() }

fn notched(distance: F64) -> Int {
  (distance / F64(notch)).round().to_int_clamped(-10_000, 10_000) * notch
}

fn shifted(yard: Yard, anchor: Anchor, shift: Point) -> Anchor {
  height = (anchor.height + notched(shift.z)).clamp(lowest_anchor, wall_height)
  Anchor { ..anchor, spot: shifted_spot(yard, anchor.spot, shift), height }
}

fn shifted_spot(yard: Yard, spot: Spot, shift: Point) -> Spot {
  yard.nearest_spot(spot.x + notched(shift.x), spot.y + notched(shift.y))
}

pub fn spot_near(yard: Yard, point: Point) -> Spot {
  yard.nearest_spot(notched(point.x), notched(point.y))
}

pub fn height_near(z: F64) -> Height { notched(z).clamp(lowest_anchor, wall_height) }
