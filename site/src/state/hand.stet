// What the pointer is doing on the picture: tapping, dragging something, or moving the view.
import extra/gestures { Motion }
import ../rules/plan { Id }
import ../scene/camera { Dot, height, width }
import ../scene/dragging { Drag, Grip }
import ../scene/placing { anchor_near }
import ./studio { Item }
import ./tools
import ./viewpoint

const degrees_a_unit = 0.25

data Press { grip: Grip?, from: Dot }

var pointers = gestures.Pointers.new()
var offered: Grip? = none
var press: Press? = none

pub var pointer: Dot? = none

pub live is_pressing = @press is not none

// A piece of the picture calls this as it's pressed, before the press bubbles up to `begin`.
pub fn offer(grip: Grip) { @offered = grip }

pub fn begin(event: PointerEvent) {
  grip = @offered.take()
  if event.button != 0 { return }
  @pointers.press(event)

  // A second finger turns the gesture into a pinch.
  abandon()
  if @pointers.count() == 1 {
    @press = Press { grip, from: dot_at(event, event.x, event.y) }
  }
}

pub fn move(event: PointerEvent) {
  dot = dot_at(event, event.x, event.y)
  @pointer = dot
  motion = in_picture(event, @pointers.move(event) else return)
  if motion.pointer_count > 1 { return viewpoint.pan_and_zoom(motion) }
  held = @press else return
  drag = Drag { camera: viewpoint.camera, from: held.from, to: dot }
  if strung_from(held) is some(id) {
    studio.select(:anchor(id))
  } else if held.grip is some(grip) and drag.can_move(grip) {
    studio.select(item_of(grip))
    studio.try_out(plan => drag.apply(edit plan, grip))
  } else if viewpoint.is_from_above or viewpoint.zoom > 1.0 {
    viewpoint.pan_and_zoom(motion)
  } else {
    viewpoint.orbit(-motion.dx * degrees_a_unit, motion.dy * degrees_a_unit)
  }
}

pub fn end(event: PointerEvent) {
  is_tap = @pointers.lift(event)
  held = @press.take() else return
  dot = dot_at(event, event.x, event.y)
  if is_tap {
    tools.click(held.grip.map(item_of), dot)
  } else if strung_from(held) is not none {
    if anchor_near(viewpoint.camera, studio.plan, dot) is some(id) { tools.choose_anchor(id) }
    studio.select(none)
  } else {
    studio.keep_draft()
  }
}

// With the String tool, a drag from an anchor pulls out a strand, and doesn't move the anchor.
fn strung_from(held: Press) -> Id? {
  if tools.tool == :string and held.grip is some(:anchor(id)) { id } else { none }
}

pub fn leave() { @pointer = none }

pub fn cancel(event: PointerEvent) {
  @pointers.cancel(event)
  abandon()
}

// Puts back whatever is being dragged, and ignores the rest of the gesture.
pub fn abandon() {
  @press = none
  studio.drop_draft()
}

// Once the picture is gone, it won't hear of a finger that was still down.
pub fn let_go() {
  @pointers = gestures.Pointers.new()
  @pointer = none
  abandon()
}

pub fn wheel(event: PointerEvent) {
  event.prevent_default()
  if not @is_pressing {
    viewpoint.pan_and_zoom(in_picture(event, gestures.wheel(event, always_zooms: true)))
  }
}

fn item_of(grip: Grip) -> Item {
  match grip {
    :anchor(id) | :height(id) => :anchor(id)
    :strand(id) => :strand(id)
    :route(id) | :stop(id, _) | :bend(id, _) => :route(id)
  }
}

// The picture is centered in its element, and as large as fits there.
fn units_a_pixel(event: PointerEvent) -> F64 {
  max(width / max(event.width, 1.0), height / max(event.height, 1.0))
}

fn dot_at(event: PointerEvent, x: F64, y: F64) -> Dot {
  Dot {
    x: width / 2.0 + (x - event.width / 2.0) * units_a_pixel(event),
    y: height / 2.0 + (y - event.height / 2.0) * units_a_pixel(event),
  }
}

fn in_picture(event: PointerEvent, motion: Motion) -> Motion {
  (dot, units) = (dot_at(event, motion.x, motion.y), units_a_pixel(event))
  Motion { ..motion, x: dot.x, y: dot.y, dx: motion.dx * units, dy: motion.dy * units }
}
