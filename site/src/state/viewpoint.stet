// Where the courtyard is being looked at from.
import extra/gestures { Motion, Placement }
import ../scene/camera { Angle, Camera, from_above, from_the_roof, height, width }
import ./studio

pub const most_zoom = 6.0

pub var is_from_above = false
var roof_angle = from_the_roof
var placement = Placement {}

live yard = studio.plan.yard
pub live camera = Camera(@yard, if @is_from_above { from_above } else { @roof_angle }, @placement)
pub live zoom = @placement.scale

pub fn look_from_above(is_wanted: Bool) {
  @is_from_above = is_wanted
  @roof_angle = from_the_roof
  @placement = Placement {}
}

pub fn orbit(turn: F64, tilt: F64) {
  @roof_angle = Angle {
    turn: @roof_angle.turn + turn,
    tilt: (@roof_angle.tilt + tilt).clamp(12.0, 70.0),
  }
}

// The zoomed picture always covers the frame, so the courtyard can't be lost.
pub fn pan_and_zoom(motion: Motion) {
  @placement.follow(motion, min_scale: 1.0, max_scale: most_zoom)
  @placement.x = @placement.x.clamp(width * (1.0 - @placement.scale), 0.0)
  @placement.y = @placement.y.clamp(height * (1.0 - @placement.scale), 0.0)
}

pub fn zoom_by(scale: F64) {
  pan_and_zoom(Motion { x: width / 2.0, y: height / 2.0, scale })
}
