// A small plan for page tests, whose figures are easy to work out by hand.
import json
import test_tabs { BrowserTab, css, open_tab }
import extra/gestures { Placement }
import ./rules/fixtures { add_pole, day_1, empty_plan, fairy_lights, hang, horse_route }
import ./rules/plan { Plan }
import ./rules/space { Point }
import ./scene/camera { Angle, Camera, from_the_roof }

// P1 and P2 are 10 m apart and 5 m high, and on the first day the horse passes halfway between
// them. That day's marigolds sag 1.5 m and are 10.58 m long, and its lights sag 0.5 m and are 10.07
// m long. P3 holds nothing.
pub fn gateway() -> Plan {
  var plan = empty_plan()
  for x in [500, 1500] { _ = add_pole(edit plan, x, 700, 500) }
  _ = add_pole(edit plan, 500, 1100, 500)
  hang(edit plan, 1, 2, 150)
  hang(edit plan, 1, 2, 50, material: fairy_lights)
  _ = plan.add_route(day_1, horse_route(1000))
  plan
}

pub const headroom_warning = "Headroom wasn't checked. This day has no route."

pub fn open_with(plan: Plan) -> BrowserTab {
  tab = open_tab("/")
  tab.store(:local, "wedding", json.encode(plan))
  tab.reload()
  tab
}

pub fn saved(tab: BrowserTab) -> Plan {
  json.try_decode<Plan>(tab.stored(:local, "wedding") else "") else panic("no plan is saved")
}

// Moves the pointer to where a point of the courtyard is drawn, before any turning or zooming.
pub fn point_to(tab: BrowserTab, point: Point, angle: Angle = from_the_roof) {
  dot = Camera(empty_plan().yard, angle, Placement {}).dot(point)
  tab.point_at(css("#courtyard"), dot.x, dot.y)
}

pub fn enter(tab: BrowserTab, field: Str, text: Str) {
  tab.type(field, text)
  tab.press_in(field, "enter")
}
