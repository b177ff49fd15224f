import extra/gestures { Placement }
import ../rules/fixtures { add_pole, day_1, empty_plan, hang, horse_route, spot }
import ./camera { Angle, from_above, from_the_roof }

// Drags the pointer as far as something would seem to move if it moved this far.
fn drag(edit plan: Plan, grip: Grip, shift: Point, angle: Angle = from_the_roof) {
  camera = Camera(plan.yard, angle, Placement {})
  start = plan.yard.middle()
  Drag { camera, from: camera.dot(start), to: camera.dot(start.plus(shift)) }.apply(edit plan, grip)
}

fn up(z: F64) -> Point { Point { x: 0.0, y: 0.0, z } }

test "a pole moves over the ground, and stops at the wall" {
  var plan = empty_plan()
  pole = add_pole(edit plan, 503, 700, 400)
  drag(edit plan, :anchor(pole), Point { x: 201.0, y: 900.0 })
  expect plan.anchor(pole) == Anchor { kind: :pole, spot: spot(703, 1400), height: 400 }
  drag(edit plan, :height(pole), up(120.0))
  expect plan.anchor(pole).height == 520
}

test "a hook slides over a wall that's in view, and from above it can go to another" {
  var plan = empty_plan()
  hook = plan.add_anchor(Anchor { kind: :hook, spot: spot(400, 0), height: 500 })
  drag(edit plan, :anchor(hook), Point { x: 300.0, y: 0.0, z: -100.0 })
  expect plan.anchor(hook) == Anchor { kind: :hook, spot: spot(700, 0), height: 400 }
  drag(edit plan, :anchor(hook), Point { x: 1200.0, y: 600.0 }, angle: from_above)
  expect plan.anchor(hook) == Anchor { kind: :hook, spot: spot(2000, 600), height: 400 }
}

test "pulling a strand down deepens its sag, and it can't be pulled quite straight" {
  var plan = empty_plan()
  for x in [0, 1000] { _ = add_pole(edit plan, x, 700, 500) }
  id = hang(edit plan, 1, 2, 100)
  drag(edit plan, :strand(id), up(-60.0))
  expect plan.strands.get(id)?.sag == 160
  drag(edit plan, :strand(id), up(500.0))
  expect plan.strands.get(id)?.sag == 5
}

test "a route's stop can be moved, and the middle of a leg becomes a new one" {
  var plan = empty_plan()
  id = plan.add_route(day_1, horse_route(1000))
  drag(edit plan, :stop(id, 1), Point { x: 200.0, y: -200.0 })
  drag(edit plan, :bend(id, 0), Point { x: -400.0, y: 0.0 })
  expect plan.processions.get(id)?.route.stops == [spot(1000, 0), spot(700, 600), spot(1200, 1200)]
}

test "dragging something that has gone changes nothing" (grip: Grip) {
  var plan = empty_plan()
  drag(edit plan, grip, up(100.0))
  expect plan == empty_plan()
}
