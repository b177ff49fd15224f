import json
import test_tabs { BrowserTab, css, open_tab }
import extra/gestures { Placement }
import ../rules/fixtures { day_1, day_3, empty_plan, fairy_lights, hang, lit_on, spot }
import ../rules/space { Point }
import ../rules/yard { Anchor }
import ../sample { gateway, open_with, point_to, saved }
import ./camera { Camera, from_above, from_the_roof }

with test_tabs

const marigolds_middle = Point { x: 1000.0, y: 700.0, z: 350.0 }

fn pull_marigolds_to(tab: BrowserTab, z: F64) {
  point_to(tab, marigolds_middle)
  tab.pointer_down()
  point_to(tab, marigolds_middle.at_height(z + 30.0))
  point_to(tab, marigolds_middle.at_height(z))
}

test "a strand is drawn from anchor to anchor through its sag" {
  tab = open_with(gateway())
  camera = Camera(gateway().yard, from_the_roof, Placement {})
  drawn = tab.attribute(css(".decor .beads[stroke='#ff8208']"), "d") else ""
  dots = drawn[1..].split('L').list()
  expect "M{dots[0]}L{dots[14]}L{dots[28]}"
    == camera.path([gateway().anchor(1).tip(), marigolds_middle, gateway().anchor(2).tip()])
}

test "the poles, the carpet and the warning are drawn where the plan has them" {
  tab = open_with(gateway())
  camera = Camera(gateway().yard, from_the_roof, Placement {})
  foot = Point { x: 500.0, y: 1100.0 }
  expect tab.attribute(css(".spare .pole"), "d") == camera.path([foot, foot.at_height(500.0)])
  expect tab.attribute(css(".carpet .border"), "d") == "M1000.0 0.0L1000.0 1400.0"
  expect tab.attribute(css(".carpet .border"), "stroke-width") == "200"
  expect tab.attribute(css(".warnings g:has(> circle)"), "transform")
    == camera.dot(marigolds_middle.at_height(345.0)).translation()
}

test "the checks and lengths follow a drag, which is saved as one step when it ends" {
  tab = open_with(gateway())
  pull_marigolds_to(tab, 400.0)
  expect tab.texts(css(".lever")) == ["1.00 m sag"] and tab.count(css(".problem")) == 0
  expect tab.texts(css(".lengths .total")) == ["In all 20.34 m"] and saved(tab) == gateway()
  tab.pointer_up()
  expect saved(tab).strands.get(1)?.sag == 100
  tab.click("Undo")
  expect saved(tab) == gateway() and tab.is_disabled("Undo")
}

test "Escape puts back what's being dragged, and the rest of the drag does nothing" {
  tab = open_with(gateway())
  pull_marigolds_to(tab, 400.0)
  tab.press("escape")
  point_to(tab, marigolds_middle.at_height(200.0))
  tab.pointer_up()
  expect tab.texts(css(".lever")) == ["1.50 m sag"] and saved(tab) == gateway()
}

test "a touch that the browser cancels changes nothing" {
  tab = open_with(gateway())
  tab.finger_down("Pole P3", 10.0, 10.0)
  tab.finger_move(css("#courtyard"), 400.0, 300.0)
  expect tab.attribute("Pole P3", "aria-pressed") == "true"
  tab.cancel_touch()
  expect saved(tab) == gateway() and tab.is_disabled("Undo")
}

test "from above, a pole goes where it's dragged" {
  tab = open_with(gateway())
  tab.click("From above")
  point_to(tab, gateway().anchor(2).tip(), angle: from_above)
  tab.pointer_down()
  point_to(tab, Point { x: 1050.0, y: 300.0 }, angle: from_above)
  tab.pointer_up()
  expect saved(tab).anchor(2).spot == spot(1050, 300)
  expect tab.is_visible("P2 stands in the route of the groom's horse.")
}

test "dragging the ground turns the courtyard, and leaves the plan alone" {
  tab = open_with(gateway())
  expect tab.count(css(".wall-west")) == 1 and tab.count(css(".wall-east")) == 0
  point_to(tab, Point { x: 200.0, y: 1300.0 })
  tab.pointer_down()
  point_to(tab, Point { x: 900.0, y: 1300.0 })
  tab.pointer_up()
  expect tab.count(css(".wall-west")) == 0 and tab.count(css(".wall-east")) == 1
  expect tab.is_disabled("Undo")
}

test "leaving the picture in the middle of a drag neither keeps the drag nor jams the next one" {
  tab = open_with(gateway())
  tab.finger_down("Pole P2", 10.0, 10.0)
  tab.finger_move(css("#courtyard"), 400.0, 600.0)
  tab.press_in("Flowers", "enter")
  tab.finger_up()
  expect tab.texts(css(".delivery b")) == ["8 × 1.50 m"]
  tab.click("Design")
  pull_marigolds_to(tab, 400.0)
  tab.pointer_up()
  expect saved(tab).strands.get(1)?.sag == 100 and saved(tab).anchors == gateway().anchors
}

test "a drag follows the pointer when the picture is zoomed in" {
  tab = open_with(gateway())
  tab.click("Zoom in")
  start = Camera(gateway().yard, from_the_roof, Placement { x: -500.0, y: -360.0, scale: 2.0 })
  (from, to) = (start.dot(marigolds_middle), start.dot(marigolds_middle.at_height(300.0)))
  tab.point_at(css("#courtyard"), from.x, from.y)
  tab.pointer_down()
  tab.point_at(css("#courtyard"), to.x, to.y)
  tab.pointer_up()
  expect saved(tab).strands.get(1)?.sag == 200
}

const lights_middle = Point { x: 950.0, y: 0.0, z: 450.0 }

// The lights H1–H2 sag 0.5 m on the first day and 1 m on the third, and the second is showing.
fn open_wait() -> BrowserTab {
  tab = open_with(lit_on([(day_1, 1, 2, 50), (day_3, 1, 2, 100)]))
  tab.press("2")
  tab
}

// The ends and the middle of the unlit string.
fn unlit_dots(tab: BrowserTab) -> Text {
  drawn = tab.attribute(css(".unlit .beads:first-child"), "d") else panic("none is drawn")
  dots = drawn[1..].split('L').list()
  "M{dots[0]}L{dots[14]}L{dots[28]}"
}

test "an unlit string is drawn with its last sag, on just the days of its wait" {
  tab = open_wait()
  points = [500.0, 1400.0].map(x => Point { x, y: 0.0, z: 500.0 })
  for (screen, angle) in [("Design", from_the_roof), ("Crew sheet", from_above)] {
    tab.click(screen)
    for number in 1..=5 {
      tab.press("{number}")
      expect tab.count(css(".unlit")) == Int(number == 2)
    }

    tab.press("2")
    expect unlit_dots(tab)
      == Camera(empty_plan().yard, angle, Placement {}).path([points[0], lights_middle, points[1]])
  }
}

test "an unlit string can't be selected, and isn't totaled or copied with its day" {
  tab = open_wait()
  point_to(tab, lights_middle)
  tab.pointer_down()
  tab.pointer_up()
  expect tab.count(css(".inspector, .strand-handle, .lengths")) == 0
  tab.press("5")
  tab.click("Copy another day")
  tab.click("Day 2, Mehndi")
  expect saved(tab).strands.values().map(it => it.day) == [day_1, day_3]

  // The same place selects it on the day when it's lit.
  tab.press("1")
  point_to(tab, lights_middle)
  tab.pointer_down()
  tab.pointer_up()
  expect tab.texts(css(".inspector h2")) == ["Fairy lights H1–H2"]
}

test "an unlit string follows a hook that's dragged, until another tab saves a different plan" {
  tab = open_wait()
  tab.click("From above")
  point_to(tab, Point { x: 1400.0, y: 0.0 }, angle: from_above)
  tab.pointer_down()
  point_to(tab, Point { x: 1700.0, y: 0.0 }, angle: from_above)
  camera = Camera(empty_plan().yard, from_above, Placement {})
  expect unlit_dots(tab) == camera.path([500.0, 1100.0, 1700.0].map(x => Point { x, y: 0.0 }))

  // Its string hangs from a hook that the dragged plan doesn't have.
  var plan = lit_on([])
  hook = plan.add_anchor(Anchor { kind: :hook, spot: spot(100, 0), height: 500 })
  for day in [day_1, day_3] {
    hang(edit plan, 1, hook, 50, day: day, material: fairy_lights)
  }

  open_tab("/").store(:local, "wedding", json.encode(plan))
  expect unlit_dots(tab) == camera.path([500.0, 300.0, 100.0].map(x => Point { x, y: 0.0 }))
}
