import json
import test_tabs { BrowserTab, css, open_tab }
import ../rules/fixtures { day_2, day_5, hang, horse_route, six_poles, spot, ten_meters_of_lights }
import ../sample { enter, gateway, open_with, saved }

with test_tabs

fn select_marigolds(tab: BrowserTab) { tab.click(css(".problem .plain")) }

test "a strand's figures are worked out again for a sag that's typed" {
  tab = open_with(gateway())
  select_marigolds(tab)
  expect tab.texts(css(".figures dd")) == [
    "10.58 m",
    "8 × 1.50 m",
    "8 from day 1",
    "0.71 m",
    "0.71 m",
    "3.45 m",
    "3.45 m, needs 3.50 m",
  ]
  expect tab.count(css(".profile .headroom.short")) == 1
  enter(tab, "Sag", "1")
  expect tab.texts(css(".figures dd")) == [
    "10.27 m",
    "7 × 1.50 m",
    "7 from day 1",
    "0.12 m",
    "0.11 m",
    "3.95 m",
    "3.95 m, needs 3.50 m",
  ]
  expect tab.count(css(".profile .headroom.short")) == 0
}

test "a strand's card has its own crossings, and no other's" {
  var plan = gateway()
  plan.set_sag(2, 200)
  tab = open_with(plan)
  tab.click(css(".problem .plain", showing: "Fairy lights"))
  expect tab.texts(css(".figures dd"))[4..] == ["2.97 m", "2.97 m, needs 3.50 m"]
}

test "a strand's figures follow a change of material" {
  tab = open_with(gateway())
  select_marigolds(tab)
  tab.click("Change to Rose")
  expect tab.texts(css(".figures dd")) == [
    "10.58 m",
    "11 × 1.00 m",
    "11 from day 1",
    "0.21 m",
    "0.21 m",
    "3.45 m",
    "3.45 m, needs 3.50 m",
  ]
  tab.click("Change to Festoon bulbs")
  expect tab.texts(css(".figures dd"))
    == ["10.58 m", "L1, 15.00 m", "0.00 m", "4.42 m", "3.47 m", "3.47 m, needs 3.50 m"]
}

fn select_the_only_strand(tab: BrowserTab) {
  if tab.count(css(".lengths details[open]")) == 0 { tab.click(css(".lengths summary")) }
  tab.click(css(".strand-row"))
}

test "a garland's card says whether it stays up, and when its lengths came" {
  var plan = six_poles()
  hang(edit plan, 1, 2, 100)
  hang(edit plan, 1, 2, 150, day: day_2)
  tab = open_with(plan)
  tab.press("2")
  select_the_only_strand(tab)
  expect tab.texts(css(".figures > div"))[2] == "To be made 7 from day 1 1 from day 2"
  enter(tab, "Sag", "1")
  expect tab.texts(css(".figures > div"))[2..5]
    == ["Stays up 7 from day 1", "Spare at P1 0.12 m", "Spare at P2 0.11 m"]
}

test "a strand's card names the anchor that each spare is wound on" {
  tab = open_with(ten_meters_of_lights())
  select_the_only_strand(tab)
  expect tab.texts(css(".figures div"))[2..4] == ["Spare at P1 0.00 m", "Spare at P2 0.00 m"]
  tab.click("Lights")
  enter(tab, "Allowance to tie each end", "0.25")
  tab.click("Design")
  expect tab.texts(css(".figures div"))[..4]
    == ["Length 10.00 m", "Light string L1, 15.00 m", "Spare at P1 0.25 m", "Spare at P2 4.75 m"]
}

test "the side view is to scale" {
  tab = open_with(gateway())
  select_marigolds(tab)

  // The 5 m poles are 112 units high, so the route's 2.1 m by 3.5 m is 47.04 by 78.4.
  for (name, size) in [("width", 47.04), ("height", 78.4), ("x", 136.48)] {
    drawn = (tab.attribute(css(".headroom"), name) else "").to_float() else 0.0
    expect drawn.is_near(size, 0.01)
  }

  path = tab.attribute(css(".profile .beads[stroke='#ff8208']"), "d") else ""
  curve = path.split('L').list()
  expect (curve[0], curve[20], curve[40]) == ("M48.0 20.0", "160.0 53.6", "272.0 20.0")
}

test "a slide of the sag is saved as one step" {
  tab = open_with(gateway())
  select_marigolds(tab)
  tab.point_at("Sag in centimeters", 60.0, 8.0)
  tab.pointer_down()
  for x in [100.0, 140.0] { tab.point_at("Sag in centimeters", x, 8.0) }
  tab.pointer_up()
  expect (saved(tab).strands.get(1)?.sag else 0) > 300
  tab.click("Undo")
  expect saved(tab) == gateway() and tab.value("Sag") == "1.50"
}

fn thumb_at(tab: BrowserTab, sag: Int) -> F64 {
  8.0 + (tab.bounding_box("Sag in centimeters").width - 16.0) * F64(sag - 5) / 595.0
}

// Takes hold of the slider's thumb, and moves it to each of these distances from there, in pixels.
fn slide(tab: BrowserTab, sag: Int, offsets: [Int]) {
  thumb = thumb_at(tab, sag)
  tab.point_at("Sag in centimeters", thumb, 8.0)
  tab.pointer_down()
  for offset in offsets { tab.point_at("Sag in centimeters", thumb + F64(offset), 8.0) }
  tab.pointer_up()
}

test "a slide that ends where it began saves the sag that it shows" {
  // The slider has no notch for 1.47 m, which is too low, so its thumb is at 1.45 m, which isn't.
  var plan = gateway()
  plan.set_sag(1, 147)
  tab = open_with(plan)
  select_marigolds(tab)
  slide(tab, 145, [30, 0])
  expect tab.value("Sag") == "1.45" and tab.count(css(".problem")) == 0
  expect saved(tab).strands.get(1)?.sag == 145
}

test "a light string's length and spares follow a slide, before it's let go" {
  tab = open_tab("/")
  tab.click(css(".lengths summary", showing: "Fairy lights"))
  tab.click(css("details[open] .strand-row", showing: "H4–H5"))
  expect tab.texts(css(".figures div"))[..4]
    == ["Length 4.50 m", "Light string L7, 5.00 m", "Spare at H4 0.00 m", "Spare at H5 0.50 m"]
  tab.point_at("Sag in centimeters", thumb_at(tab, 40), 8.0)
  tab.pointer_down()
  tab.point_at("Sag in centimeters", thumb_at(tab, 225), 8.0)
  expect tab.value("Sag") == "2.25" and tab.is_disabled("Undo")
  expect tab.texts(css(".figures div"))[..4]
    == ["Length 6.67 m", "Light string L7, 10.00 m", "Spare at H4 0.00 m", "Spare at H5 3.33 m"]
}

type Ending = mouse_up | finger_up | interruption

test "however a slide ends, the design that's showing is the one that's saved" {
  set_time_limit(120s)
  tab = open_with(gateway())
  for ending in Ending.all {
    for (sag, offset) in [(147, 0), (148, 0), (150, 0), (147, -20)] {
      var plan = gateway()
      plan.set_sag(1, sag)
      tab.store(:local, "wedding", json.encode(plan))
      select_marigolds(tab)
      notch = (sag + 2) / 5 * 5
      if ending == :mouse_up {
        slide(tab, notch, [30, offset])
      } else {
        thumb = thumb_at(tab, notch)
        tab.finger_down("Sag in centimeters", thumb, 8.0)
        for it in [30, offset] { tab.finger_move("Sag in centimeters", thumb + F64(it), 8.0) }
        if ending == :finger_up { tab.finger_up() } else { tab.cancel_touch() }
      }

      shown = (tab.texts(css(".checks")), tab.texts(css(".lengths")))
      tab.reload()
      expect (tab.texts(css(".checks")), tab.texts(css(".lengths"))) == shown
    }
  }
}

test "an entry that's out of range, empty or not a number changes nothing" {
  tab = open_with(gateway())
  tab.press_in("Pole P1", "enter")
  enter(tab, "Height", "80")
  expect tab.texts(css(".toast")) == ["Height has to be from 0.50 m to 8.00 m. ×"]
    and tab.value("Height") == "5.00"
  for typed in ["", "tall", "-3"] { enter(tab, "Height", typed) }
  enter(tab, "From west", "20.01")
  expect saved(tab) == gateway()
}

test "a height that's typed goes to its own pole, though another is clicked next" {
  tab = open_with(gateway())
  tab.click("Pole P1")
  tab.type("Height", "6")
  tab.click("Pole P2")
  expect saved(tab).anchors.values().map(it => it.height) == [600, 500, 500]
}

test "a height that's typed is kept when a finger taps another pole" {
  tab = open_with(gateway())
  tab.tap("Pole P1")
  tab.type("Height", "6")
  tab.tap("Pole P2")
  expect tab.texts(css(".inspector h2")) == ["Pole P2"]
  expect saved(tab).anchors.values().map(it => it.height) == [600, 500, 500]
}

type NextMove = tap_a_pole | tap_the_sky | drag_a_pole | tap_a_button | tap_a_day

test "whatever a finger does next, what was typed in a card is kept" {
  set_time_limit(120s)
  tab = open_with(gateway())
  for next in NextMove.all {
    for (owner, field) in [
      ("Pole P1", "Height"),
      (css(".problem .plain"), "Sag"),
      (css(".routes .plain"), "Headroom"),
    ] {
      tab.store(:local, "wedding", json.encode(gateway()))
      tab.reload()
      tab.tap(owner)
      tab.type(field, "4.21")
      match next {
        :tap_a_pole => tab.tap("Pole P3")
        :tap_a_button => tab.tap("Deselect")
        :tap_a_day => tab.tap(css(".days strong", text: "Mehndi"))
        :tap_the_sky => {
          tab.finger_down(css("#courtyard"), 5.0, 5.0)
          tab.finger_up()
        }
        :drag_a_pole => {
          tab.finger_down("Pole P3", 10.0, 10.0)
          tab.finger_move(css("#courtyard"), 400.0, 600.0)
          tab.finger_up()
          expect saved(tab).anchor(3) != gateway().anchor(3)
        }
      }

      expect json.encode(saved(tab)).contains("\"{field.lower_ascii()}\":421")
    }
  }
}

test "a hook can be moved along its wall, and to another" {
  var plan = gateway()
  hook = plan.add_anchor(Anchor { kind: :hook, spot: spot(300, 0), height: 500 })
  tab = open_with(plan)
  tab.press_in("Hook H4", "enter")
  enter(tab, "From west", "9.25")
  tab.type("Wall", "East")
  expect saved(tab).anchor(hook).spot == spot(2000, 925) and tab.value("From north") == "9.25"
}

test "a hook goes to the wall that's chosen, though that's shorter than its own" {
  var plan = gateway()
  hook = plan.add_anchor(Anchor { kind: :hook, spot: spot(1715, 0), height: 500 })
  tab = open_with(plan)
  tab.press_in("Hook H4", "enter")
  tab.type("Wall", "East")
  expect tab.value("Wall") == "east" and saved(tab).anchor(hook).spot == spot(2000, 1399)
}

test "removing an anchor says how many strands came down with it" {
  var plan = gateway()
  hang(edit plan, 1, 3, 50, day: day_5)
  tab = open_with(plan)
  tab.press_in("Pole P1", "enter")
  tab.click("Remove")
  expect tab.is_visible("P1 is gone, with the 3 strands that it held over the five days.")
  expect saved(tab).strands.is_empty() and tab.count(css(".inspector")) == 0
}

test "a route's headroom, width and stops are what's checked" {
  tab = open_with(gateway())
  tab.click(css(".routes .plain"))
  enter(tab, "Headroom", "4")
  expect tab.texts(css(".flag")) == ["0.55 m too low"]
  enter(tab, "Width", "8")
  tab.click("2 stops")
  expect tab.is_disabled("Remove stop 1")
  enter(tab, css("[aria-label='Stop 2'] [aria-label='From north']"), "2.9")
  expect tab.count(css(".flag")) == 0
  enter(tab, css("[aria-label='Stop 2'] [aria-label='From north']"), "3")
  expect tab.texts(css(".flag")) == ["0.55 m too low"]
}

test "a route is checked again when a stop is removed, and for a new traveler" {
  // The bend takes the horse round P2, and without it the way goes under the marigolds.
  var plan = gateway()
  plan.set_route(1, Route {
    ..horse_route(1000),
    stops: [spot(1000, 0), spot(1900, 700), spot(1000, 1400)],
  })

  tab = open_with(plan)
  expect tab.count(css(".flag")) == 0
  tab.click(css(".routes .plain"))
  tab.click("3 stops")
  tab.click("Remove stop 2")
  expect saved(tab) == gateway() and tab.texts(css(".flag")) == ["0.05 m too low"]
  tab.type("Who takes it", "Bride's canopy")
  expect tab.texts(css(".routes .plain")) == ["Bride's canopy 2.20 m wide, needs 2.70 m"]
  expect tab.count(css(".flag")) == 0
}

test "a route can be given a bend with only the keyboard" {
  tab = open_with(gateway())
  tab.press_in(css(".routes .plain"), "enter")
  tab.press_in("2 stops", "enter")
  tab.press_in("Add a stop after stop 1", "enter")
  expect saved(tab).route(1)?.stops == [spot(1000, 0), spot(1000, 700), spot(1000, 1400)]
  expect tab.is_focused(css(".inspector details"))
  enter(tab, css("[aria-label='Stop 2'] [aria-label='From west']"), "19")
  expect tab.count(css(".flag")) == 0
}

test "any route can be entered with only the keyboard" {
  set_time_limit(120s)
  stops = [(3, 0), (20, 14), (20, 14), (0, 9), (7, 2)][..each(2..=5)]
  tab = open_with(gateway())
  for control in ["Route", "Add without pointing", "2 stops"] { tab.press_in(control, "enter") }
  for at, (x, y) in stops {
    if at >= 2 { tab.press_in("Add a stop after stop {at}", "enter") }
    for (field, meters) in [("From west", x), ("From north", y)] {
      enter(tab, css("[aria-label='Stop {at + 1}'] [aria-label='{field}']"), "{meters}")
    }
  }

  expect saved(tab).route(2)?.stops == stops.map(((x, y)) => spot(x * 100, y * 100))
}
