import test_tabs { BrowserTab, css }
import ../rules/fixtures { day_3, empty_plan, hang, hooks_at, spot }
import ../rules/space { Point }
import ../sample { gateway, headroom_warning, open_with, point_to, saved }

with test_tabs

fn click_at(tab: BrowserTab, x: F64, y: F64, z: F64 = 0.0) {
  point_to(tab, Point { x, y, z })
  tab.pointer_down()
  tab.pointer_up()
}

fn ends(tab: BrowserTab) -> List<(Id, Id)> {
  saved(tab).strands.values().map(it => (it.from, it.to))
}

test "a pole stands where the ground is clicked, just once, at the height that was entered" {
  tab = open_with(empty_plan())
  tab.click("Pole")
  tab.type("New height", "4.2")
  for _ in 0..2 { click_at(tab, 600.0, 900.0) }
  expect saved(tab).anchors.values() == [Anchor { kind: :pole, spot: spot(600, 900), height: 420 }]
  click_at(tab, 2300.0, 1300.0)
  expect tab.is_visible("That's outside the courtyard.") and saved(tab).anchors.size == 1
}

test "a hook goes where a wall is clicked, or on the wall nearest to a click on the ground" {
  tab = open_with(empty_plan())
  tab.click("Hook")
  click_at(tab, 400.0, 0.0, z: 620.0)
  click_at(tab, 1900.0, 800.0)
  expect saved(tab).anchors.values().map(it => (it.spot, it.height))
    == [(spot(400, 0), 620), (spot(2000, 800), 500)]
}

test "strands go from anchor to anchor until Done, on the day that's showing" {
  tab = open_with(gateway())
  tab.click(css(".days strong", text: "Sangeet"))
  tab.click("String")
  tab.click("String with Rose")
  for name in ["Pole P3", "Pole P1", "Pole P2"] { tab.click(name) }
  tab.click("Done")
  tab.click("Pole P3")
  expect ends(tab)[2..] == [(3, 1), (1, 2)]
  expect saved(tab).strands
    .values()[2..]
    .all(it => it.day == day_3 and it.material == :garland(:rose))
}

test "an anchor that's picked twice isn't strung to itself" {
  tab = open_with(gateway())
  tab.click("String")
  tab.press_in("Pole P3", "enter")
  expect tab.is_visible("Orange marigold from P3: click the anchor that it goes to.")
  tab.press_in("Pole P3", "enter")
  expect tab.is_visible("Orange marigold: click the anchor to start from.")
    and saved(tab) == gateway()
}

test "a strand can be dragged from one anchor to another, and dropping it elsewhere does nothing" {
  tab = open_with(gateway())
  tab.click("String")
  for end in [Point { x: 1800.0, y: 1300.0 }, gateway().anchor(2).tip()] {
    point_to(tab, gateway().anchor(3).tip())
    tab.pointer_down()
    point_to(tab, end)
    tab.pointer_up()
  }

  expect ends(tab)[2..] == [(3, 2)] and saved(tab).anchors == gateway().anchors
}

test "a route goes through each click, and is checked at once" {
  var plan = gateway()
  plan.processions.clear()
  tab = open_with(plan)
  tab.click("Route")
  for (x, y) in [(1000.0, 1300.0), (1000.0, 200.0), (1000.0, 200.0), (1600.0, 200.0)] {
    click_at(tab, x, y)
  }

  expect saved(tab).route(1)?.stops == [spot(1000, 1300), spot(1000, 200), spot(1600, 200)]
  expect tab.texts(css(".flag")) == ["0.05 m too low"]
}

test "undoing the anchor that a strand was to start from ends the chain" {
  tab = open_with(gateway())
  tab.click("Pole")
  tab.click("Add without pointing")
  tab.click("String")
  expect tab.is_visible("Done")
  tab.click("Undo")
  tab.press_in("Pole P1", "enter")
  expect saved(tab) == gateway()
}

// The first day's verdict, and the alerts on its crew sheet.
fn reports(tab: BrowserTab) -> List<Text> {
  tab.click("Crew sheet")
  found = tab.texts(css(".verdict"))[..1] + tab.texts(css(".sheet .alert"))
  tab.click("Design")
  found
}

// The garland is 1.95 m off the ground, and each of these places is clicked with the Route tool.
fn open_low_garland(clicks: [(F64, F64)]) -> BrowserTab {
  var plan = hooks_at([(0, 700, 500), (2000, 700, 500)])
  hang(edit plan, 1, 2, 300)
  tab = open_with(plan)
  tab.click("Route")
  for (x, y) in clicks { click_at(tab, x, y) }
  tab.click("Done")
  tab
}

test "one stray click with the Route tool doesn't make a day all clear" {
  tab = open_low_garland([(350.0, 1185.0)])
  expect saved(tab).route(1)?.stops == [spot(350, 1185), spot(350, 1185)]
  for _ in 0..2 {
    expect reports(tab) == ["No route", headroom_warning]
    expect tab.texts(css(".route .plain"))
      == ["Groom's horse 2.00 m wide, needs 3.50 m Goes nowhere: all its stops are in one spot."]
    tab.reload()
  }
}

test "a second stop makes it a route that goes somewhere" {
  tab = open_low_garland([(350.0, 1185.0), (350.0, 1300.0)])
  expect reports(tab) == ["All clear"]
  expect tab.texts(css(".route .plain")) == ["Groom's horse 2.00 m wide, needs 3.50 m"]
}

test "a route that goes nowhere is still checked" {
  expect reports(open_low_garland([(1000.0, 700.0)])) == [
    "1 to fix",
    "Too low for the groom's horse. Orange marigold H1–H2 leaves 1.95 m, and the route needs 3.50 m.",
    headroom_warning,
  ]
}
