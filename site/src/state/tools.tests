import test_tabs { BrowserTab, css }
import ../rules/fixtures { empty_plan, spot }
import ../rules/space { Point }
import ../sample { gateway, open_with, point_to, saved }

with test_tabs

fn click_at(tab: BrowserTab, x: F64, y: F64, z: F64 = 0.0) {
  point_to(tab, Point { x, y, z })
  tab.pointer_down()
  tab.pointer_up()
}

fn ends(tab: BrowserTab) -> List<(Id, Id)> {
  saved(tab).strands.values().map(it => (it.from, it.to))
}

test "a pole stands where the ground is clicked, just once, at the height that was entered" {
  tab = open_with(empty_plan())
  tab.click("Pole")
  tab.type("New height", "4.2")
  for _ in 0..2 { click_at(tab, 600.0, 900.0) }
  expect saved(tab).anchors.values() == [Anchor { kind: :pole, spot: spot(600, 900), height: 420 }]
  click_at(tab, 2300.0, 1300.0)
  expect tab.is_visible("That's outside the courtyard.") and saved(tab).anchors.size == 1
}

test "a hook goes where a wall is clicked, or on the wall nearest to a click on the ground" {
  tab = open_with(empty_plan())
  tab.click("Hook")
  click_at(tab, 400.0, 0.0, z: 620.0)
  click_at(tab, 1900.0, 800.0)
  expect saved(tab).anchors.values().map(it => (it.spot, it.height))
    == [(spot(400, 0), 620), (spot(2000, 800), 500)]
}

test "strands go from anchor to anchor until Done, on the day that's showing" {
  tab = open_with(gateway())
  tab.click(css(".days strong", text: "Sangeet"))
  tab.click("String")
  tab.click("String with Rose")
  for name in ["Pole P3", "Pole P1", "Pole P2"] { tab.click(name) }
  tab.click("Done")
  tab.click("Pole P3")
  expect ends(tab)[2..] == [(3, 1), (1, 2)]
  expect saved(tab).strands.values()[2..].all(it => it.day == 2 and it.material == :garland(:rose))
}

test "an anchor that's picked twice isn't strung to itself" {
  tab = open_with(gateway())
  tab.click("String")
  tab.press_in("Pole P3", "enter")
  expect tab.is_visible("Orange marigold from P3: click the anchor that it goes to.")
  tab.press_in("Pole P3", "enter")
  expect tab.is_visible("Orange marigold: click the anchor to start from.")
    and saved(tab) == gateway()
}

test "a strand can be dragged from one anchor to another, and dropping it elsewhere does nothing" {
  tab = open_with(gateway())
  tab.click("String")
  for end in [Point { x: 1800.0, y: 1300.0 }, gateway().anchor(2).tip()] {
    point_to(tab, gateway().anchor(3).tip())
    tab.pointer_down()
    point_to(tab, end)
    tab.pointer_up()
  }

  expect ends(tab)[2..] == [(3, 2)] and saved(tab).anchors == gateway().anchors
}

test "a route goes through each click, and is checked at once" {
  var plan = gateway()
  plan.processions.clear()
  tab = open_with(plan)
  tab.click("Route")
  for (x, y) in [(1000.0, 1300.0), (1000.0, 200.0), (1000.0, 200.0), (1600.0, 200.0)] {
    click_at(tab, x, y)
  }

  expect saved(tab).route(1)?.stops == [spot(1000, 1300), spot(1000, 200), spot(1600, 200)]
  expect tab.texts(css(".flag")) == ["0.05 m too low"]
}

test "undoing the anchor that a strand was to start from ends the chain" {
  tab = open_with(gateway())
  tab.click("Pole")
  tab.click("Add without pointing")
  tab.click("String")
  expect tab.is_visible("Done")
  tab.click("Undo")
  tab.press_in("Pole P1", "enter")
  expect saved(tab) == gateway()
}
