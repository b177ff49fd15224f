import test_tabs { css }
import ../rules/catenary { Curve }
import ../rules/example { example_plan }
import ../rules/fixtures { day_1, day_4, day_5 }
import ../rules/space { Point }
import ../sample { gateway, headroom_warning }
import ./crew/reading { open_sheet, shown_alerts, shown_strands }

with test_tabs

test "the sheet has the day's problems, its anchors in use and its strands" {
  tab = open_sheet(gateway(), day_1)
  expect shown_alerts(tab) == [
    "Too low for the groom's horse. Orange marigold P1–P2 leaves 3.45 m, and the route needs 3.50 m.",
  ]
  expect tab.texts(css(".anchors tbody tr"))
    == ["P1 5.00 m 5.00 m 7.00 m", "P2 5.00 m 15.00 m 7.00 m"]
  expect shown_strands(tab) == [
    "P1–P2 Orange marigold 1.50 m 3.45 m 10.58 m 0.71 m at P1 0.71 m at P2 8 × 1.50 m, to be made 8 from day 1",
    "P1–P2 Fairy lights 0.50 m 4.47 m 10.07 m 0.00 m at P1 4.93 m at P2 L1, 15.00 m, new",
  ]
}

test "every problem is on the sheet" {
  var plan = gateway()
  plan.set_sag(2, 200)
  tab = open_sheet(plan, day_1)
  expect shown_alerts(tab) == [
    "Too low for the groom's horse. Orange marigold P1–P2 leaves 3.45 m, and the route needs 3.50 m.",
    "Too low for the groom's horse. Fairy lights P1–P2 leaves 2.97 m, and the route needs 3.50 m.",
  ]
}

test "a day with strands and no route says that headroom wasn't checked, on paper too" {
  var plan = example_plan()
  plan.remove_route(plan.routes_on(day_4)[0])
  plan.clear_day(day_5)
  tab = open_sheet(plan, day_4)
  expect tab.is_visible(headroom_warning) and tab.count(css(".sheet .alert.danger")) == 1
  tab.click("Design")
  tab.click(css(".problem .small"))
  tab.click("Crew sheet")
  tab.set_printing(true)
  expect shown_alerts(tab) == [headroom_warning]
  tab.set_printing(false)
  for name in ["Haldi", "Reception"] {
    tab.click(css(".days strong", text: name))
    expect tab.count(css(".sheet .alert")) == 0
  }
}

test "the sheet says that sag is measured halfway across" {
  tab = open_sheet(gateway(), day_1)
  expect tab.texts(css(".sheet hgroup p"))
    == ["Sag is measured halfway across, down from a straight line between the two anchors."]
}

test "measuring where the sheet says to gives a strand's sag, however steep it is" {
  tab = open_sheet(gateway(), day_1)
  expect tab.has_text(css(".sheet hgroup"), "halfway across")
  for rise in 0..=700 by 100 {
    for sag in [5.0, 50.0, 300.0] {
      curve = Curve(
        Point { x: 0.0, y: 0.0, z: 100.0 },
        Point { x: 400.0, y: 0.0, z: 100.0 + F64(rise) },
        sag,
      )
      point = curve.point_across(0.5)
      line_height = 100.0 + F64(rise) * point.x / 400.0
      expect (line_height - point.z).is_near(sag, 0.5)
    }
  }
}
