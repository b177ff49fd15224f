// What the crew sheet says of light strings, lit and unlit, across its chores and its tables.
import test_tabs { css }
import ../../rules/example { example_plan }
import ../../rules/fixtures {
  add_pole, day_1, day_2, day_3, day_4, day_5, empty_plan, fairy_lights, hang, hooks_at,
  horse_route, lit_on,
}
import ../../rules/plan { Plan, Sag }
import ../../sample { gateway, headroom_warning }
import ./reading { open_sheet, shown_alerts, shown_chores, shown_strands, shown_uses, turn_to }

with test_tabs

test "each strand of lights is told its own string, on each day" {
  // The longer span of the first day gets L1. On the second day, L1 moves and L2 stays.
  var plan = gateway()
  plan.clear_day(day_1)
  for day in [day_1, day_2] { hang(edit plan, 1, 3, 40, day: day, material: fairy_lights) }
  hang(edit plan, 2, 3, 40, material: fairy_lights)
  hang(edit plan, 1, 2, 40, day: day_2, material: fairy_lights)
  tab = open_sheet(plan, day_1)
  expect shown_uses(tab) == ["L2, 5.00 m, new", "L1, 15.00 m, new"]
  tab.click(css(".days strong", text: "Mehndi"))
  expect shown_uses(tab) == ["L2, 5.00 m, stays up", "L1, 15.00 m, reused"]
}

test "lights that come from the store are in no list to take down" {
  tab = open_sheet(example_plan(), day_5)
  expect tab.texts(css(".chores li", showing: "lights"))
    == ["Take down these lights, to hang elsewhere: L8, L14."]
  uses = shown_uses(tab)
  for number in 1..=4 { expect uses.has("L{number}, 10.00 m, stays up") }
  for number in [10, 12] { expect uses.has("L{number}, 15.00 m, reused") }
}

// On day 3, H1–H2 has fairy lights with each of these sags. L2 is there already, at 0.30 m.
fn tiers_on_day_3(sags: [Sag]) -> Plan {
  var plan = hooks_at([(500, 0, 500), (900, 0, 500), (0, 1400, 500), (1400, 1400, 500)])
  hang(edit plan, 1, 2, 200, material: fairy_lights)
  hang(edit plan, 3, 4, 50, material: fairy_lights)
  hang(edit plan, 1, 2, 30, day: day_2, material: fairy_lights)
  for sag in sags {
    hang(edit plan, 1, 2, sag, day: day_3, material: fairy_lights)
  }

  plan
}

test "a string that has the right sag is left alone, with one deeper strand or two" {
  rows: List<Text> = [
    "H1–H2 Fairy lights 0.30 m 4.67 m 4.06 m 0.00 m at H1 5.94 m at H2 L2, 10.00 m, stays up",
    "H1–H2 Fairy lights 0.90 m 4.07 m 4.50 m 0.00 m at H1 0.50 m at H2 L3, 5.00 m, new",
    "H1–H2 Fairy lights 2.00 m 2.97 m 5.99 m 0.00 m at H1 9.01 m at H2 L1, 15.00 m, reused",
  ]
  expect shown_strands(open_sheet(tiers_on_day_3([30, 200]), day_3)) == [rows[0], rows[2]]
  expect shown_strands(open_sheet(tiers_on_day_3([30, 90, 200]), day_3)) == rows
}

test "a string that one trade leaves alone keeps its sag, and the others go where that puts them" {
  var plan = empty_plan()
  for x in [500, 900, 1500] { _ = add_pole(edit plan, x, 700, 600) }
  for (day, from, to, sag) in [
    (day_1, 1, 2, 200),
    (day_1, 1, 3, 30),
    (day_1, 1, 2, 200),
    (day_2, 2, 3, 200),
    (day_2, 1, 2, 90),
    (day_3, 2, 3, 30),
    (day_4, 2, 3, 30),
    (day_4, 2, 3, 30),
    (day_4, 2, 3, 90),
  ] {
    hang(edit plan, from, to, sag, day: day, material: fairy_lights)
  }

  expect shown_uses(open_sheet(plan, day_4))
    == ["L3, 10.00 m, stays up", "L1, 15.00 m, reused", "L2, 10.00 m, reused"]
}

test "the baraat's sheet leaves four strings up, unlit, and doesn't hang or total them" {
  tab = open_sheet(example_plan(), day_4)
  expect tab.texts(css(".chores li", showing: "lights")) == [
    "Leave up these lights, unlit: L1 at H2–H3, L2 at H6–H7, L3 at H1–H2, L4 at H7–H8.",
    "Take down these lights: L9, L10, L11, L12, L13, L15.",
    "Take down these lights, to hang elsewhere: L8, L14.",
  ]
  expect shown_uses(tab).filter(it => it.starts_with("L")).map(it => Text(it.cut(',').0))
    == ["L5", "L7", "L6", "L8", "L14"]
  tab.click("Design")
  expect tab.texts(css(".lengths .total")) == ["In all 147.76 m"]
}

test "each day of a wait lists the string to leave up, and has nothing to hang" {
  tab = open_sheet(lit_on([(day_1, 1, 2, 50), (day_4, 2, 1, 50)]), day_1)
  for day in [day_2, day_3] {
    turn_to(tab, day)
    expect shown_chores(tab) == ["Leave up these lights, unlit: L1 at H1–H2."]
    expect tab.is_visible("Nothing is hung on this day.")
    expect shown_alerts(tab) == [headroom_warning]
    expect tab.texts(css(".anchor-label")) == ["H1", "H2"]
  }

  turn_to(tab, day_4)
  expect shown_chores(tab) == [] and shown_uses(tab) == ["L1, 10.00 m, stays up"]
  turn_to(tab, day_5)
  expect shown_chores(tab) == ["Take down these lights: L1."]
    and not tab.is_visible(headroom_warning)
}

test "an unlit string and its anchors are in the picture and the chores, but in neither table" {
  var plan = hooks_at([(0, 700, 500), (2000, 700, 500)])
  for day in [day_1, day_3] { hang(edit plan, 1, 2, 140, day: day, material: fairy_lights) }
  tab = open_sheet(plan, day_2)
  expect tab.texts(css(".anchor-label")) == ["H1", "H2"]
  expect shown_chores(tab) == ["Leave up these lights, unlit: L1 at H1–H2."]
  expect tab.is_visible("No anchors are in use.") and tab.is_visible("Nothing is hung on this day.")
}

test "a string that waited is given its new sag, and its new spares" {
  expect shown_strands(open_sheet(lit_on([(day_1, 1, 2, 50), (day_3, 1, 2, 100)]), day_3)) == [
    "H1–H2 Fairy lights 1.00 m 3.97 m 9.29 m 0.00 m at H1 0.71 m at H2 L1, 10.00 m, stays up, new sag",
  ]
}

test "a string that would hang in the horse's way is taken down, so the day is still clear" {
  var plan = lit_on([(day_1, 3, 4, 200), (day_3, 3, 4, 200)])
  hang(edit plan, 1, 2, 50, day: day_2)
  expect shown_chores(open_sheet(plan, day_2)) == ["Leave up these lights, unlit: L1 at H3–H4."]
  _ = plan.add_route(day_2, horse_route(1000))
  tab = open_sheet(plan, day_2)
  expect shown_chores(tab) == ["Take down these lights: L1."]
  expect tab.texts(css(".verdict"))[1] == "All clear"
}
