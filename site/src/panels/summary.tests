import test_tabs { BrowserTab, css }
import ../rules/fixtures {
  add_pole, day_1, day_2, day_3, fairy_lights, hang, hooks_at, horse_route, lit_on, spot,
}
import ../rules/plan { Id }
import ../rules/route { Route }
import ../rules/yard { Anchor }
import ../sample { gateway, open_with, saved }
import ./days { Routing }

with test_tabs

fn checks(tab: BrowserTab) -> List<Text> { tab.texts(css(".checks > p")) }

test "a low strand is listed and flagged with its figures" {
  tab = open_with(gateway())
  expect tab.texts(css(".problem strong")) == ["Too low for the groom's horse"]
  expect tab.texts(css(".problem .plain > span"))
    == ["Orange marigold P1–P2 leaves 3.45 m, and the route needs 3.50 m."]
  expect tab.texts(css(".flag")) == ["0.05 m too low"]
}

test "touches, strands on the ground and poles in the way are listed too" {
  var plan = gateway()
  plan.set_sag(1, 52)
  pole = add_pole(edit plan, 1000, 1100, 400)
  hang(edit plan, 3, 1, 550)
  hang(edit plan, pole, 3, 10)
  tab = open_with(plan)
  expect tab.texts(css(".flag")) == ["In the way", "On the ground", "Touching"]
  expect tab.texts(css(".problem .plain > span"))[..2] == [
    "P4 stands in the route of the groom's horse.",
    "Orange marigold P3–P1 sags all the way down.",
  ]
}

test "a strand that runs into a pole, and two that touch, are named" {
  var plan = gateway()
  plan.remove_route(1)
  plan.set_sag(1, 52)
  hang(edit plan, add_pole(edit plan, 700, 700, 700), 3, 10)
  tab = open_with(plan)
  expect tab.texts(css(".problem .plain > span")) == [
    "Orange marigold P1–P2 meets Fairy lights P1–P2, about 4.5 m up.",
    "Orange marigold P1–P2 runs into P4.",
    "Fairy lights P1–P2 runs into P4.",
  ]
}

test "the room to spare is that of the tightest crossing" {
  // The marigolds leave the horse 0.45 m and the guests 1.75 m, and the lights leave more.
  var plan = gateway()
  plan.set_sag(1, 100)
  _ = plan.add_route(day_1, horse_route(1000).taken_by(:guests))
  expect open_with(plan).texts(css(".all-clear"))
    == ["Nothing touches. Headroom is checked at 4 crossings, with at least 0.45 m to spare."]
}

test "the room to spare counts a string that's left up, unlit" {
  // The second day's own garland is well away from the horse.
  var plan = lit_on([(day_1, 3, 4, 140), (day_3, 3, 4, 140)])
  hang(edit plan, 1, 5, 20, day: day_2)
  _ = plan.add_route(day_2, horse_route(1000))
  tab = open_with(plan)
  tab.press("2")
  expect tab.texts(css(".all-clear"))
    == ["Nothing touches. Headroom is checked at 1 crossing, with at least 0.07 m to spare."]
}

test "on a day with only an unlit string, Checks says so, and gives its headroom" {
  var plan = hooks_at([(0, 700, 500), (2000, 700, 500)])
  for day in [day_1, day_3] { hang(edit plan, 1, 2, 140, day: day, material: fairy_lights) }
  _ = plan.add_route(day_2, Route(:horse, spot(1000, 200), spot(1000, 900)))
  tab = open_with(plan)
  tab.press("2")
  expect checks(tab) == [
    "Only unlit lights are up. Nothing touches. Headroom is checked at 1 crossing, with at least 0.07 m to spare.",
  ]
  expect tab.texts(css(".verdict"))[1] == "Bare"
  tab.click(css(".route .plain"))
  tab.click("Remove")
  expect checks(tab) == [
    "Only unlit lights are up. Nothing touches. This day has no route, so no headroom was checked.",
  ]
  expect tab.texts(css(".verdict"))[1] == "Bare"
  tab.press("4")
  expect checks(tab) == ["Nothing is hung yet. Pick String, and then two anchors."]
}

test "Checks speaks of an unlit string's headroom as it would if the string were lit" {
  // The routes pass under the string, stop short of it, or go nowhere.
  var plan = lit_on([(day_1, 3, 4, 100), (day_3, 3, 4, 100)])
  for stops in each(Routing.straight.routes, Routing.round_trip.routes, [[700, 700]], []) {
    _ = plan.add_route(day_2, Route { ..horse_route(1000), stops: stops.map(y => spot(1000, y)) })
  }

  is_alone = each(true, false)
  if not is_alone { hang(edit plan, 1, 2, 20, day: day_2) }
  tab = open_with(plan)
  tab.press("2")
  expect tab.count(css("#courtyard .unlit")) == 1
  unlit = checks(tab)

  hang(edit plan, 3, 4, 100, day: day_2, material: fairy_lights)
  other = open_with(plan)
  other.press("2")
  opening = if is_alone { "Only unlit lights are up. " } else { "" }
  expect unlit.size == 1 and unlit == checks(other).map(it => "{opening}{it}")
}

test "Fix lifts a strand just clear, and that can be undone, redone and reloaded" {
  tab = open_with(gateway())
  tab.click(css(".problem .small"))
  all_clear: List<Text> = [
    "Nothing touches. Headroom is checked at 2 crossings, with at least 0.00 m to spare.",
  ]
  expect tab.texts(css(".all-clear")) == all_clear and saved(tab).strands.get(1)?.sag == 145
  tab.click("Undo")
  expect saved(tab) == gateway() and tab.is_disabled("Undo")
  tab.click("Redo")
  tab.reload()
  expect tab.texts(css(".all-clear")) == all_clear
}

test "Fix moves the other strand of a touch, if no sag would do for the first" {
  // The new strand crosses the marigolds 3 m up, and its poles are too short for the horse.
  var plan = gateway()
  plan.set_sag(1, 200)
  plan.set_route(1, Route(:horse, spot(800, 400), spot(1200, 400)))
  ends = [200, 1200].map(y => add_pole(edit plan, 1000, y, 340))
  hang(edit plan, ends[0], ends[1], 40)
  tab = open_with(plan)
  tab.click(css(".problem .small[aria-label*='meets']"))
  expect saved(tab).strands.values().map(it => it.sag) == [185, 50, 40]
  expect tab.texts(css(".problem strong")) == ["Too low for the groom's horse"]
}

test "Fix finds a sag that lies between two steps of 5 cm" {
  // The marigold is too low at 0.20 m or more, and touches the lights at 0.15 m or less.
  var plan = hooks_at([(0, 700, 374), (2000, 700, 374), (1000, 0, 400), (1000, 1400, 400)])
  hang(edit plan, 1, 2, 60)
  hang(edit plan, 3, 4, 34, material: fairy_lights)
  _ = plan.add_route(day_1, horse_route(1000))
  tab = open_with(plan)
  tab.click(css(".problem .small"))
  expect saved(tab).strands.values().map(it => it.sag) == [19, 34]
  expect tab.is_visible("Orange marigold H1–H2 now sags 0.19\u{a0}m.")
  expect tab.texts(css(".verdict"))[0] == "All clear"
}

test "Fix says so when no sag would do" {
  var plan = gateway()
  plan.remove_strand(2)
  for id in [Id(1), 2] {
    plan.set_anchor(id, Anchor { ..plan.anchor(id), height: 340 })
  }

  tab = open_with(plan)
  tab.click(css(".problem .small"))
  expect tab.is_visible("No sag clears everything. Try raising or moving an anchor.")
  expect saved(tab) == plan
}

test "the lengths are totaled by material, for the day that's showing" {
  var plan = gateway()
  hang(edit plan, 2, 1, 100)
  hang(edit plan, 2, 1, 100, day: day_2)
  tab = open_with(plan)
  expect tab.texts(css(".lengths summary"))
    == ["Orange marigold × 2 20.85 m", "Fairy lights × 1 10.07 m"]
  expect tab.texts(css(".lengths .total")) == ["In all 30.92 m"]
  tab.click(css(".lengths summary", showing: "Orange"))
  expect tab.texts(css("details[open] .strand-row")) == ["P1–P2 10.58 m", "P2–P1 10.27 m"]
  tab.click(css(".days strong", text: "Mehndi"))
  expect tab.texts(css(".lengths .total")) == ["In all 10.27 m"]
  expect tab.is_visible("Nothing touches. This day has no route, so no headroom was checked.")
}
