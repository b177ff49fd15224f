import json
import test_tabs { BrowserTab, css, open_tab }
import ./rules/example { example_plan }
import ./rules/fixtures {
  add_pole, day_1, day_2, day_3, day_4, day_5, empty_plan, fairy_lights, hang, hooks_at,
  horse_route, lit_on, spot,
}
import ./rules/plan { Id }
import ./rules/route { Route }
import ./rules/yard { Anchor, Offset }
import ./sample { gateway, open_with, saved }

with test_tabs

// README.md walks a newcomer through these steps.
test "the example goes from the baraat's two mistakes to a flower order and a crew sheet" {
  tab = open_tab("/")
  expect tab.texts(css(".problem strong")) == ["Too low for the groom's horse", "Strands touch"]
  tab.click(css(".problem:first-child .small"))
  expect tab.is_visible("Orange marigold P12–P13 now sags 1.45\u{a0}m.")
  tab.click(css(".problem .small"))
  expect tab.is_visible("Festoon bulbs H5–H7 now sags 1.00\u{a0}m.")
  expect tab.texts(css(".verdict")) == List.filled(5, Text("All clear"))
  expect tab.texts(css(".checks > p"))
    == ["Nothing touches. Headroom is checked at 5 crossings, with at least 0.00 m to spare."]

  tab.click("Flowers")
  expect tab.texts(css(".totals"))[0].starts_with("246 stock lengths for ₹19,700.")
  tab.click("Lights")
  expect tab.texts(css(".totals")) == ["17 strings for 40 strands over the five days."]
  tab.click("Crew sheet")
  expect tab.texts(css(".sheet h2")) == ["Day 4, Baraat"] and tab.count(css(".sheet .alert")) == 0
  expect tab.texts(css(".strands tbody tr", showing: "P12–P13"))[1]
    == "P12–P13 Orange marigold 1.45 m 3.50 m 6.86 m 0.32 m at P12 0.32 m at P13 5 × 1.50 m, to be made 5 from day 4"
}

test "the five days say which of them need attention" {
  tab = open_tab("/")
  expect tab.texts(css(".days strong")) == ["Haldi", "Mehndi", "Sangeet", "Baraat", "Reception"]
  expect tab.texts(css(".verdict"))
    == ["All clear", "All clear", "All clear", "2 to fix", "All clear"]
}

test "a day isn't all clear while a pole stands in its route" {
  var plan = gateway()
  plan.set_route(1, horse_route(1500))
  expect open_with(plan).texts(css(".verdict")) == ["1 to fix", "Bare", "Bare", "Bare", "Bare"]
}

test "a day with no route isn't called all clear, once its strands are fixed" {
  var plan = example_plan()
  plan.remove_route(plan.routes_on(day_4)[0])
  plan.clear_day(day_5)
  tab = open_with(plan)
  expect tab.texts(css(".verdict")) == ["All clear", "All clear", "All clear", "1 to fix", "Bare"]
  expect tab.texts(css(".problem strong")) == ["Strands touch"]
  tab.click(css(".problem .small"))
  expect tab.texts(css(".verdict")) == ["All clear", "All clear", "All clear", "No route", "Bare"]
  expect tab.texts(css(".verdict.good")) == ["All clear", "All clear", "All clear"]
  expect tab.count(css(".unchecked svg")) == 1 and tab.count(css(".all-clear svg")) == 0
  tab.press("1")
  expect tab.count(css(".unchecked svg")) == 0 and tab.count(css(".all-clear svg")) == 1
}

type Dressing = bare | sound | grounded

// Each has the stops of a day's routes, as distances from the north wall.
table Routing | routes: List<List<Offset>> | goes_somewhere: Bool {
  no_route    | []                         | false
  straight    | [[0, 1400]]                | true
  only_spots  | [[0, 0], [900, 900, 900]]  | false
  round_trip  | [[0, 0], [9, 9, 10, 9]]    | true
}

data Outline { dressing: Dressing, routing: Routing }

test "each day's tab and crew sheet claim no more than was checked" {
  // Each of the twelve kinds of day takes its turn on each of the five days.
  kinds =
    Dressing.all.flat_map(dressing => Routing.all.map(routing => Outline { dressing, routing }))
  turn = each(0..kinds.size)
  days = List.filled_by(5, day => kinds[(day + turn) % kinds.size])

  // The routes are well away from the strand, so they add no problem of their own.
  var plan = gateway()
  plan.clear_day(day_1)
  for day, it in days {
    if it.dressing != :bare {
      hang(edit plan, 1, 2, if it.dressing == :sound { 50 } else { 550 }, day: day)
    }

    for stops in it.routing.routes {
      _ = plan.add_route(day, Route { ..horse_route(1800), stops: stops.map(y => spot(1800, y)) })
    }
  }

  tab = open_with(plan)
  tab.click("Crew sheet")
  for day, it in days {
    expect tab.texts(css(".verdict"))[day] == match it.dressing {
      :bare => "Bare"
      :grounded => "1 to fix"
      :sound => if it.routing.goes_somewhere { "All clear" } else { "No route" }
    }

    tab.press("{day + 1}")
    expect tab.has_text(css(".sheet"), "Headroom wasn't checked")
      == (it.dressing != :bare and not it.routing.goes_somewhere)
  }

  expect tab.count(css(".verdict.good"))
    == days.count(it => it.dressing == :sound and it.routing.goes_somewhere)
}

test "each day is drawn with its own routes and its own light" {
  tab = open_tab("/")
  expect tab.count(css(".carpet.for-horse")) == 1 and tab.count(css(".stage.after-dark")) == 0
  tab.click(css(".days strong", text: "Sangeet"))
  expect tab.count(css(".carpet.for-horse")) == 0 and tab.count(css(".stage.after-dark")) == 1
}

test "a low strand is listed and flagged with its figures" {
  tab = open_with(gateway())
  expect tab.texts(css(".problem strong")) == ["Too low for the groom's horse"]
  expect tab.texts(css(".problem .plain > span"))
    == ["Orange marigold P1–P2 leaves 3.45 m, and the route needs 3.50 m."]
  expect tab.texts(css(".flag")) == ["0.05 m too low"]
}

test "touches, strands on the ground and poles in the way are listed too" {
  var plan = gateway()
  plan.set_sag(1, 52)
  pole = add_pole(edit plan, 1000, 1100, 400)
  hang(edit plan, 3, 1, 550)
  hang(edit plan, pole, 3, 10)
  tab = open_with(plan)
  expect tab.texts(css(".flag")) == ["In the way", "On the ground", "Touching"]
  expect tab.texts(css(".problem .plain > span"))[..2] == [
    "P4 stands in the route of the groom's horse.",
    "Orange marigold P3–P1 sags all the way down.",
  ]
}

test "a strand that runs into a pole, and two that touch, are named" {
  var plan = gateway()
  plan.remove_route(1)
  plan.set_sag(1, 52)
  hang(edit plan, add_pole(edit plan, 700, 700, 700), 3, 10)
  tab = open_with(plan)
  expect tab.texts(css(".problem .plain > span")) == [
    "Orange marigold P1–P2 meets Fairy lights P1–P2, about 4.5 m up.",
    "Orange marigold P1–P2 runs into P4.",
    "Fairy lights P1–P2 runs into P4.",
  ]
}

test "the lengths are totaled by material, for the day that's showing" {
  var plan = gateway()
  hang(edit plan, 2, 1, 100)
  hang(edit plan, 2, 1, 100, day: day_2)
  tab = open_with(plan)
  expect tab.texts(css(".lengths summary"))
    == ["Orange marigold × 2 20.85 m", "Fairy lights × 1 10.07 m"]
  expect tab.texts(css(".lengths .total")) == ["In all 30.92 m"]
  tab.click(css(".lengths summary", showing: "Orange"))
  expect tab.texts(css("details[open] .strand-row")) == ["P1–P2 10.58 m", "P2–P1 10.27 m"]
  tab.click(css(".days strong", text: "Mehndi"))
  expect tab.texts(css(".lengths .total")) == ["In all 10.27 m"]
  expect tab.is_visible("Nothing touches. This day has no route, so no headroom was checked.")
}

test "Fix lifts a strand just clear, and that can be undone, redone and reloaded" {
  tab = open_with(gateway())
  tab.click(css(".problem .small"))
  all_clear: List<Text> = [
    "Nothing touches. Headroom is checked at 2 crossings, with at least 0.00 m to spare.",
  ]
  expect tab.texts(css(".all-clear")) == all_clear and saved(tab).strands.get(1)?.sag == 145
  tab.click("Undo")
  expect saved(tab) == gateway() and tab.is_disabled("Undo")
  tab.click("Redo")
  tab.reload()
  expect tab.texts(css(".all-clear")) == all_clear
}

test "Fix moves the other strand of a touch, if no sag would do for the first" {
  // The new strand crosses the marigolds 3 m up, and its poles are too short for the horse.
  var plan = gateway()
  plan.set_sag(1, 200)
  plan.set_route(1, Route(:horse, spot(800, 400), spot(1200, 400)))
  ends = [200, 1200].map(y => add_pole(edit plan, 1000, y, 340))
  hang(edit plan, ends[0], ends[1], 40)
  tab = open_with(plan)
  tab.click(css(".problem .small[aria-label*='meets']"))
  expect saved(tab).strands.values().map(it => it.sag) == [185, 50, 40]
  expect tab.texts(css(".problem strong")) == ["Too low for the groom's horse"]
}

test "Fix finds a sag that lies between two steps of 5 cm" {
  // The marigold is too low at 0.20 m or more, and touches the lights at 0.15 m or less.
  var plan = hooks_at([(0, 700, 374), (2000, 700, 374), (1000, 0, 400), (1000, 1400, 400)])
  hang(edit plan, 1, 2, 60)
  hang(edit plan, 3, 4, 34, material: fairy_lights)
  _ = plan.add_route(day_1, horse_route(1000))
  tab = open_with(plan)
  tab.click(css(".problem .small"))
  expect saved(tab).strands.values().map(it => it.sag) == [19, 34]
  expect tab.is_visible("Orange marigold H1–H2 now sags 0.19\u{a0}m.")
  expect tab.texts(css(".verdict"))[0] == "All clear"
}

test "Fix says so when no sag would do" {
  var plan = gateway()
  plan.remove_strand(2)
  for id in [Id(1), 2] {
    plan.set_anchor(id, Anchor { ..plan.anchor(id), height: 340 })
  }

  tab = open_with(plan)
  tab.click(css(".problem .small"))
  expect tab.is_visible("No sag clears everything. Try raising or moving an anchor.")
  expect saved(tab) == plan
}

test "Undo doesn't erase what another tab has saved" {
  tab = open_with(gateway())
  tab.click(css(".problem .small"))
  other = open_tab("/")
  other.store(:local, "wedding", json.encode(gateway()))
  expect tab.is_disabled("Undo") and tab.count(css(".problem")) == 1
}

test "a damaged save is reported" {
  tab = open_tab("/")
  tab.store(:local, "wedding", "\{oops")
  tab.reload()
  expect tab.is_visible(
    "The plan that this browser saved couldn't be read, so this is the example."
  )
}

test "no screen is wider than a phone" {
  tab = open_tab("/")
  tab.resize(360, 740)
  tab.click(css(".problem strong", text: "Strands touch"))
  for step in ["Pole", "String", "Route", "Flowers", "Lights", "Crew sheet"] {
    tab.click(step)
    expect not tab.overflows_horizontally(css("html"))
      and not tab.overflows_horizontally(css("main"))
  }
}

test "on a phone, no strand's name breaks at its dash" {
  tab = open_tab("/")
  tab.click(css(".problem strong", showing: "Too low"))
  expect tab.texts(css(".inspector .ends, .problem .ends"))
    == ["P12–P13", "P12–P13", "H6–P11", "H5–H7,"]
  tab.click("Crew sheet")
  for place in [".alert", ".chores", ".strands"] {
    dashes = tab.texts(css(".sheet {place}")).sum(it => it.split_text("–").list().size - 1)
    expect dashes > 0 and tab.count(css(".sheet {place} .ends")) == dashes
  }

  // One that's broken would be two lines high.
  for width in 320..=420 by 10 {
    tab.resize(width, 740)
    expect tab.bounding_boxes(css(".ends")).all(it => it.height < 25.0)
  }
}

test "no table of any sheet runs off the paper" {
  // These are as wide as A4 is between margins of 1 cm and of 1.5 cm.
  tab = open_tab("/")
  for sheet in ["Flowers", "Lights", "Crew sheet"] {
    tab.click(sheet)
    tab.set_printing(true)
    for width in [718, 680] {
      tab.resize(width, 1046)
      tables = tab.bounding_boxes(css(".sheet table"))
      expect not tables.is_empty() and tables.all(it => 0.0 <= it.x <= F64(width) - it.width)
    }

    tab.set_printing(false)
  }
}

test "the work goes on, with a warning, when the browser can't save it" {
  tab = open_with(gateway())
  tab.set_storage_full(true)
  tab.click(css(".problem .small"))
  expect tab.count(css(".problem")) == 0
  expect tab.screen().contains("saved")
}

test "clicking and typing at random never breaks the page" {
  set_time_limit(120s)
  tab = open_with(gateway())
  tab.set_frame_rate(4)
  tab.run_random_steps(100)
}

test "the room to spare is that of the tightest crossing" {
  // The marigolds leave the horse 0.45 m and the guests 1.75 m, and the lights leave more.
  var plan = gateway()
  plan.set_sag(1, 100)
  _ = plan.add_route(day_1, horse_route(1000).taken_by(:guests))
  expect open_with(plan).texts(css(".all-clear"))
    == ["Nothing touches. Headroom is checked at 4 crossings, with at least 0.45 m to spare."]
}

test "the room to spare counts a string that's left up, unlit" {
  // The second day's own garland is well away from the horse.
  var plan = lit_on([(day_1, 3, 4, 140), (day_3, 3, 4, 140)])
  hang(edit plan, 1, 5, 20, day: day_2)
  _ = plan.add_route(day_2, horse_route(1000))
  tab = open_with(plan)
  tab.press("2")
  expect tab.texts(css(".all-clear"))
    == ["Nothing touches. Headroom is checked at 1 crossing, with at least 0.07 m to spare."]
}

fn checks(tab: BrowserTab) -> List<Text> { tab.texts(css(".checks > p")) }

test "on a day with only an unlit string, Checks says so, and gives its headroom" {
  var plan = hooks_at([(0, 700, 500), (2000, 700, 500)])
  for day in [day_1, day_3] { hang(edit plan, 1, 2, 140, day: day, material: fairy_lights) }
  _ = plan.add_route(day_2, Route(:horse, spot(1000, 200), spot(1000, 900)))
  tab = open_with(plan)
  tab.press("2")
  expect checks(tab) == [
    "Only unlit lights are up. Nothing touches. Headroom is checked at 1 crossing, with at least 0.07 m to spare.",
  ]
  expect tab.texts(css(".verdict"))[1] == "Bare"
  tab.click(css(".route .plain"))
  tab.click("Remove")
  expect checks(tab) == [
    "Only unlit lights are up. Nothing touches. This day has no route, so no headroom was checked.",
  ]
  expect tab.texts(css(".verdict"))[1] == "Bare"
  tab.press("4")
  expect checks(tab) == ["Nothing is hung yet. Pick String, and then two anchors."]
}

test "Checks speaks of an unlit string's headroom as it would if the string were lit" {
  // The routes pass under the string, stop short of it, or go nowhere.
  var plan = lit_on([(day_1, 3, 4, 100), (day_3, 3, 4, 100)])
  for stops in each(Routing.straight.routes, Routing.round_trip.routes, [[700, 700]], []) {
    _ = plan.add_route(day_2, Route { ..horse_route(1000), stops: stops.map(y => spot(1000, y)) })
  }

  is_alone = each(true, false)
  if not is_alone { hang(edit plan, 1, 2, 20, day: day_2) }
  tab = open_with(plan)
  tab.press("2")
  expect tab.count(css("#courtyard .unlit")) == 1
  unlit = checks(tab)

  hang(edit plan, 3, 4, 100, day: day_2, material: fairy_lights)
  other = open_with(plan)
  other.press("2")
  opening = if is_alone { "Only unlit lights are up. " } else { "" }
  expect unlit.size == 1 and unlit == checks(other).map(it => "{opening}{it}")
}
