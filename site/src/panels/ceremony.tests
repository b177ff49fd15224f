import test_tabs { BrowserTab, css }
import ../rules/example { example_plan }
import ../rules/fixtures { day_1, day_2, day_3, day_4, day_5, hang, six_poles, spot }
import ../sample { gateway, open_with, saved }

with test_tabs

test "a name that's typed stays with its own day when another is opened" {
  tab = open_with(gateway())
  tab.type("Ceremony", " Ganesh puja ")
  tab.click(css(".days strong", text: "Mehndi"))
  expect tab.texts(css(".days strong"))[..2] == ["Ganesh puja", "Mehndi"]
  expect tab.value("Ceremony") == "Mehndi"
  tab.click("After dark")
  expect saved(tab).ceremonies.map(it => it.is_after_dark) == [false, true, true, false, true]
}

test "a day can be copied to another, and then cleared by itself" {
  tab = open_with(gateway())
  tab.click(css(".days strong", text: "Sangeet"))
  expect tab.is_disabled("Clear this day")
  tab.click("Copy another day")
  tab.click("Day 1, Haldi")
  expect tab.texts(css(".verdict")) == ["1 to fix", "Bare", "1 to fix", "Bare", "Bare"]
  tab.click("Clear this day")
  expect saved(tab) == gateway()
}

fn copy_haldi(tab: BrowserTab) {
  tab.click("Copy another day")
  tab.click("Day 1, Haldi")
}

test "the baraat keeps its horse when the haldi is copied onto it, and one Undo reverses that" {
  tab = open_with(example_plan())
  copy_haldi(tab)
  expect tab.texts(css(".route strong")) == ["Groom's horse"]
  expect saved(tab).processions == example_plan().processions
  expect saved(tab).strands.count((_, strand) => strand.day == day_4) == 16
  expect tab.texts(css(".verdict"))[3] == "1 to fix"
  expect tab.texts(css(".problem .plain > span"))
    == ["P9 stands in the route of the groom's horse."]
  expect tab.is_visible(
    "This day now has the strands of day 1, and keeps its own routes. Undo brings its own strands back."
  )

  tab.click("Undo")
  expect saved(tab) == example_plan() and tab.texts(css(".verdict"))[3] == "2 to fix"
}

test "a day with no route takes the routes of the day that's copied" {
  tab = open_with(example_plan())
  tab.click(css(".days strong", text: "Reception"))
  tab.click("Clear this day")
  cleared = saved(tab)
  copy_haldi(tab)
  expect tab.texts(css(".route strong")) == ["Guests"]
  expect saved(tab).strands.count((_, strand) => strand.day == day_5) == 16
  expect tab.texts(css(".verdict"))[4] == "All clear"
  expect tab.is_visible(
    "This day now has the strands and routes of day 1. Undo brings its own back."
  )
  tab.click("Undo")
  expect saved(tab) == cleared
}

test "a route that goes nowhere is copied, and kept, like any other" {
  var plan = gateway()
  nowhere = Route(:guests, spot(350, 1185), spot(350, 1185))
  plan.set_route(1, nowhere)
  _ = plan.add_route(day_3, Route(:horse, spot(100, 100), spot(100, 100)))
  tab = open_with(plan)
  for (day, traveler) in [("2", "Guests"), ("3", "Groom's horse")] {
    tab.press(day)
    copy_haldi(tab)
    expect tab.texts(css(".route strong")) == [Text(traveler)] and tab.count(css(".nowhere")) == 1
    expect tab.is_visible("Nothing touches. This day has no route, so no headroom was checked.")
  }
}

test "a copy between two days with no route doesn't say that a route was kept or taken" {
  var plan = gateway()
  plan.remove_route(1)
  tab = open_with(plan)
  tab.click(css(".days strong", text: "Sangeet"))
  copy_haldi(tab)
  expect tab.is_visible(
    "This day now has the strands of day 1. Neither day has a route. Undo brings its own strands back."
  )
}

const unchanged = "Nothing changed. This day already has the strands of day 1."

test "a copy that changes nothing says so, though it would give the strands other ids" {
  var plan = gateway()
  removed = hang(edit plan, 1, 3, 50, day: day_5)
  plan.copy_day(day_1, day_2)
  plan.remove_strand(removed)
  tab = open_with(plan)
  tab.press("2")
  copy_haldi(tab)
  expect tab.texts(css(".toast")) == ["{unchanged} ×"]
  expect tab.is_disabled("Undo") and saved(tab) == plan
}

test "a copy that brings only a route is a change" {
  var plan = gateway()
  plan.copy_day(day_1, day_2)
  plan.remove_route(2)
  tab = open_with(plan)
  tab.press("2")
  copy_haldi(tab)
  expect saved(tab).has_any_route(day_2) and not tab.is_visible(unchanged)
}

test "a copy that changes only the order of stringing is saved, and can be undone" {
  // The second day's strands have the ids 4 and 3, which is what their copies will get.
  var plan = six_poles()
  for west in [1, 3, 5] { hang(edit plan, west, west + 1, 150) }
  hang(edit plan, 3, 4, 150, day: day_2)
  plan.remove_strand(3)
  hang(edit plan, 1, 2, 150, day: day_2)
  tab = open_with(plan)
  tab.press("2")
  copy_haldi(tab)
  expect saved(tab).strands.keys() == [1, 2, 3, 4]
  tab.click("Crew sheet")
  expect tab.texts(css(".strands tbody b")) == ["P1–P2", "P3–P4"]
  tab.click("Undo")
  expect tab.texts(css(".strands tbody b")) == ["P3–P4", "P1–P2"]
}
