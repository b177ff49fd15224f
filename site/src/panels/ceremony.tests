import test_tabs { BrowserTab, css }
import ../rules/example { example_plan }
import ../sample { gateway, open_with, saved }

with test_tabs

test "a name that's typed stays with its own day when another is opened" {
  tab = open_with(gateway())
  tab.type("Ceremony", " Ganesh puja ")
  tab.click(css(".days strong", text: "Mehndi"))
  expect tab.texts(css(".days strong"))[..2] == ["Ganesh puja", "Mehndi"]
  expect tab.value("Ceremony") == "Mehndi"
  tab.click("After dark")
  expect saved(tab).ceremonies.map(it => it.is_after_dark) == [false, true, true, false, true]
}

test "a day can be copied to another, and then cleared by itself" {
  tab = open_with(gateway())
  tab.click(css(".days strong", text: "Sangeet"))
  expect tab.is_disabled("Clear this day")
  tab.click("Copy another day")
  tab.click("Day 1, Haldi")
  expect tab.texts(css(".verdict")) == ["1 to fix", "Bare", "1 to fix", "Bare", "Bare"]
  tab.click("Clear this day")
  expect saved(tab) == gateway()
}

fn copy_haldi(tab: BrowserTab) {
  tab.click("Copy another day")
  tab.click("Day 1, Haldi")
}

test "the baraat keeps its horse when the haldi is copied onto it, and one Undo reverses that" {
  tab = open_with(example_plan())
  copy_haldi(tab)
  expect tab.texts(css(".route strong")) == ["Groom's horse"]
  expect saved(tab).processions == example_plan().processions
  expect saved(tab).strands.count((_, strand) => strand.day == 3) == 16
  expect tab.texts(css(".verdict"))[3] == "1 to fix"
  expect tab.texts(css(".problem span")) == ["P9 stands in the route of the groom's horse."]
  expect tab.is_visible(
    "This day now has the strands of day 1, and keeps its own routes. Undo brings its own strands back."
  )

  tab.click("Undo")
  expect saved(tab) == example_plan() and tab.texts(css(".verdict"))[3] == "2 to fix"
}

test "a day with no route takes the routes of the day that's copied" {
  tab = open_with(example_plan())
  tab.click(css(".days strong", text: "Reception"))
  tab.click("Clear this day")
  cleared = saved(tab)
  copy_haldi(tab)
  expect tab.texts(css(".route strong")) == ["Guests"]
  expect saved(tab).strands.count((_, strand) => strand.day == 4) == 16
  expect tab.texts(css(".verdict"))[4] == "All clear"
  expect tab.is_visible(
    "This day now has the strands and routes of day 1. Undo brings its own back."
  )
  tab.click("Undo")
  expect saved(tab) == cleared
}

test "a copy between two days with no route doesn't say that a route was kept or taken" {
  var plan = gateway()
  plan.remove_route(1)
  tab = open_with(plan)
  tab.click(css(".days strong", text: "Sangeet"))
  copy_haldi(tab)
  expect tab.is_visible(
    "This day now has the strands of day 1. Neither day has a route. Undo brings its own strands back."
  )
}
