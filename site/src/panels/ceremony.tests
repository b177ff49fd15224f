import test_tabs { css }
import ../sample { gateway, open_with, saved }

with test_tabs

test "a name that's typed stays with its own day when another is opened" {
  tab = open_with(gateway())
  tab.type("Ceremony", " Ganesh puja ")
  tab.click(css(".days strong", text: "Mehndi"))
  expect tab.texts(css(".days strong"))[..2] == ["Ganesh puja", "Mehndi"]
  expect tab.value("Ceremony") == "Mehndi"
  tab.click("After dark")
  expect saved(tab).ceremonies.map(it => it.is_after_dark) == [false, true, true, false, true]
}

test "a day can be copied to another, and then cleared by itself" {
  tab = open_with(gateway())
  tab.click(css(".days strong", text: "Sangeet"))
  expect tab.is_disabled("Clear this day")
  tab.click("Copy another day")
  tab.click("Day 1, Haldi")
  expect tab.texts(css(".verdict")) == ["1 to fix", "Bare", "1 to fix", "Bare", "Bare"]
  tab.click("Clear this day")
  expect saved(tab) == gateway()
}
