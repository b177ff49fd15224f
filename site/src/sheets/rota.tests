import test_tabs { BrowserTab, css }
import ../rules/fixtures { add_pole, empty_plan, fairy_lights, hang }
import ../rules/plan { Day }
import ../sample { enter, gateway, open_with }

with test_tabs

// The first day's 10.07 m of fairy lights stay for two more days, and then move to a 4 m span.
fn open_rota() -> BrowserTab {
  var plan = gateway()
  hang(edit plan, 2, 1, 50, day: 1, material: fairy_lights)
  hang(edit plan, 1, 2, 100, day: 2, material: fairy_lights)
  hang(edit plan, 1, 3, 40, day: 3, material: fairy_lights)
  hang(edit plan, 1, 3, 40, day: 1, material: :lights(:festoon))
  tab = open_with(plan)
  tab.click("Lights")
  tab
}

test "each string's row says where it is on each day, and how it got there" {
  tab = open_rota()
  expect tab.texts(css("tbody tr")) == [
    "L1 Fairy lights 15.00 m New P1–P2 Stays up P1–P2 Stays up, new sag P1–P2 Reused P1–P3 Take down",
    "L2 Festoon bulbs 5.00 m Not up New P1–P3 Take down Not up Not up",
  ]
  expect tab.texts(css(".totals")) == ["2 strings for 5 strands over the five days."]
  expect tab.texts(css(".changeover")) == [
    "Day 1 Haldi New 1",
    "Day 2 Mehndi New 1 Stays up 1",
    "Day 3 Sangeet Stays up, new sag 1 Take down 1",
    "Day 4 Baraat Reused 1",
    "Day 5 Reception Take down 1",
  ]
}

test "with shorter steps, the first string is bought to reach on the third day" {
  tab = open_rota()
  expect tab.texts(css(".kit li")) == ["Fairy lights: 1 × 15.00 m", "Festoon bulbs: 1 × 5.00 m"]
  enter(tab, "Strings come in steps of", "0.6")
  expect tab.texts(css(".kit li")) == ["Fairy lights: 1 × 10.80 m", "Festoon bulbs: 1 × 4.20 m"]
}

// The lights are 4.17 m long on the first day, and 5.99 m long on this one.
fn open_deeper_on(day: Day) -> BrowserTab {
  var plan = empty_plan()
  for x in [800, 1200] { _ = add_pole(edit plan, x, 700, 500) }
  hang(edit plan, 1, 2, 50, material: fairy_lights)
  hang(edit plan, 1, 2, 200, day: day, material: fairy_lights)
  tab = open_with(plan)
  tab.click("Lights")
  tab
}

test "one string does for a shallow strand and a deep one on the next day, and isn't swapped" {
  tab = open_deeper_on(1)
  expect tab.texts(css("tbody tr"))
    == ["L1 Fairy lights 10.00 m New P1–P2 Stays up, new sag P1–P2 Take down Not up Not up"]
  tab.click("Crew sheet")
  tab.click(css(".days strong", text: "Mehndi"))
  expect tab.count(css(".chores")) == 0
  expect tab.texts(css(".strands tbody tr"))
    == ["P1–P2 Fairy lights 2.00 m 2.97 m 5.99 m L1, stays up, new sag"]
}

test "one string does for both with a bare day between them" {
  expect open_deeper_on(2).texts(css("tbody tr"))
    == ["L1 Fairy lights 10.00 m New P1–P2 Take down Reused P1–P2 Take down Not up"]
}

test "every string is listed, however many there are" {
  var plan = gateway()
  for _ in 0..59 { hang(edit plan, 1, 3, 40, material: fairy_lights) }
  tab = open_with(plan)
  tab.click("Lights")
  expect tab.count(css("tbody tr")) == 60
  expect tab.texts(css(".kit li")) == ["Fairy lights: 59 × 5.00 m, 1 × 15.00 m"]
}

test "with no lights there are no strings" {
  tab = open_with(empty_plan())
  tab.click("Lights")
  expect tab.is_visible("No lights are hung yet.")
}
