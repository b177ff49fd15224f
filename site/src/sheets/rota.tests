import test_tabs { BrowserTab, css, open_tab }
import ../rules/fixtures {
  add_pole, day_1, day_2, day_3, day_4, empty_plan, fairy_lights, hang, lit_on,
  ten_meters_of_lights,
}
import ../rules/plan { Day }
import ../sample { enter, gateway, open_with, saved }

with test_tabs

// The first day's 10.07 m of fairy lights stay for two more days, and then move to a 4 m span.
fn open_rota() -> BrowserTab {
  var plan = gateway()
  hang(edit plan, 2, 1, 50, day: day_2, material: fairy_lights)
  hang(edit plan, 1, 2, 100, day: day_3, material: fairy_lights)
  hang(edit plan, 1, 3, 40, day: day_4, material: fairy_lights)
  hang(edit plan, 1, 3, 40, day: day_2, material: :lights(:festoon))
  tab = open_with(plan)
  tab.click("Lights")
  tab
}

test "each string's row says where it is on each day, and how it got there" {
  tab = open_rota()
  expect tab.texts(css("tbody tr")) == [
    "L1 Fairy lights 15.00 m New P1–P2 Stays up P1–P2 Stays up, new sag P1–P2 Reused P1–P3 Take down",
    "L2 Festoon bulbs 5.00 m Not up New P1–P3 Take down Not up Not up",
  ]
  expect tab.texts(css(".totals")) == ["2 strings for 5 strands over the five days."]
  expect tab.texts(css(".day-steps")) == [
    "Day 1 Haldi New 1",
    "Day 2 Mehndi New 1 Stays up 1",
    "Day 3 Sangeet Stays up, new sag 1 Take down 1",
    "Day 4 Baraat Reused 1",
    "Day 5 Reception Take down 1",
  ]
}

test "with shorter steps, the first string is bought to reach on the third day" {
  tab = open_rota()
  expect tab.texts(css(".kit li")) == ["Fairy lights: 1 × 15.00 m", "Festoon bulbs: 1 × 5.00 m"]
  enter(tab, "Strings come in steps of", "0.6")
  expect tab.texts(css(".kit li")) == ["Fairy lights: 1 × 10.80 m", "Festoon bulbs: 1 × 4.20 m"]
}

// The lights are 4.17 m long on the first day, and 5.99 m long on this one.
fn open_deeper_on(day: Day) -> BrowserTab {
  var plan = empty_plan()
  for x in [800, 1200] { _ = add_pole(edit plan, x, 700, 500) }
  hang(edit plan, 1, 2, 50, material: fairy_lights)
  hang(edit plan, 1, 2, 200, day: day, material: fairy_lights)
  tab = open_with(plan)
  tab.click("Lights")
  tab
}

test "one string does for a shallow strand and a deep one on the next day, and isn't swapped" {
  tab = open_deeper_on(day_2)
  expect tab.texts(css("tbody tr"))
    == ["L1 Fairy lights 10.00 m New P1–P2 Stays up, new sag P1–P2 Take down Not up Not up"]
  tab.click("Crew sheet")
  tab.click(css(".days strong", text: "Mehndi"))
  expect tab.count(css(".chores")) == 0
  expect tab.texts(css(".strands tbody tr")) == [
    "P1–P2 Fairy lights 2.00 m 2.97 m 5.99 m 0.00 m at P1 4.01 m at P2 L1, 10.00 m, stays up, new sag",
  ]
}

test "one string does for both with a bare day between them" {
  expect open_deeper_on(day_3).texts(css("tbody tr"))
    == ["L1 Fairy lights 10.00 m New P1–P2 Take down Reused P1–P2 Take down Not up"]
}

test "the example needs 7 fairy strings, 6 festoon and 4 colored" {
  tab = open_tab("/")
  tab.click("Lights")
  expect tab.texts(css(".kit li")) == [
    "Fairy lights: 1 × 5.00 m, 6 × 10.00 m",
    "Festoon bulbs: 3 × 10.00 m, 3 × 15.00 m",
    "Colored bulbs: 1 × 10.00 m, 3 × 15.00 m",
  ]
  expect tab.texts(css("tbody tr")) == [
    "L1 Fairy lights 10.00 m Not up New H2–H3 Stays up H2–H3 Stays up, unlit H2–H3 Stays up H2–H3",
    "L2 Fairy lights 10.00 m Not up New H6–H7 Stays up H6–H7 Stays up, unlit H6–H7 Stays up H6–H7",
    "L3 Fairy lights 10.00 m Not up New H1–H2 Stays up H1–H2 Stays up, unlit H1–H2 Stays up H1–H2",
    "L4 Fairy lights 10.00 m Not up New H7–H8 Stays up H7–H8 Stays up, unlit H7–H8 Stays up H7–H8",
    "L5 Fairy lights 10.00 m Not up New H3–H4 Stays up H3–H4 Stays up H3–H4 Stays up H3–H4",
    "L6 Fairy lights 10.00 m Not up New H5–H6 Stays up H5–H6 Stays up H5–H6 Stays up H5–H6",
    "L7 Fairy lights 5.00 m Not up New H4–H5 Stays up H4–H5 Stays up H4–H5 Stays up H4–H5",
    "L8 Festoon bulbs 15.00 m Not up Not up New H1–P9 Reused H6–P11 Reused H2–P10",
    "L9 Colored bulbs 15.00 m Not up Not up New H8–P9 Take down Not up",
    "L10 Festoon bulbs 15.00 m Not up Not up New H7–P9 Take down Reused H7–P11",
    "L11 Colored bulbs 15.00 m Not up Not up New H2–P9 Take down Not up",
    "L12 Festoon bulbs 15.00 m Not up Not up New H3–P9 Take down Reused H8–P13",
    "L13 Colored bulbs 15.00 m Not up Not up New H6–P9 Take down Not up",
    "L14 Festoon bulbs 10.00 m Not up Not up New H5–P9 Reused H5–H7 Reused H1–P12",
    "L15 Colored bulbs 10.00 m Not up Not up New H4–P9 Take down Not up",
    "L16 Festoon bulbs 10.00 m Not up Not up Not up Not up New H4–P10",
    "L17 Festoon bulbs 10.00 m Not up Not up Not up Not up New H5–P11",
  ]
}

test "the baraat's card counts the four strings that stay up, unlit" {
  tab = open_tab("/")
  tab.click("Lights")
  expect tab.texts(css(".day-steps"))[3..] == [
    "Day 4 Baraat Stays up 3 Stays up, unlit 4 Reused 2 Take down 6",
    "Day 5 Reception New 2 Stays up 7 Reused 4",
  ]
  expect tab.texts(css(".totals")) == ["17 strings for 40 strands over the five days."]
}

test "a string waits for a later strand until that's removed, and Undo brings the wait back" {
  waiting: List<Text> = [
    "L1 Fairy lights 10.00 m New H1–H2 Stays up, unlit H1–H2 Stays up, unlit H1–H2 Stays up H1–H2 Take down",
  ]
  tab = open_with(lit_on([(day_1, 1, 2, 50), (day_4, 2, 1, 50)]))
  tab.click("Lights")
  expect tab.texts(css("tbody tr")) == waiting
  expect tab.texts(css(".day-steps"))[1] == "Day 2 Mehndi Stays up, unlit 1"
  tab.click("Design")
  tab.press("4")
  tab.click(css(".lengths summary"))
  tab.click(css(".strand-row"))
  tab.click("Remove")
  tab.click("Lights")
  expect tab.texts(css("tbody tr"))
    == ["L1 Fairy lights 10.00 m New H1–H2 Take down Not up Not up Not up"]
  tab.click("Undo")
  expect tab.texts(css("tbody tr")) == waiting
}

test "every string is listed, however many there are" {
  var plan = gateway()
  for _ in 0..59 { hang(edit plan, 1, 3, 40, material: fairy_lights) }
  tab = open_with(plan)
  tab.click("Lights")
  expect tab.count(css("tbody tr")) == 60
  expect tab.texts(css(".kit li")) == ["Fairy lights: 59 × 5.00 m, 1 × 15.00 m"]
}

test "with no lights there are no strings" {
  tab = open_with(empty_plan())
  tab.click("Lights")
  expect tab.is_visible("No lights are hung yet.")
}

test "a string is bought to reach its strand and both allowances" {
  tab = open_with(ten_meters_of_lights())
  tab.click("Lights")
  enter(tab, "Allowance to tie each end", "2.01")
  expect tab.texts(css(".kit li")) == ["Fairy lights: 1 × 10.00 m"] and tab.is_disabled("Undo")
  enter(tab, "Allowance to tie each end", "0.25")
  expect tab.texts(css(".kit li")) == ["Fairy lights: 1 × 15.00 m"]
  expect saved(tab).supplies.light_allowance == 25
  tab.click("Undo")
  expect saved(tab) == ten_meters_of_lights()
}
