import test_tabs { css }
import ../rules/fixtures { fairy_lights, hang }
import ../sample { gateway, open_with }

with test_tabs

test "the sheet has the day's problems, its anchors in use and its strands" {
  tab = open_with(gateway())
  tab.click("Crew sheet")
  expect tab.texts(css(".sheet .alert")) == [
    "Too low for the groom's horse. Orange marigold P1–P2 leaves 3.45 m, and the route needs 3.50 m.",
  ]
  expect tab.texts(css(".anchors tbody tr"))
    == ["P1 5.00 m 5.00 m 7.00 m", "P2 5.00 m 15.00 m 7.00 m"]
  expect tab.texts(css(".strands tbody tr")) == [
    "P1–P2 Orange marigold 1.50 m 3.45 m 10.58 m 8 × 1.50 m",
    "P1–P2 Fairy lights 0.50 m 4.47 m 10.07 m L1, new",
  ]
}

test "the crew is told to throw out flowers on the day after their last fresh one" {
  var plan = gateway()
  for day in [1, 2] { hang(edit plan, 1, 2, 150, day: day) }
  hang(edit plan, 1, 2, 50, day: 1, material: fairy_lights)
  tab = open_with(plan)
  tab.click("Crew sheet")
  tab.click(css(".days strong", text: "Mehndi"))
  expect tab.count(css(".chores")) == 0
  expect tab.texts(css(".strands tbody tr"))[1].ends_with("L1, stays up")
  tab.click(css(".days strong", text: "Sangeet"))
  expect tab.texts(css(".chores li")) == [
    "Throw out the orange marigold that came on day 1: 8 lengths.",
    "Take down these lights: L1.",
  ]
  tab.click(css(".days strong", text: "Baraat"))
  expect tab.texts(css(".chores li")) == ["Take down these poles: P1, P2."]
}
