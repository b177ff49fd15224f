// What the crew sheet says of flowers, across its chores, its table of strands and its store.
import test_tabs { css }
import ../../rules/example { example_plan }
import ../../rules/fixtures { day_1, day_2, day_3, day_4, day_5, fairy_lights, hang, six_poles }
import ../../rules/materials { Flower, Terms }
import ../../rules/plan { Day, Plan }
import ../../sample { gateway }
import ./reading { open_sheet, shown_chores, shown_store, shown_strands, shown_uses, turn_to }

with test_tabs

// Each pair is a day, and the west pole of a row that has a garland on it.
fn rows_of_marigolds(garlands: [(Day, Int)], fresh_days: Int = 2) -> Plan {
  var plan = six_poles()
  plan.supplies.flowers[:orange_marigold] = Terms { stock_length: 150, fresh_days, price: 60 }
  for (day, west) in garlands { hang(edit plan, west, west + 1, 150, day: day) }
  plan
}

// The first day has 10.58 m of every flower. They come in lengths of 1, 2, 3, 4 and 5 m, and stay
// fresh for as many days.
fn every_flower() -> Plan {
  var plan = gateway()
  plan.clear_day(day_1)
  for at, flower in Flower.all {
    plan.supplies.flowers[flower] = Terms {
      stock_length: (at + 1) * 100,
      fresh_days: at + 1,
      price: 10,
    }

    hang(edit plan, 1, 2, 150, material: :garland(flower))
  }

  plan
}

test "each garland is made of its own flower's stock lengths" {
  tab = open_sheet(every_flower(), day_1)
  expect shown_strands(tab) == [
    "P1–P2 Orange marigold 1.50 m 3.45 m 10.58 m 0.21 m at P1 0.21 m at P2 11 × 1.00 m, to be made 11 from day 1",
    "P1–P2 Yellow marigold 1.50 m 3.45 m 10.58 m 0.71 m at P1 0.71 m at P2 6 × 2.00 m, to be made 6 from day 1",
    "P1–P2 Rose 1.50 m 3.45 m 10.58 m 0.71 m at P1 0.71 m at P2 4 × 3.00 m, to be made 4 from day 1",
    "P1–P2 Jasmine 1.50 m 3.45 m 10.58 m 0.71 m at P1 0.71 m at P2 3 × 4.00 m, to be made 3 from day 1",
    "P1–P2 Mango leaf 1.50 m 3.45 m 10.58 m 2.21 m at P1 2.21 m at P2 3 × 5.00 m, to be made 3 from day 1",
  ]
}

test "the example's sheets say where each garland's lengths came from, and what's left" {
  tab = open_sheet(example_plan(), day_4)
  expect shown_strands(tab)[3..6] == [
    "H1–H2 Orange marigold 1.10 m 4.45 m 6.14 m 0.68 m at H1 0.68 m at H2 5 × 1.50 m, to be made 5 from day 3",
    "H2–H3 Orange marigold 1.10 m 4.64 m 6.79 m 0.36 m at H2 0.35 m at H3 5 × 1.50 m, to be made 5 from day 3",
    "H3–H4 Orange marigold 1.10 m 5.04 m 5.57 m 0.22 m at H3 0.21 m at H4 4 × 1.50 m, to be made 2 from day 3 2 from day 4",
  ]
  turn_to(tab, day_5)
  expect shown_store(tab) == ["Orange marigold: 20 from day 4.", "Yellow marigold: 30 from day 4."]
  expect tab.texts(css(".chores li", showing: "Throw out")) == [
    "Throw out the 20 lengths of mango leaf that came on day 2: 20 in store.",
    "Throw out the 12 lengths of orange marigold that came on day 3: 5 in H1–H2, 5 in H2–H3, 2 in H3–H4, none in store.",
    "Throw out the 7 lengths of rose that came on day 4: 7 in P12–P13, none in store.",
  ]
}

test "a garland that's given the fresher lengths stays up" {
  tab = open_sheet(rows_of_marigolds([(day_1, 1), (day_2, 3), (day_2, 5), (day_3, 3)]), day_2)
  expect shown_uses(tab)
    == ["8 × 1.50 m, to be made 8 from day 2", "8 × 1.50 m, to be made 8 from day 1"]
  turn_to(tab, day_3)
  expect shown_uses(tab) == ["8 × 1.50 m, stays up 8 from day 2"]
  expect shown_chores(tab) == [
    "Throw out the 8 lengths of orange marigold that came on day 1: 8 in P5–P6, none in store.",
    "Leave up the orange marigold: P3–P4.",
    "Take down the orange marigold: P5–P6.",
    "Take down these poles: P5, P6.",
  ]
  expect tab.is_visible("No flowers are left once this day is hung.")
  tab.click("Flowers")
  expect tab.texts(css(".delivery"))[2] == "Day 3 Sangeet Nothing to deliver"
}

test "a garland that hangs on all five days is left up and remade by turns" {
  var plan = rows_of_marigolds([(day_1, 1), (day_3, 1), (day_4, 1), (day_5, 1)])
  hang(edit plan, 2, 1, 150, day: day_2)
  tab = open_sheet(plan, day_1)
  expect tab.count(css(".chores")) == 0
  for number in [2, 4] {
    tab.press("{number}")
    expect shown_chores(tab) == ["Leave up the orange marigold: P1–P2."]
    expect shown_uses(tab) == ["8 × 1.50 m, stays up 8 from day {number - 1}"]
  }

  for (number, name) in [(3, "P2–P1"), (5, "P1–P2")] {
    tab.press("{number}")
    expect shown_chores(tab) == [
      "Throw out the 8 lengths of orange marigold that came on day {number - 2}: 8 in {name}, none in store.",
      "Take down and remake the stale orange marigold: {name}.",
    ]
  }

  tab.click("Flowers")
  expect tab.texts(css(".cost"))
    == ["₹480", "Nothing to deliver", "₹480", "Nothing to deliver", "₹480"]
}

test "of two identical garlands the first stays up, unless the next day's sag differs" {
  var plan = rows_of_marigolds([(day_1, 1), (day_1, 1), (day_2, 1)])
  tab = open_sheet(plan, day_1)
  expect tab.texts(css(".strands tbody b")) == ["P1–P2 (no. 1)", "P1–P2 (no. 2)"]
  turn_to(tab, day_2)
  expect shown_chores(tab) == [
    "Leave up the orange marigold: P1–P2 (no. 1).",
    "Take down the orange marigold: P1–P2 (no. 2).",
  ]
  expect shown_store(tab) == ["Orange marigold: 8 from day 1."]

  plan.set_sag(3, 100)
  other = open_sheet(plan, day_2)
  expect shown_chores(other) == ["Take down the orange marigold: P1–P2 (no. 1), P1–P2 (no. 2)."]
  expect shown_uses(other) == ["7 × 1.50 m, to be made 7 from day 1"]
  expect shown_store(other) == ["Orange marigold: 9 from day 1."]
}

test "older lengths wait in store while a garland stays up, until they're stale" {
  tab = open_sheet(
    rows_of_marigolds([(day_1, 1), (day_2, 1), (day_2, 3), (day_3, 3)], fresh_days: 3),
    day_3,
  )
  expect shown_uses(tab) == ["8 × 1.50 m, stays up 8 from day 2"]
  expect shown_store(tab) == ["Orange marigold: 8 from day 1."]
  turn_to(tab, day_4)
  expect shown_chores(tab) == [
    "Throw out the 8 lengths of orange marigold that came on day 1: 8 in store.",
    "Take down the orange marigold: P3–P4.",
    "Take down these poles: P3, P4.",
  ]
  expect shown_store(tab) == ["Orange marigold: 8 from day 2."]
}

test "the store is listed by day of delivery" {
  tab = open_sheet(
    rows_of_marigolds([(day_1, 1), (day_2, 1), (day_2, 3), (day_2, 5)], fresh_days: 30),
    day_5,
  )
  expect shown_store(tab) == ["Orange marigold: 8 from day 1, 16 from day 2."]
}

test "the crew is told to throw out flowers on the day after their last fresh one" {
  var plan = gateway()
  for day in [day_2, day_3] { hang(edit plan, 1, 2, 150, day: day) }
  hang(edit plan, 1, 2, 50, day: day_2, material: fairy_lights)
  tab = open_sheet(plan, day_1)
  tab.click(css(".days strong", text: "Mehndi"))
  expect shown_chores(tab) == ["Leave up the orange marigold: P1–P2."]
  expect shown_strands(tab)[1].ends_with("L1, 15.00 m, stays up")
  tab.click(css(".days strong", text: "Sangeet"))
  expect shown_chores(tab) == [
    "Throw out the 8 lengths of orange marigold that came on day 1: 8 in P1–P2, none in store.",
    "Take down and remake the stale orange marigold: P1–P2.",
    "Take down these lights: L1.",
  ]
  tab.click(css(".days strong", text: "Baraat"))
  expect shown_chores(tab)
    == ["Take down the orange marigold: P1–P2.", "Take down these poles: P1, P2."]
}

test "each delivery is thrown out by the freshness that was entered for its flower" {
  // The second day reuses the 4 lengths of rose, and has 4 more delivered.
  var plan = every_flower()
  for _ in 0..2 {
    hang(edit plan, 1, 2, 150, day: day_2, material: :garland(:rose))
  }

  tab = open_sheet(plan, day_1)
  var reminders = List<Text>()
  for name in ["Haldi", "Mehndi", "Sangeet", "Baraat", "Reception"] {
    tab.click(css(".days strong", text: name))
    for chore in shown_chores(tab) {
      if chore.starts_with("Throw") { reminders.push("{name}: {chore}") }
    }
  }

  expect reminders == [
    "Mehndi: Throw out the 11 lengths of orange marigold that came on day 1: 11 in P1–P2, none in store.",
    "Sangeet: Throw out the 6 lengths of yellow marigold that came on day 1: 6 in store.",
    "Baraat: Throw out the 4 lengths of rose that came on day 1: 4 in store.",
    "Reception: Throw out the 3 lengths of jasmine that came on day 1: 3 in store.",
    "Reception: Throw out the 4 lengths of rose that came on day 2: 4 in store.",
  ]
}

test "only the stale lengths of a garland are thrown out" {
  var plan = six_poles()
  hang(edit plan, 1, 3, 50)
  for day in [day_2, day_3] { hang(edit plan, 1, 2, 150, day: day) }
  tab = open_sheet(plan, day_1)
  expect shown_strands(tab) == [
    "P1–P3 Orange marigold 0.50 m 4.45 m 4.17 m 0.17 m at P1 0.16 m at P3 3 × 1.50 m, to be made 3 from day 1",
  ]
  turn_to(tab, day_2)
  expect shown_uses(tab) == ["8 × 1.50 m, to be made 3 from day 1 5 from day 2"]
  turn_to(tab, day_3)
  expect shown_chores(tab) == [
    "Throw out the 3 lengths of orange marigold that came on day 1: 3 in P1–P2, none in store.",
    "Take down and remake the stale orange marigold: P1–P2.",
  ]
  expect shown_uses(tab) == ["8 × 1.50 m, to be made 5 from day 2 3 from day 3"]
  tab.click("Flowers")
  expect tab.texts(css(".totals"))[0].starts_with("11 stock lengths for ₹660.")
}

test "a delivery that's partly in a garland and partly in store is thrown out from both" {
  var plan = six_poles()
  hang(edit plan, 1, 2, 150)
  hang(edit plan, 1, 2, 100, day: day_2)
  tab = open_sheet(plan, day_2)
  expect shown_store(tab) == ["Orange marigold: 1 from day 1."]
  turn_to(tab, day_3)
  expect shown_chores(tab)[0]
    == "Throw out the 8 lengths of orange marigold that came on day 1: 7 in P1–P2, 1 in store."
}
