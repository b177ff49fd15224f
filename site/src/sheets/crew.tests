import random
import test_tabs { BoundingBox, BrowserTab, css, open_tab }
import extra/gestures { Placement }
import ../rules/catenary { Curve }
import ../rules/example { example_plan }
import ../rules/fixtures {
  add_pole, canopy, day_1, day_2, day_3, day_4, day_5, empty_plan, fairy_lights, hang, hooks_at,
  horse_route, lit_on, marigold, six_poles, spot,
}
import ../rules/materials { Flower, Terms }
import ../rules/plan { Day, Plan, Sag, Strand, day_count }
import ../rules/space { Point }
import ../rules/yard { Anchor, AnchorKind, Compass, Yard }
import ../sample { gateway, headroom_warning, open_with }
import ../scene/camera { Camera, from_above }
import ../words { Meters, meters }

with test_tabs

test "the sheet has the day's problems, its anchors in use and its strands" {
  tab = open_with(gateway())
  tab.click("Crew sheet")
  expect tab.texts(css(".sheet .alert")) == [
    "Too low for the groom's horse. Orange marigold P1–P2 leaves 3.45 m, and the route needs 3.50 m.",
  ]
  expect tab.texts(css(".anchors tbody tr"))
    == ["P1 5.00 m 5.00 m 7.00 m", "P2 5.00 m 15.00 m 7.00 m"]
  expect tab.texts(css(".strands tbody tr")) == [
    "P1–P2 Orange marigold 1.50 m 3.45 m 10.58 m 0.71 m at P1 0.71 m at P2 8 × 1.50 m, to be made 8 from day 1",
    "P1–P2 Fairy lights 0.50 m 4.47 m 10.07 m 0.00 m at P1 4.93 m at P2 L1, 15.00 m, new",
  ]
}

test "the crew is told to throw out flowers on the day after their last fresh one" {
  var plan = gateway()
  for day in [day_2, day_3] { hang(edit plan, 1, 2, 150, day: day) }
  hang(edit plan, 1, 2, 50, day: day_2, material: fairy_lights)
  tab = open_with(plan)
  tab.click("Crew sheet")
  tab.click(css(".days strong", text: "Mehndi"))
  expect tab.texts(css(".chores li")) == ["Leave up the orange marigold: P1–P2."]
  expect tab.texts(css(".strands tbody tr"))[1].ends_with("L1, 15.00 m, stays up")
  tab.click(css(".days strong", text: "Sangeet"))
  expect tab.texts(css(".chores li")) == [
    "Throw out the 8 lengths of orange marigold that came on day 1: 8 in P1–P2, none in store.",
    "Take down and remake the stale orange marigold: P1–P2.",
    "Take down these lights: L1.",
  ]
  tab.click(css(".days strong", text: "Baraat"))
  expect tab.texts(css(".chores li"))
    == ["Take down the orange marigold: P1–P2.", "Take down these poles: P1, P2."]
}

test "the sheet says that sag is measured halfway across" {
  tab = open_with(gateway())
  tab.click("Crew sheet")
  expect tab.texts(css(".sheet hgroup p"))
    == ["Sag is measured halfway across, down from a straight line between the two anchors."]
}

const how_to_tie = "Go by the sag. The spare is what's supplied less the strand's length. Start by "
  + "winding that much on each anchor, counting the knot, and then take up more until the sag is "
  + "right. With just the spares wound, a taut strand can hang lower than was checked."

test "the sheet gives the spare of the baraat's P10–P11, and says what to do with it" {
  tab = open_tab("/")
  tab.click("Crew sheet")
  expect tab.texts(css(".strands tbody tr", showing: "P10–P11"))[0]
    .contains(" 6.35 m 0.58 m at P10 0.57 m at P11 5 × 1.50 m")
  expect tab.texts(css(".hanging > p")) == [how_to_tie]
}

test "for a taut garland over the horse, the sheet says to go by the sag, on paper too" {
  var plan = hooks_at([(0, 700, 365), (2000, 700, 365)])
  hang(edit plan, 1, 2, 10)
  _ = plan.add_route(day_1, horse_route(1000))
  tab = open_sheet(plan, day_1)
  expect tab.texts(css(".verdict"))[0] == "All clear"
  for is_printing in [false, true] {
    tab.set_printing(is_printing)
    expect tab.texts(css(".strands tbody tr")) == [
      "H1–H2 Orange marigold 0.10 m 3.50 m 20.01 m 0.50 m at H1 0.49 m at H2 14 × 1.50 m, to be made 14 from day 1",
    ]
    expect tab.is_visible(how_to_tie)
  }
}

test "the sheet gives the length of the string for the baraat's H3–H4" {
  expect open_sheet(example_plan(), day_4).texts(css(".strands tbody tr"))[0]
    == "H3–H4 Fairy lights 0.40 m 5.74 m 5.06 m 0.00 m at H3 4.94 m at H4 L5, 10.00 m, stays up"
}

test "measuring where the sheet says to gives a strand's sag, however steep it is" {
  tab = open_with(gateway())
  tab.click("Crew sheet")
  expect tab.has_text(css(".sheet hgroup"), "halfway across")
  for rise in 0..=700 by 100 {
    for sag in [5.0, 50.0, 300.0] {
      curve = Curve(
        Point { x: 0.0, y: 0.0, z: 100.0 },
        Point { x: 400.0, y: 0.0, z: 100.0 + F64(rise) },
        sag,
      )
      point = curve.point_across(0.5)
      line_height = 100.0 + F64(rise) * point.x / 400.0
      expect (line_height - point.z).is_near(sag, 0.5)
    }
  }
}

// One column of What to hang, in centimeters.
fn figures_under(tab: BrowserTab, column: Int) -> List<Int> {
  tab.texts(css(".strands tbody tr > :nth-child({column})"))
    .map(cell => Meters.read(cell.cut(' ').0)?.units else panic("it's not a figure"))
}

// The greatest whole sag that a strand of this length can hang with.
fn sag_with(plan: Plan, strand: Strand, length: Int) -> Int {
  (from, to) = (plan.anchor(strand.from).tip(), plan.anchor(strand.to).tip())
  var sag = 0
  while Curve(from, to, F64(sag + 1)).length <= F64(length) { sag += 1 }
  sag
}

test "a crew that does as the sheet says hangs each strand with the sag that was checked" {
  // The spans are short and long, level and steep, and each is hung from taut to deep.
  var plan = hooks_at([(0, 700, 700), (0, 900, 700), (2000, 700, 700), (600, 0, 400)])
  for to in 2..=4 {
    for sag in [5, 10, 40, 300] {
      for material in [marigold, fairy_lights] { hang(edit plan, 1, to, sag, material: material) }
    }
  }

  tab = open_sheet(plan, day_1)
  expect tab.has_text(css(".hanging > p"), "take up more until the sag is right")
  (sags, lengths) = (figures_under(tab, 3), figures_under(tab, 5))
  for at, strand in plan.strands.values() {
    // Winding the spares leaves the listed length. More can be taken up, but none is let out.
    wound = sag_with(plan, strand, lengths[at])
    expect min(wound, sags[at]) == strand.sag
  }
}

test "every problem is on the sheet" {
  var plan = gateway()
  plan.set_sag(2, 200)
  tab = open_with(plan)
  tab.click("Crew sheet")
  expect tab.texts(css(".sheet .alert")) == [
    "Too low for the groom's horse. Orange marigold P1–P2 leaves 3.45 m, and the route needs 3.50 m.",
    "Too low for the groom's horse. Fairy lights P1–P2 leaves 2.97 m, and the route needs 3.50 m.",
  ]
}

test "a day with strands and no route says that headroom wasn't checked, on paper too" {
  var plan = example_plan()
  plan.remove_route(plan.routes_on(day_4)[0])
  plan.clear_day(day_5)
  tab = open_with(plan)
  tab.click("Crew sheet")
  expect tab.is_visible(headroom_warning) and tab.count(css(".sheet .alert.danger")) == 1
  tab.click("Design")
  tab.click(css(".problem .small"))
  tab.click("Crew sheet")
  tab.set_printing(true)
  expect tab.texts(css(".sheet .alert")) == [headroom_warning]
  tab.set_printing(false)
  for name in ["Haldi", "Reception"] {
    tab.click(css(".days strong", text: name))
    expect tab.count(css(".sheet .alert")) == 0
  }
}

test "a pole that's no longer needed comes down, but a hook stays" {
  var plan = gateway()
  plan.clear_day(day_1)
  hook = plan.add_anchor(Anchor { kind: :hook, spot: spot(0, 700), height: 500 })
  for pole in [1, 3] { hang(edit plan, hook, pole, 50) }
  hang(edit plan, 1, 2, 50, day: day_2)
  tab = open_with(plan)
  tab.click("Crew sheet")
  tab.click(css(".days strong", text: "Mehndi"))
  expect tab.texts(css(".chores li"))
    == ["Take down the orange marigold: H4–P1, H4–P3.", "Take down these poles: P3."]
}

// The first day has 10.58 m of every flower. They come in lengths of 1, 2, 3, 4 and 5 m, and stay
// fresh for as many days.
fn every_flower() -> Plan {
  var plan = gateway()
  plan.clear_day(day_1)
  for at, flower in Flower.all {
    plan.supplies.flowers[flower] = Terms {
      stock_length: (at + 1) * 100,
      fresh_days: at + 1,
      price: 10,
    }

    hang(edit plan, 1, 2, 150, material: :garland(flower))
  }

  plan
}

test "each garland is made of its own flower's stock lengths" {
  tab = open_with(every_flower())
  tab.click("Crew sheet")
  expect tab.texts(css(".strands tbody tr")) == [
    "P1–P2 Orange marigold 1.50 m 3.45 m 10.58 m 0.21 m at P1 0.21 m at P2 11 × 1.00 m, to be made 11 from day 1",
    "P1–P2 Yellow marigold 1.50 m 3.45 m 10.58 m 0.71 m at P1 0.71 m at P2 6 × 2.00 m, to be made 6 from day 1",
    "P1–P2 Rose 1.50 m 3.45 m 10.58 m 0.71 m at P1 0.71 m at P2 4 × 3.00 m, to be made 4 from day 1",
    "P1–P2 Jasmine 1.50 m 3.45 m 10.58 m 0.71 m at P1 0.71 m at P2 3 × 4.00 m, to be made 3 from day 1",
    "P1–P2 Mango leaf 1.50 m 3.45 m 10.58 m 2.21 m at P1 2.21 m at P2 3 × 5.00 m, to be made 3 from day 1",
  ]
}

test "each delivery is thrown out by the freshness that was entered for its flower" {
  // The second day reuses the 4 lengths of rose, and has 4 more delivered.
  var plan = every_flower()
  for _ in 0..2 {
    hang(edit plan, 1, 2, 150, day: day_2, material: :garland(:rose))
  }

  tab = open_with(plan)
  tab.click("Crew sheet")
  var reminders = List<Text>()
  for name in ["Haldi", "Mehndi", "Sangeet", "Baraat", "Reception"] {
    tab.click(css(".days strong", text: name))
    for chore in tab.texts(css(".chores li")) {
      if chore.starts_with("Throw") { reminders.push("{name}: {chore}") }
    }
  }

  expect reminders == [
    "Mehndi: Throw out the 11 lengths of orange marigold that came on day 1: 11 in P1–P2, none in store.",
    "Sangeet: Throw out the 6 lengths of yellow marigold that came on day 1: 6 in store.",
    "Baraat: Throw out the 4 lengths of rose that came on day 1: 4 in store.",
    "Reception: Throw out the 3 lengths of jasmine that came on day 1: 3 in store.",
    "Reception: Throw out the 4 lengths of rose that came on day 2: 4 in store.",
  ]
}

test "each strand of lights is told its own string, on each day" {
  // The longer span of the first day gets L1. On the second day, L1 moves and L2 stays.
  var plan = gateway()
  plan.clear_day(day_1)
  for day in [day_1, day_2] { hang(edit plan, 1, 3, 40, day: day, material: fairy_lights) }
  hang(edit plan, 2, 3, 40, material: fairy_lights)
  hang(edit plan, 1, 2, 40, day: day_2, material: fairy_lights)
  tab = open_with(plan)
  tab.click("Crew sheet")
  expect tab.texts(css(".strands tbody td:last-child")) == ["L2, 5.00 m, new", "L1, 15.00 m, new"]
  tab.click(css(".days strong", text: "Mehndi"))
  expect tab.texts(css(".strands tbody td:last-child"))
    == ["L2, 5.00 m, stays up", "L1, 15.00 m, reused"]
}

test "a fresh garland that's in the next day's route is taken down, and so is a string that moves" {
  // The marigolds are too low for the horse, which only comes on the second day.
  var plan = gateway()
  plan.remove_route(1)
  _ = plan.add_route(day_2, horse_route(1000))
  hang(edit plan, 1, 3, 40, day: day_2, material: fairy_lights)
  hang(edit plan, 2, 3, 40, day: day_2, material: :garland(:rose))
  tab = open_with(plan)
  tab.click("Crew sheet")
  tab.click(css(".days strong", text: "Mehndi"))
  expect tab.texts(css(".chores li"))
    == ["Take down the orange marigold: P1–P2.", "Take down these lights, to hang elsewhere: L1."]
}

test "lights that come from the store are in no list to take down" {
  tab = open_tab("/")
  tab.click("Crew sheet")
  tab.click(css(".days strong", text: "Reception"))
  expect tab.texts(css(".chores li", showing: "lights"))
    == ["Take down these lights, to hang elsewhere: L8, L14."]
  uses = tab.texts(css(".strands tbody td:last-child"))
  for number in 1..=4 { expect uses.has("L{number}, 10.00 m, stays up") }
  for number in [10, 12] { expect uses.has("L{number}, 15.00 m, reused") }
}

test "the anchors' last column is on the paper" {
  // This is as wide as A4 is between its margins.
  tab = open_tab("/")
  tab.click("Crew sheet")
  tab.resize(718, 1046)
  tab.set_printing(true)
  anchors = tab.bounding_box(css(".anchors table"))
  expect anchors.x + anchors.width <= 718.0
}

fn open_sheet(plan: Plan, day: Day) -> BrowserTab {
  tab = open_with(plan)
  tab.click("Crew sheet")
  tab.press("{day + 1}")
  tab
}

fn shown_uses(tab: BrowserTab) -> List<Text> { tab.texts(css(".strands tbody td:last-child")) }

fn shown_chores(tab: BrowserTab) -> List<Text> { tab.texts(css(".chores li")) }

fn shown_store(tab: BrowserTab) -> List<Text> { tab.texts(css(".store li")) }

// Each pair is a day, and the west pole of a row that has a garland on it.
fn rows_of_marigolds(garlands: [(Day, Int)], fresh_days: Int = 2) -> Plan {
  var plan = six_poles()
  plan.supplies.flowers[:orange_marigold] = Terms { stock_length: 150, fresh_days, price: 60 }
  for (day, west) in garlands { hang(edit plan, west, west + 1, 150, day: day) }
  plan
}

test "the example's sheets say where each garland's lengths came from, and what's left" {
  tab = open_sheet(example_plan(), day_4)
  expect tab.texts(css(".strands tbody tr"))[3..6] == [
    "H1–H2 Orange marigold 1.10 m 4.45 m 6.14 m 0.68 m at H1 0.68 m at H2 5 × 1.50 m, to be made 5 from day 3",
    "H2–H3 Orange marigold 1.10 m 4.64 m 6.79 m 0.36 m at H2 0.35 m at H3 5 × 1.50 m, to be made 5 from day 3",
    "H3–H4 Orange marigold 1.10 m 5.04 m 5.57 m 0.22 m at H3 0.21 m at H4 4 × 1.50 m, to be made 2 from day 3 2 from day 4",
  ]
  tab.press("5")
  expect shown_store(tab) == ["Orange marigold: 20 from day 4.", "Yellow marigold: 30 from day 4."]
  expect tab.texts(css(".chores li", showing: "Throw out")) == [
    "Throw out the 20 lengths of mango leaf that came on day 2: 20 in store.",
    "Throw out the 12 lengths of orange marigold that came on day 3: 5 in H1–H2, 5 in H2–H3, 2 in H3–H4, none in store.",
    "Throw out the 7 lengths of rose that came on day 4: 7 in P12–P13, none in store.",
  ]
}

test "a garland that's given the fresher lengths stays up" {
  tab = open_sheet(rows_of_marigolds([(day_1, 1), (day_2, 3), (day_2, 5), (day_3, 3)]), day_2)
  expect shown_uses(tab)
    == ["8 × 1.50 m, to be made 8 from day 2", "8 × 1.50 m, to be made 8 from day 1"]
  tab.press("3")
  expect shown_uses(tab) == ["8 × 1.50 m, stays up 8 from day 2"]
  expect shown_chores(tab) == [
    "Throw out the 8 lengths of orange marigold that came on day 1: 8 in P5–P6, none in store.",
    "Leave up the orange marigold: P3–P4.",
    "Take down the orange marigold: P5–P6.",
    "Take down these poles: P5, P6.",
  ]
  expect tab.is_visible("No flowers are left once this day is hung.")
  tab.click("Flowers")
  expect tab.texts(css(".delivery"))[2] == "Day 3 Sangeet Nothing to deliver"
}

test "older lengths wait in store while a garland stays up, until they're stale" {
  tab = open_sheet(
    rows_of_marigolds([(day_1, 1), (day_2, 1), (day_2, 3), (day_3, 3)], fresh_days: 3),
    day_3,
  )
  expect shown_uses(tab) == ["8 × 1.50 m, stays up 8 from day 2"]
  expect shown_store(tab) == ["Orange marigold: 8 from day 1."]
  tab.press("4")
  expect shown_chores(tab) == [
    "Throw out the 8 lengths of orange marigold that came on day 1: 8 in store.",
    "Take down the orange marigold: P3–P4.",
    "Take down these poles: P3, P4.",
  ]
  expect shown_store(tab) == ["Orange marigold: 8 from day 2."]
}

test "the store is listed by day of delivery" {
  tab = open_sheet(
    rows_of_marigolds([(day_1, 1), (day_2, 1), (day_2, 3), (day_2, 5)], fresh_days: 30),
    day_5,
  )
  expect shown_store(tab) == ["Orange marigold: 8 from day 1, 16 from day 2."]
}

test "a garland that hangs on all five days is left up and remade by turns" {
  var plan = rows_of_marigolds([(day_1, 1), (day_3, 1), (day_4, 1), (day_5, 1)])
  hang(edit plan, 2, 1, 150, day: day_2)
  tab = open_sheet(plan, day_1)
  expect tab.count(css(".chores")) == 0
  for number in [2, 4] {
    tab.press("{number}")
    expect shown_chores(tab) == ["Leave up the orange marigold: P1–P2."]
    expect shown_uses(tab) == ["8 × 1.50 m, stays up 8 from day {number - 1}"]
  }

  for (number, name) in [(3, "P2–P1"), (5, "P1–P2")] {
    tab.press("{number}")
    expect shown_chores(tab) == [
      "Throw out the 8 lengths of orange marigold that came on day {number - 2}: 8 in {name}, none in store.",
      "Take down and remake the stale orange marigold: {name}.",
    ]
  }

  tab.click("Flowers")
  expect tab.texts(css(".cost"))
    == ["₹480", "Nothing to deliver", "₹480", "Nothing to deliver", "₹480"]
}

test "only the stale lengths of a garland are thrown out" {
  var plan = six_poles()
  hang(edit plan, 1, 3, 50)
  for day in [day_2, day_3] { hang(edit plan, 1, 2, 150, day: day) }
  tab = open_sheet(plan, day_1)
  expect tab.texts(css(".strands tbody tr")) == [
    "P1–P3 Orange marigold 0.50 m 4.45 m 4.17 m 0.17 m at P1 0.16 m at P3 3 × 1.50 m, to be made 3 from day 1",
  ]
  tab.press("2")
  expect shown_uses(tab) == ["8 × 1.50 m, to be made 3 from day 1 5 from day 2"]
  tab.press("3")
  expect shown_chores(tab) == [
    "Throw out the 3 lengths of orange marigold that came on day 1: 3 in P1–P2, none in store.",
    "Take down and remake the stale orange marigold: P1–P2.",
  ]
  expect shown_uses(tab) == ["8 × 1.50 m, to be made 5 from day 2 3 from day 3"]
  tab.click("Flowers")
  expect tab.texts(css(".totals"))[0].starts_with("11 stock lengths for ₹660.")
}

test "a delivery that's partly in a garland and partly in store is thrown out from both" {
  var plan = six_poles()
  hang(edit plan, 1, 2, 150)
  hang(edit plan, 1, 2, 100, day: day_2)
  tab = open_sheet(plan, day_2)
  expect shown_store(tab) == ["Orange marigold: 1 from day 1."]
  tab.press("3")
  expect shown_chores(tab)[0]
    == "Throw out the 8 lengths of orange marigold that came on day 1: 7 in P1–P2, 1 in store."
}

test "of two identical garlands the first stays up, unless the next day's sag differs" {
  var plan = rows_of_marigolds([(day_1, 1), (day_1, 1), (day_2, 1)])
  tab = open_sheet(plan, day_1)
  expect tab.texts(css(".strands tbody b")) == ["P1–P2 (no. 1)", "P1–P2 (no. 2)"]
  tab.press("2")
  expect shown_chores(tab) == [
    "Leave up the orange marigold: P1–P2 (no. 1).",
    "Take down the orange marigold: P1–P2 (no. 2).",
  ]
  expect shown_store(tab) == ["Orange marigold: 8 from day 1."]

  plan.set_sag(3, 100)
  other = open_sheet(plan, day_2)
  expect shown_chores(other) == ["Take down the orange marigold: P1–P2 (no. 1), P1–P2 (no. 2)."]
  expect shown_uses(other) == ["7 × 1.50 m, to be made 7 from day 1"]
  expect shown_store(other) == ["Orange marigold: 9 from day 1."]
}

test "the baraat's sheet leaves four strings up, unlit, and doesn't hang or total them" {
  tab = open_sheet(example_plan(), day_4)
  expect tab.texts(css(".chores li", showing: "lights")) == [
    "Leave up these lights, unlit: L1 at H2–H3, L2 at H6–H7, L3 at H1–H2, L4 at H7–H8.",
    "Take down these lights: L9, L10, L11, L12, L13, L15.",
    "Take down these lights, to hang elsewhere: L8, L14.",
  ]
  expect shown_uses(tab).filter(it => it.starts_with("L")).map(it => Text(it.cut(',').0))
    == ["L5", "L7", "L6", "L8", "L14"]
  tab.click("Design")
  expect tab.texts(css(".lengths .total")) == ["In all 147.76 m"]
}

test "each day of a wait lists the string to leave up, and has nothing to hang" {
  tab = open_sheet(lit_on([(day_1, 1, 2, 50), (day_4, 2, 1, 50)]), day_1)
  for number in ["2", "3"] {
    tab.press(number)
    expect shown_chores(tab) == ["Leave up these lights, unlit: L1 at H1–H2."]
    expect tab.is_visible("Nothing is hung on this day.")
    expect tab.texts(css(".sheet .alert")) == [headroom_warning]
    expect tab.texts(css(".anchor-label")) == ["H1", "H2"]
  }

  tab.press("4")
  expect shown_chores(tab) == [] and shown_uses(tab) == ["L1, 10.00 m, stays up"]
  tab.press("5")
  expect shown_chores(tab) == ["Take down these lights: L1."]
    and not tab.is_visible(headroom_warning)
}

test "an unlit string and its anchors are in the picture and the chores, but in neither table" {
  var plan = hooks_at([(0, 700, 500), (2000, 700, 500)])
  for day in [day_1, day_3] { hang(edit plan, 1, 2, 140, day: day, material: fairy_lights) }
  tab = open_sheet(plan, day_2)
  expect tab.texts(css(".anchor-label")) == ["H1", "H2"]
  expect shown_chores(tab) == ["Leave up these lights, unlit: L1 at H1–H2."]
  expect tab.is_visible("No anchors are in use.") and tab.is_visible("Nothing is hung on this day.")
}

test "a string that waited is given its new sag, and its new spares" {
  expect open_sheet(lit_on([(day_1, 1, 2, 50), (day_3, 1, 2, 100)]), day_3)
      .texts(css(".strands tbody tr"))
    == [
      "H1–H2 Fairy lights 1.00 m 3.97 m 9.29 m 0.00 m at H1 0.71 m at H2 L1, 10.00 m, stays up, new sag",
    ]
}

test "a string that would hang in the horse's way is taken down, so the day is still clear" {
  var plan = lit_on([(day_1, 3, 4, 200), (day_3, 3, 4, 200)])
  hang(edit plan, 1, 2, 50, day: day_2)
  expect shown_chores(open_sheet(plan, day_2)) == ["Leave up these lights, unlit: L1 at H3–H4."]
  _ = plan.add_route(day_2, horse_route(1000))
  tab = open_sheet(plan, day_2)
  expect shown_chores(tab) == ["Take down these lights: L1."]
  expect tab.texts(css(".verdict"))[1] == "All clear"
}

test "a sheet with long names and large figures fits across A4, and on a phone" {
  var plan = canopy(rows: 55)
  for day in 0..day_count { plan.clear_day(day) }
  plan.supplies.light_step = 4000
  plan.supplies.flowers[:orange_marigold] = Terms { stock_length: 30, fresh_days: 2, price: 1 }
  for day in [day_1, day_2] {
    hang(edit plan, 109, 110, 50 + day, day: day, material: :lights(:festoon))
    for _ in 0..2 { hang(edit plan, 107, 108, 300 + day * 100, day: day) }
  }

  tab = open_sheet(plan, day_2)
  for (width, is_printing) in [(680, true), (360, false)] {
    tab.resize(width, 1046)
    tab.set_printing(is_printing)
    boxes = tab.bounding_boxes(css(".sheet table, .sheet li, .sheet .lines"))
    expect boxes.size == 9 and boxes.all(it => 0.0 <= it.x <= F64(width) - it.width)
  }
}

fn is_inside(inner: BoundingBox, outer: BoundingBox) -> Bool {
  outer.x <= inner.x <= outer.x + outer.width - inner.width
    and outer.y <= inner.y <= outer.y + outer.height - inner.height
}

// The names that are whole in the picture, each on one label, with nothing of another over it.
fn readable_names(tab: BrowserTab) -> List<Text> {
  picture = tab.bounding_box(css(".layout > svg"))
  (labels, boxes) =
    (tab.bounding_boxes(css(".anchor-label")), tab.bounding_boxes(css(".anchor-label text")))
  var found = List<Text>()
  for at, name in tab.texts(css(".anchor-label text")) {
    if is_inside(boxes[at], picture)
        and labels.count(it => it.overlaps(boxes[at])) == 1
        and boxes.count(it => it.overlaps(boxes[at])) == 1 {
      found.push(name)
    }
  }

  found.sorted()
}

test "the picture names both hooks when one is above the other, on paper too" {
  var plan = hooks_at([(500, 0, 650), (500, 0, 400), (500, 1400, 650), (1500, 1400, 400)])
  hang(edit plan, 1, 3, 50, material: fairy_lights)
  hang(edit plan, 2, 4, 50)
  tab = open_sheet(plan, day_1)
  for is_printing in [false, true] {
    tab.set_printing(is_printing)
    expect readable_names(tab) == ["H1", "H2", "H3", "H4"]
  }
}

test "the picture names both of two poles that stand close together" {
  var plan = empty_plan()
  for x in [500, 540] { _ = add_pole(edit plan, x, 700, 500) }
  hang(edit plan, 1, 2, 50)
  expect readable_names(open_sheet(plan, day_1)) == ["P1", "P2"]
}

// Pairs of anchors with a garland on each. Most are a few steps from the last, or in the same spot,
// so they make heaps and chains, which run along walls and into corners.
fn crowd(yard: Yard, pairs: Int) -> Plan {
  var plan = Plan(yard), rng = random.new(u64(pairs)), place = spot(yard.width, 0)
  for id in 1..=pairs * 2 {
    step = if rng.below(6) == 0 { 600 } else { 40 }
    place =
      yard.nearest_spot(place.x + step * (rng.below(5) - 2), place.y + step * (rng.below(5) - 2))
    kind = AnchorKind.all[rng.below(2)]
    _ = plan.add_anchor(Anchor { kind, spot: place, height: 100 + rng.below(700) })
    if id % 2 == 0 { hang(edit plan, id - 1, id, 20) }
  }

  plan
}

fn expect_each_anchor_is_named(plan: Plan) {
  tab = open_sheet(plan, day_1)
  lens = Camera(plan.yard, from_above, Placement {})
  for (width, is_printing) in [(1280, false), (680, true)] {
    tab.resize(width, 1046)
    tab.set_printing(is_printing)
    expect readable_names(tab) == plan.anchors.keys().map(id => plan.anchor_name(id)).sorted()

    // A strand's end is joined to the label that names its anchor, and is under no other.
    picture = tab.bounding_box(css(".layout > svg"))
    (labels, boxes) =
      (tab.bounding_boxes(css(".anchor-label")), tab.bounding_boxes(css(".anchor-label text")))
    (names, leaders) = (tab.texts(css(".anchor-label text")), tab.bounding_boxes(css(".leader")))
    for id, anchor in plan.anchors {
      (dot, scale) = (lens.dot(anchor.tip()), picture.width / camera.width)
      end = BoundingBox {
        x: picture.x + dot.x * scale,
        y: picture.y + dot.y * scale,
        width: 0.0,
        height: 0.0,
      }

      at = names.find(plan.anchor_name(id)) else panic("it has no name")
      expect is_inside(end, leaders[at]) and leaders[at].overlaps(boxes[at])
      expect labels.all(it => is_inside(boxes[at], it) or not is_inside(end, it))
    }

    // The labels hide little more of the courtyard than their names need.
    expect labels.sum(it => it.width * it.height) < 5.0 * boxes.sum(it => it.width * it.height)
  }
}

test "however the anchors crowd together, each one's name can be read where it is" {
  set_time_limit(120s)
  (width, depth) = each((800, 800), (2000, 1400), (4000, 800), (4000, 4000))
  expect_each_anchor_is_named(crowd(Yard { width, depth }, pairs: each(3, 12, 55)))
}

test "every name can be read in a ceiling of hundreds of hooks" {
  set_time_limit(120s)

  // Their names need more room than the courtyard has.
  var plan = canopy(rows: 330)
  for day in 1..day_count { plan.clear_day(day) }
  expect_each_anchor_is_named(plan)
}

test "in the example, each anchor has a label to itself" {
  tab = open_sheet(example_plan(), day_4)
  expect tab.count(css(".anchor-label")) == 12 and readable_names(tab).size == 12
}

// On day 3, H1–H2 has fairy lights with each of these sags. L2 is there already, at 0.30 m.
fn tiers_on_day_3(sags: [Sag]) -> Plan {
  var plan = hooks_at([(500, 0, 500), (900, 0, 500), (0, 1400, 500), (1400, 1400, 500)])
  hang(edit plan, 1, 2, 200, material: fairy_lights)
  hang(edit plan, 3, 4, 50, material: fairy_lights)
  hang(edit plan, 1, 2, 30, day: day_2, material: fairy_lights)
  for sag in sags {
    hang(edit plan, 1, 2, sag, day: day_3, material: fairy_lights)
  }

  plan
}

test "a string that has the right sag is left alone, with one deeper strand or two" {
  rows: List<Text> = [
    "H1–H2 Fairy lights 0.30 m 4.67 m 4.06 m 0.00 m at H1 5.94 m at H2 L2, 10.00 m, stays up",
    "H1–H2 Fairy lights 0.90 m 4.07 m 4.50 m 0.00 m at H1 0.50 m at H2 L3, 5.00 m, new",
    "H1–H2 Fairy lights 2.00 m 2.97 m 5.99 m 0.00 m at H1 9.01 m at H2 L1, 15.00 m, reused",
  ]
  expect open_sheet(tiers_on_day_3([30, 200]), day_3).texts(css(".strands tbody tr"))
    == [rows[0], rows[2]]
  expect open_sheet(tiers_on_day_3([30, 90, 200]), day_3).texts(css(".strands tbody tr")) == rows
}

test "a string that one trade leaves alone keeps its sag, and the others go where that puts them" {
  var plan = empty_plan()
  for x in [500, 900, 1500] { _ = add_pole(edit plan, x, 700, 600) }
  for (day, from, to, sag) in [
    (day_1, 1, 2, 200),
    (day_1, 1, 3, 30),
    (day_1, 1, 2, 200),
    (day_2, 2, 3, 200),
    (day_2, 1, 2, 90),
    (day_3, 2, 3, 30),
    (day_4, 2, 3, 30),
    (day_4, 2, 3, 30),
    (day_4, 2, 3, 90),
  ] {
    hang(edit plan, from, to, sag, day: day, material: fairy_lights)
  }

  expect shown_uses(open_sheet(plan, day_4))
    == ["L3, 10.00 m, stays up", "L1, 15.00 m, reused", "L2, 10.00 m, reused"]
}

// A hook every 1.5 m round the walls of the largest courtyard, with a garland from each to the
// next.
fn fringe() -> Plan {
  var plan = Plan(Yard { width: 4000, depth: 4000 })
  for wall in Compass.all {
    for along in 100..4000 by 150 {
      id = plan.add_anchor(Anchor {
        kind: :hook,
        spot: plan.yard.spot_on(wall, along),
        height: 500,
      })

      if along > 100 { hang(edit plan, id - 1, id, 50) }
    }
  }

  plan
}

test "labels along the walls leave the courtyard to be seen" {
  set_time_limit(120s)
  expect_each_anchor_is_named(fringe())
}
