import test_tabs { BrowserTab, css }
import ../../rules/catenary { Curve }
import ../../rules/example { example_plan }
import ../../rules/fixtures { day_1, day_4, fairy_lights, hang, hooks_at, horse_route, marigold }
import ../../rules/plan { Strand }
import ../../words { Meters }
import ./reading { open_sheet, shown_strands }

with test_tabs

const how_to_tie = "Go by the sag. The spare is what's supplied less the strand's length. Start by "
  + "winding that much on each anchor, counting the knot, and then take up more until the sag is "
  + "right. With just the spares wound, a taut strand can hang lower than was checked."

test "the sheet gives the spare of the baraat's P10–P11, and says what to do with it" {
  tab = open_sheet(example_plan(), day_4)
  expect tab.texts(css(".strands tbody tr", showing: "P10–P11"))[0]
    .contains(" 6.35 m 0.58 m at P10 0.57 m at P11 5 × 1.50 m")
  expect tab.texts(css(".hanging > p")) == [how_to_tie]
}

test "the sheet gives the length of the string for the baraat's H3–H4" {
  expect shown_strands(open_sheet(example_plan(), day_4))[0]
    == "H3–H4 Fairy lights 0.40 m 5.74 m 5.06 m 0.00 m at H3 4.94 m at H4 L5, 10.00 m, stays up"
}

test "for a taut garland over the horse, the sheet says to go by the sag, on paper too" {
  var plan = hooks_at([(0, 700, 365), (2000, 700, 365)])
  hang(edit plan, 1, 2, 10)
  _ = plan.add_route(day_1, horse_route(1000))
  tab = open_sheet(plan, day_1)
  expect tab.texts(css(".verdict"))[0] == "All clear"
  for is_printing in [false, true] {
    tab.set_printing(is_printing)
    expect shown_strands(tab) == [
      "H1–H2 Orange marigold 0.10 m 3.50 m 20.01 m 0.50 m at H1 0.49 m at H2 14 × 1.50 m, to be made 14 from day 1",
    ]
    expect tab.is_visible(how_to_tie)
  }
}

// One column of What to hang, in centimeters.
fn figures_under(tab: BrowserTab, column: Int) -> List<Int> {
  tab.texts(css(".strands tbody tr > :nth-child({column})"))
    .map(cell => Meters.read(cell.cut(' ').0)?.units else panic("it's not a figure"))
}

// The greatest whole sag that a strand of this length can hang with.
fn sag_with(plan: Plan, strand: Strand, length: Int) -> Int {
  (from, to) = (plan.anchor(strand.from).tip(), plan.anchor(strand.to).tip())
  var sag = 0
  while Curve(from, to, F64(sag + 1)).length <= F64(length) { sag += 1 }
  sag
}

test "a crew that does as the sheet says hangs each strand with the sag that was checked" {
  // The spans are short and long, level and steep, and each is hung from taut to deep.
  var plan = hooks_at([(0, 700, 700), (0, 900, 700), (2000, 700, 700), (600, 0, 400)])
  for to in 2..=4 {
    for sag in [5, 10, 40, 300] {
      for material in [marigold, fairy_lights] { hang(edit plan, 1, to, sag, material: material) }
    }
  }

  tab = open_sheet(plan, day_1)
  expect tab.has_text(css(".hanging > p"), "take up more until the sag is right")
  (sags, lengths) = (figures_under(tab, 3), figures_under(tab, 5))
  for at, strand in plan.strands.values() {
    // Winding the spares leaves the listed length. More can be taken up, but none is let out.
    wound = sag_with(plan, strand, lengths[at])
    expect min(wound, sags[at]) == strand.sag
  }
}
