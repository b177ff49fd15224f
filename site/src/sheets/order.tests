import test_tabs { BrowserTab, css, open_tab }
import ../rules/fixtures { day_1, day_2, day_3, empty_plan, hang, six_poles }
import ../sample { enter, gateway, open_with }

with test_tabs

// The marigolds take 8, 8 + 7 and 8 + 8 lengths of 1.5 m on the first three days. The roses take 11
// lengths of 1 m on the second.
fn open_order() -> BrowserTab {
  var plan = gateway()
  for day in [day_2, day_3, day_3] { hang(edit plan, 1, 2, 150, day: day) }
  hang(edit plan, 1, 2, 100, day: day_2)
  hang(edit plan, 1, 2, 100, day: day_2, material: :garland(:rose))
  tab = open_with(plan)
  tab.click("Flowers")
  tab
}

fn marigold_field(label: Str) -> Text {
  css("[aria-label='Orange marigold'] [aria-label='{label}']")
}

test "each day's delivery is what it needs, less what's still fresh" {
  tab = open_order()
  expect tab.texts(css(".delivery")) == [
    "Day 1 Haldi Orange marigold 8 × 1.50 m fresh through day 2 ₹480",
    "Day 2 Mehndi Orange marigold 7 × 1.50 m fresh through day 3 Rose 11 × 1.00 m this day only ₹2,400",
    "Day 3 Sangeet Orange marigold 9 × 1.50 m fresh through day 4 ₹540",
    "Day 4 Baraat Nothing to deliver",
    "Day 5 Reception Nothing to deliver",
  ]
  expect tab.texts(css(".totals"))
    == ["35 stock lengths for ₹3,420. Reusing fresh flowers saves 15 more lengths."]
  expect tab.texts(css("tbody tr")) == [
    "Day 1, Haldi Orange marigold 10.58 m 8 none 8 ₹480",
    "Day 2, Mehndi Orange marigold 20.85 m 15 8 from day 1 7 ₹420",
    "Day 2, Mehndi Rose 10.27 m 11 none 11 ₹1,980",
    "Day 3, Sangeet Orange marigold 21.16 m 16 7 from day 2 9 ₹540",
  ]
}

test "the order follows the freshness, the stock length and the price that are entered" {
  tab = open_order()
  enter(tab, marigold_field("Fresh for"), "1")
  expect tab.texts(css(".delivery b"))
    == ["8 × 1.50 m", "15 × 1.50 m", "11 × 1.00 m", "16 × 1.50 m"]
  enter(tab, marigold_field("Fresh for"), "3")
  expect tab.texts(css(".delivery b")) == ["8 × 1.50 m", "7 × 1.50 m", "11 × 1.00 m", "1 × 1.50 m"]
  enter(tab, marigold_field("Stock length"), "5")
  enter(tab, marigold_field("Price of each"), "20000")
  expect tab.texts(css(".delivery b")) == ["3 × 5.00 m", "3 × 5.00 m", "11 × 1.00 m"]
  expect tab.texts(css(".totals"))
    == ["17 stock lengths for ₹1,21,980. Reusing fresh flowers saves 9 more lengths."]
}

test "the freshness that's entered for one flower is that flower's alone" {
  tab = open_order()
  for (days, use_by) in [
    ("3", "fresh through day 4"),
    ("4", "fresh to the end"),
    ("30", "fresh to the end"),
  ] {
    enter(tab, css("[aria-label='Rose'] [aria-label='Fresh for']"), days)
    expect tab.texts(css(".delivery li small"))
      == ["fresh through day 2", "fresh through day 3", "{use_by}", "fresh through day 4"]
  }
}

test "no freshness and no stock length are refused" {
  tab = open_order()
  for label in ["Fresh for", "Stock length"] { enter(tab, marigold_field(label), "0") }
  expect tab.count(css(".toast")) == 2 and tab.is_disabled("Undo")
  expect tab.value(marigold_field("Fresh for")) == "2"
}

test "the florist's copy has only what's to be delivered" {
  tab = open_order()
  tab.click("Copy for the florist")
  expect (tab.copied() else "").replace("\u{a0}", " ").lines() == [
    "Day 1, Haldi",
    "- Orange marigold: 8 × 1.50 m",
    "Day 2, Mehndi",
    "- Orange marigold: 7 × 1.50 m",
    "- Rose: 11 × 1.00 m",
    "Day 3, Sangeet",
    "- Orange marigold: 9 × 1.50 m",
  ]
}

test "with no garlands there's nothing to order" {
  tab = open_with(empty_plan())
  tab.click("Flowers")
  expect tab.is_visible("No garlands are hung yet.") and tab.is_disabled("Copy for the florist")
}

const allowance = "Allowance to tie each end"

fn allowance_field(flower: Flower) -> Text {
  css("[aria-label='{flower.label}'] [aria-label='{allowance}']")
}

fn open_one_garland() -> BrowserTab {
  var plan = six_poles()
  hang(edit plan, 1, 2, 150)
  tab = open_with(plan)
  tab.click("Flowers")
  tab
}

const eight_lengths = "Day 1, Haldi Orange marigold 10.58 m 8 none 8 ₹480"

test "a garland takes another length once its allowances outgrow its spare" {
  tab = open_one_garland()
  expect tab.value(marigold_field(allowance)) == "0.00"
  enter(tab, marigold_field(allowance), "0.71")
  expect tab.texts(css("tbody tr")) == [eight_lengths]
  enter(tab, marigold_field(allowance), "0.72")
  expect tab.texts(css("tbody tr")) == ["Day 1, Haldi Orange marigold 10.58 m 9 none 9 ₹540"]
  tab.click("Undo")
  expect tab.texts(css("tbody tr")) == [eight_lengths]
  tab.click("Redo")
  tab.reload()
  tab.click("Flowers")
  expect tab.value(marigold_field(allowance)) == "0.72"
}

test "an allowance is from 0 to 2 m" {
  tab = open_one_garland()
  for typed in ["2.01", "-0.01"] { enter(tab, marigold_field(allowance), typed) }
  expect tab.is_visible("{allowance} has to be from 0.00\u{a0}m to 2.00\u{a0}m.")
  expect tab.value(marigold_field(allowance)) == "0.00" and tab.is_disabled("Undo")
  enter(tab, marigold_field(allowance), "2")
  expect tab.texts(css(".delivery b")) == ["10 × 1.50 m"]
}

test "an allowance for roses or for lights adds no marigolds" {
  tab = open_one_garland()
  enter(tab, allowance_field(:rose), "2")
  tab.click("Lights")
  enter(tab, allowance, "2")
  tab.click("Flowers")
  expect tab.texts(css("tbody tr")) == [eight_lengths]
}

test "an allowance adds to the example's order, but not to its lengths or its problems" {
  tab = open_tab("/")
  tab.click("Flowers")
  expect tab.texts(css(".totals"))
    == ["246 stock lengths for ₹19,700. Reusing fresh flowers saves 85 more lengths."]
  for flower in Flower.all { enter(tab, allowance_field(flower), "0.25") }
  expect tab.texts(css(".totals"))[0].starts_with("267 stock lengths for ₹21,320.")
  tab.click("Design")
  expect tab.texts(css(".lengths .total")) == ["In all 147.76 m"]
  expect tab.texts(css(".verdict"))[3] == "2 to fix"
}

test "the reused counts follow the garlands" {
  var plan = six_poles()
  for (day, from) in [(day_1, 1), (day_2, 1), (day_2, 3), (day_3, 3)] {
    hang(edit plan, from, from + 1, 150, day: day)
  }

  tab = open_with(plan)
  tab.click("Flowers")
  enter(tab, marigold_field("Fresh for"), "3")
  expect tab.texts(css("tbody tr"))[2]
    == "Day 3, Sangeet Orange marigold 10.58 m 8 8 from day 2 0 ₹0"
}
