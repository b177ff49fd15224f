import json
import test_tabs { css, open_tab }
import ./sample { gateway, open_with }

with test_tabs

// README.md walks a newcomer through these steps.
test "the example goes from the baraat's two mistakes to a flower order and a crew sheet" {
  tab = open_tab("/")
  expect tab.texts(css(".problem strong")) == ["Too low for the groom's horse", "Strands touch"]
  tab.click(css(".problem:first-child .small"))
  expect tab.is_visible("Orange marigold P12–P13 now sags 1.45\u{a0}m.")
  tab.click(css(".problem .small"))
  expect tab.is_visible("Festoon bulbs H5–H7 now sags 1.00\u{a0}m.")
  expect tab.texts(css(".verdict")) == List.filled(5, Text("All clear"))
  expect tab.texts(css(".checks > p"))
    == ["Nothing touches. Headroom is checked at 5 crossings, with at least 0.00 m to spare."]

  tab.click("Flowers")
  expect tab.texts(css(".totals"))[0].starts_with("246 stock lengths for ₹19,700.")
  tab.click("Lights")
  expect tab.texts(css(".totals")) == ["17 strings for 40 strands over the five days."]
  tab.click("Crew sheet")
  expect tab.texts(css(".sheet h2")) == ["Day 4, Baraat"] and tab.count(css(".sheet .alert")) == 0
  expect tab.texts(css(".strands tbody tr", showing: "P12–P13"))[1]
    == "P12–P13 Orange marigold 1.45 m 3.50 m 6.86 m 0.32 m at P12 0.32 m at P13 5 × 1.50 m, to be made 5 from day 4"
}

test "Undo doesn't erase what another tab has saved" {
  tab = open_with(gateway())
  tab.click(css(".problem .small"))
  other = open_tab("/")
  other.store(:local, "wedding", json.encode(gateway()))
  expect tab.is_disabled("Undo") and tab.count(css(".problem")) == 1
}

test "a damaged save is reported" {
  tab = open_tab("/")
  tab.store(:local, "wedding", "\{oops")
  tab.reload()
  expect tab.is_visible(
    "The plan that this browser saved couldn't be read, so this is the example."
  )
}

test "no screen is wider than a phone" {
  tab = open_tab("/")
  tab.resize(360, 740)
  tab.click(css(".problem strong", text: "Strands touch"))
  for step in ["Pole", "String", "Route", "Flowers", "Lights", "Crew sheet"] {
    tab.click(step)
    expect not tab.overflows_horizontally(css("html"))
      and not tab.overflows_horizontally(css("main"))
  }
}

test "on a phone, no strand's name breaks at its dash" {
  tab = open_tab("/")
  tab.click(css(".problem strong", showing: "Too low"))
  expect tab.texts(css(".inspector .ends, .problem .ends"))
    == ["P12–P13", "P12–P13", "H6–P11", "H5–H7,"]
  tab.click("Crew sheet")
  for place in [".alert", ".chores", ".strands"] {
    dashes = tab.texts(css(".sheet {place}")).sum(it => it.split_text("–").list().size - 1)
    expect dashes > 0 and tab.count(css(".sheet {place} .ends")) == dashes
  }

  // One that's broken would be two lines high.
  for width in 320..=420 by 10 {
    tab.resize(width, 740)
    expect tab.bounding_boxes(css(".ends")).all(it => it.height < 25.0)
  }
}

test "no table of any sheet runs off the paper" {
  // These are as wide as A4 is between margins of 1 cm and of 1.5 cm.
  tab = open_tab("/")
  for sheet in ["Flowers", "Lights", "Crew sheet"] {
    tab.click(sheet)
    tab.set_printing(true)
    for width in [718, 680] {
      tab.resize(width, 1046)
      tables = tab.bounding_boxes(css(".sheet table"))
      expect not tables.is_empty() and tables.all(it => 0.0 <= it.x <= F64(width) - it.width)
    }

    tab.set_printing(false)
  }
}

test "the work goes on, with a warning, when the browser can't save it" {
  tab = open_with(gateway())
  tab.set_storage_full(true)
  tab.click(css(".problem .small"))
  expect tab.count(css(".problem")) == 0
  expect tab.screen().contains("saved")
}

test "clicking and typing at random never breaks the page" {
  set_time_limit(120s)
  tab = open_with(gateway())
  tab.set_frame_rate(4)
  tab.run_random_steps(100)
}
