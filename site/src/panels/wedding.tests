import test_tabs { BrowserTab, css, open_tab }
import ../rules/fixtures { canopy, empty_plan, spot }
import ../rules/materials { Terms }
import ../sample { enter, gateway, open_with, saved }

with test_tabs

fn choose(tab: BrowserTab, item: Str) {
  tab.click("Plan")
  tab.click(item)
}

fn drop_file(tab: BrowserTab, contents: [u8]) {
  choose(tab, "Open a file…")
  tab.add_file("plan.json", "application/json", contents)
  tab.drop_files(css(".drop-zone"), ["plan.json"])
}

test "a plan that's saved to a file can be opened again" {
  tab = open_with(gateway())
  choose(tab, "Save to a file")
  choose(tab, "Start with an empty courtyard")
  tab.click("Replace")
  expect saved(tab) == empty_plan()
  expect tab.is_visible("Begin with some poles and hooks, for the strands to hang from.")
  drop_file(tab, tab.downloads()[0].body)
  expect saved(tab) == gateway() and tab.count(css("dialog")) == 0
}

test "a plan with thousands of strands can be opened from its own file" {
  set_time_limit(120s)
  plan = canopy(rows: 220)
  tab = open_with(gateway())
  drop_file(tab, json.encode(plan).bytes)
  expect tab.count(css("dialog")) == 0 and saved(tab) == plan
}

test "a file isn't refused for any size that a browser could have saved" {
  set_time_limit(120s)

  // Chromium keeps 5 MiB of text for a site. Spaces stand in for that many strands.
  tab = open_with(empty_plan())
  drop_file(tab, json.encode(gateway()).pad_end(each(1024 * 1024, 5 * 1024 * 1024)).bytes)
  expect saved(tab) == gateway()
}

test "a file that breaks the plan's rules is refused" {
  tab = open_with(gateway())
  for (good, bad) in [
    (`"sag":150`, `"sag":0`),
    (`"to":2`, `"to":1`),
    (`"x":1500`, `"x":2500`),
    ("\{", ""),
  ] {
    drop_file(tab, json.encode(gateway()).replace(good, bad).bytes)
    expect tab.is_visible("That file isn't a plan that this page can read.")
    tab.click("Cancel")
  }

  expect saved(tab) == gateway()
}

test "starting again can be declined, and undone" {
  tab = open_with(gateway())
  choose(tab, "Start with the example")
  tab.click("Cancel")
  expect saved(tab) == gateway()
  choose(tab, "Start with the example")
  tab.click("Replace")
  expect saved(tab) == example_plan()
  tab.click("Undo")
  expect saved(tab) == gateway()
}

type Replacement = example | empty | file

fn replace_by(tab: BrowserTab, replacement: Replacement) {
  match replacement {
    :example => choose(tab, "Start with the example")
    :empty => choose(tab, "Start with an empty courtyard")
    :file => return drop_file(tab, json.encode(gateway()).bytes)
  }

  tab.click("Replace")
}

// Presses Undo until it's grayed out, and says whether that showed the plan on the way.
fn is_brought_back(tab: BrowserTab, plan: Plan) -> Bool {
  var was_seen = false
  while not tab.is_disabled("Undo") {
    tab.click("Undo")
    was_seen = was_seen or saved(tab) == plan
  }

  was_seen
}

test "Undo brings back a replaced plan after hundreds of edits" {
  set_time_limit(240s)
  (replacement, edits) = each((Replacement.example, 200), (:empty, 1000), (:file, 200))
  tab = open_tab("/")
  enter(tab, "Ceremony", "Pheras")
  wedding = saved(tab)
  replace_by(tab, replacement)
  for _ in 0..edits { tab.click("After dark") }
  expect wedding.ceremonies[3].name == "Pheras" and is_brought_back(tab, wedding)
}

test "Undo takes back just the last 200 edits" {
  set_time_limit(240s)
  tab = open_tab("/")
  expect tab.value("Ceremony") == "Baraat" and not tab.is_checked("After dark")
  for _ in 0..201 { tab.click("After dark") }
  for _ in 0..200 {
    expect not tab.is_disabled("Undo")
    tab.click("Undo")
  }

  expect tab.is_disabled("Undo") and tab.is_checked("After dark")
}

test "a replaced plan isn't lost by undoing past it, and then editing" {
  tab = open_with(gateway())
  enter(tab, "Ceremony", "Pheras")
  wedding = saved(tab)
  replace_by(tab, :empty)
  for _ in 0..2 { tab.click("Undo") }
  tab.click("After dark")
  tab.click("Undo")
  expect saved(tab) == gateway() and is_brought_back(tab, wedding)
}

test "before a plan is replaced, the page says that an edit in another tab loses it" {
  tab = open_with(gateway())
  choose(tab, each("Start with the example", "Start with an empty courtyard", "Open a file…"))
  expect tab.has_text(
    css("dialog"),
    "Undo brings them back, until you close or reload the page, or edit the plan in another tab.",
  )
}

test "the courtyard is resized only when both sides make sense" {
  tab = open_with(gateway())
  choose(tab, "Courtyard size…")
  tab.type("West to east, in meters", "30")
  for depth in ["", "41"] {
    tab.type("North to south, in meters", depth)
    tab.click("Resize")
    expect tab.texts(css("dialog .danger")) == ["Each side has to be from 8.00 m to 40.00 m."]
  }

  tab.type("North to south, in meters", "10")
  tab.click("Resize")
  expect saved(tab).anchor(2).spot == spot(2250, 500)
}

const old_example: [u8] = embed "golden/example-before-allowances.json"

test "a file from before there were allowances opens with none, and orders the same" {
  tab = open_with(gateway())
  drop_file(tab, old_example)
  expect saved(tab) == example_plan() and saved(tab).strands.keys() == example_plan().strands.keys()
  tab.click("Flowers")
  expect tab.texts(css(".totals"))[0].starts_with("246 stock lengths for ₹19,700.")
}

test "terms that were saved before there were allowances are kept, with none" {
  rose = `"flowers":[["rose",{"stock_length":120,"fresh_days":3,"price":50}]]`
  tab = open_with(gateway())
  tab.store(:local, "wedding", old_example.utf8_lossy().replace(`"flowers":[]`, rose))
  tab.reload()
  tab.click("Flowers")
  expect ["Stock length", "Allowance to tie each end"].map(
    label => tab.value(css("[aria-label='Rose'] [aria-label='{label}']"))
  ) == ["1.20", "0.00"]
}

test "an empty courtyard keeps the terms, but starts with no allowances" {
  terms = Terms { stock_length: 120, fresh_days: 3, price: 50 }
  var plan = gateway()
  plan.supplies.light_step = 300
  plan.supplies.flowers[:rose] = terms
  kept = plan.supplies
  plan.supplies.light_allowance = 25
  plan.supplies.flowers[:rose] = Terms { ..terms, allowance: 30 }
  tab = open_with(plan)
  choose(tab, "Start with an empty courtyard")
  tab.click("Replace")
  expect saved(tab).supplies == kept
}
