// Whether the crew sheet fits the paper that it's printed on.
import test_tabs { css }
import ../../rules/example { example_plan }
import ../../rules/fixtures { canopy, day_1, day_2, day_4, hang }
import ../../rules/materials { Terms }
import ../../rules/plan { day_count }
import ./reading { open_sheet }

with test_tabs

test "the anchors' last column is on the paper" {
  // This is as wide as A4 is between its margins.
  tab = open_sheet(example_plan(), day_4)
  tab.resize(718, 1046)
  tab.set_printing(true)
  anchors = tab.bounding_box(css(".anchors table"))
  expect anchors.x + anchors.width <= 718.0
}

test "a sheet with long names and large figures fits across A4, and on a phone" {
  var plan = canopy(rows: 55)
  for day in 0..day_count { plan.clear_day(day) }
  plan.supplies.light_step = 4000
  plan.supplies.flowers[:orange_marigold] = Terms { stock_length: 30, fresh_days: 2, price: 1 }
  for day in [day_1, day_2] {
    hang(edit plan, 109, 110, 50 + day, day: day, material: :lights(:festoon))
    for _ in 0..2 { hang(edit plan, 107, 108, 300 + day * 100, day: day) }
  }

  tab = open_sheet(plan, day_2)
  for (width, is_printing) in [(680, true), (360, false)] {
    tab.resize(width, 1046)
    tab.set_printing(is_printing)
    boxes = tab.bounding_boxes(css(".sheet table, .sheet li, .sheet .lines"))
    expect boxes.size == 9 and boxes.all(it => 0.0 <= it.x <= F64(width) - it.width)
  }
}
