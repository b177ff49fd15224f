import ./fixtures { day_1, day_2, day_3, day_4, day_5 }
import ./survey { survey }

test "only the baraat has mistakes: one low strand and one touch" {
  plan = example_plan()
  for day in [day_1, day_2, day_3, day_5] { expect survey(plan, day).problems == [] }
  expect survey(plan, day_4).problems is [:too_low(_), :touching(_, _, _)]
}
