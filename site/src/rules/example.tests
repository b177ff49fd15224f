import ./survey { survey }

test "only the baraat has mistakes: one low strand and one touch" {
  plan = example_plan()
  for day in [0, 1, 2, 4] { expect survey(plan, day).problems == [] }
  expect survey(plan, 3).problems is [:too_low(_), :touching(_, _, _)]
}
