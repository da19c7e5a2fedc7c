import ./examples { batch, expected, scheduled, small_plan, swap }

test "a delivery counts from its own day, in whatever order they're listed" {
  var plan = small_plan()
  expect plan.project("OLD") == [150, 50, -50, -150]
  plan.deliveries = [
    expected("D1", "OLD", 36, 7),
    expected("D2", "OLD", 35, 50),
    expected("D3", "NEW", 0, 9),
  ]
  expect plan.project("OLD") == [150, 50, 0, -93]
}

test "an approved changeover moves the demand from its start on, in its own module" {
  var plan = small_plan()
  plan.batches.push(batch("P1", "PR", 60, 10, "CORE"))
  plan.approved = [scheduled("first", 2), scheduled("second", 3, swap("TH", "NEW", "CHIP"))]
  expect plan.project("OLD") == [150, 50, 50, 50, 50]
  expect plan.project("NEW") == [1_000, 1_000, 900, 900, 900]
  expect plan.project("CHIP") == [1_000, 1_000, 1_000, 900, 890]
}
