import ./comparison { Comparison }
import ./examples { batch, candidate_for, day, expected, scheduled, small_plan, swap }
import ./changeover

// What the swap of OLD for NEW in TH does to a part.
fn outcome_of(plan: Plan, part: Code, start: Size, today: Int = 0) -> Outcome {
  Supply(plan, candidate_for(), part, day(today)).outcome(plan, start, day(today))
}

test "an early start scraps what's left, with whatever is still to arrive" {
  var plan = small_plan()
  expect outcome_of(plan, "OLD", 1)
    == Outcome { scrap: Scrap { part: "OLD", quantity: 150, value: 300 } }
  plan.deliveries = [expected("D1", "OLD", 50, 1), expected("D2", "OLD", 51, 2)]
  expect outcome_of(plan, "OLD", 1).scrap?.quantity == 153
  expect outcome_of(plan, "NEW", 1) == Outcome {}
}

test "a late start needs a final purchase, in whole packs" {
  expect outcome_of(small_plan(), "OLD", 3) == Outcome {
    purchase: Purchase {
      part: "OLD",
      quantity: 80,
      cost: 160,
      order_by: day(25),
      needed_by: day(35),
    },
    scrap: Scrap { part: "OLD", quantity: 30, value: 60 },
  }
}

test "it's a shortage once it's too late to order" {
  short = Outcome { shortfall: Shortfall { part: "OLD", batch: "B3", units: 50 } }
  var plan = small_plan()
  expect outcome_of(plan, "OLD", 3, today: 25).purchase is not none
  expect outcome_of(plan, "OLD", 3, today: 26) == short

  plan.parts["OLD"].terms.last_order_date = day(5)
  expect outcome_of(plan, "OLD", 3, today: 5).purchase?.order_by == day(5)
  expect outcome_of(plan, "OLD", 3, today: 6) == short
}

test "a new part without days of cover is never bought for you" {
  var plan = small_plan()
  plan.parts["NEW"].stock = 150
  expect outcome_of(plan, "NEW", 1)
    == Outcome { shortfall: Shortfall { part: "NEW", batch: "B3", units: 150 } }
}

test "a part that's both removed and added is bought only if no planned batch takes more of it" {
  var plan = small_plan(), candidate = candidate_for()
  candidate.changes.push(swap("PR", "CHIP", "OLD"))
  expect Supply(plan, candidate, "OLD", day(0)).outcome(plan, 3, day(0)).purchase?.quantity == 80
  plan.batches.push(batch("P1", "PR", 60, 10, "CORE"))
  expect Supply(plan, candidate, "OLD", day(0)).outcome(plan, 3, day(0))
    == Outcome { shortfall: Shortfall { part: "OLD", batch: "B3", units: 60 } }
}

test "a shortage that's too large for one order is bought if each purchase is small enough" {
  var plan = small_plan(), candidate = candidate_for()
  candidate.changes[0].add = changeover.Fitting { part: "NEW", quantity: 100 }
  for edit planned in plan.batches { planned.batch.quantity = 10_000_000 }
  plan.parts["NEW"].terms.cover_days = 15
  expect Supply(plan, candidate, "NEW", day(0)).outcome(plan, 2, day(0)) == Outcome {}
  expect Supply(plan, candidate, "NEW", day(0)).new_purchases(plan, 2, day(0)).size == 2
  plan.parts["NEW"].terms.cover_days = 16
  expect Supply(plan, candidate, "NEW", day(0)).outcome(plan, 2, day(0)).shortfall?.units
    == 1_999_999_000
  expect Comparison(plan, candidate, day(0)).start_at(2).choice.new_purchases.is_empty()
}

test "a part that's both removed and added is never bought as new" {
  var plan = small_plan(), candidate = candidate_for()
  plan.parts["OLD"].terms.cover_days = 30
  plan.batches.push(batch("P1", "PR", 60, 10, "CORE"))
  candidate.changes.push(swap("PR", "CHIP", "OLD"))
  expect Supply(plan, candidate, "OLD", day(0)).outcome(plan, 3, day(0)).shortfall?.units == 60
  expect Supply(plan, candidate, "OLD", day(0)).new_purchases(plan, 3, day(0)) == []
}

test "what another planned module would use once more isn't scrap" {
  var plan = small_plan()
  plan.modules["PR"] = examples.made_of([("CHIP", 1), ("OLD", 1)])
  expect outcome_of(plan, "OLD", 1).scrap?.quantity == 150
  plan.batches.push(batch("P1", "PR", 60, 10, "CORE"))
  expect outcome_of(plan, "OLD", 1).scrap?.quantity == 130
  plan.batches[4].batch.quantity = 75
  expect outcome_of(plan, "OLD", 1).scrap is none
  plan.approved = [scheduled("other", 4, swap("PR", "OLD", "NEW"))]
  expect outcome_of(plan, "OLD", 1).scrap?.quantity == 150
}

test "a value that's too large to hold is refused" {
  var plan = small_plan()
  plan.parts["OLD"].terms.unit_cost = 1_000_000
  plan.parts["OLD"].stock = 1_000_000_000
  expect outcome_of(plan, "OLD", 0) fails error.Error { status: 422, .. }
}

test "orders that would be redone count as fresh ones, unless one of those would be too large" {
  var plan = small_plan(), candidate = candidate_for()
  candidate.old_parts_with_buyer = ["OLD"]
  plan.modules["TH"] = examples.made_of([("OLD", 100)])
  candidate.changes[0].remove = changeover.Fitting { part: "OLD", quantity: 100 }
  for edit planned in plan.batches { planned.batch.quantity = 6_000_000 }
  plan.parts["OLD"].terms = Terms { unit_cost: 0, lead_days: 0, cover_days: 15 }
  order = Delivery {
    ..examples.delivery("OLD", 4, 700_000_000),
    new_purchase_for: "begun",
    is_placed: false,
  }

  plan.deliveries = [("D1", order), ("D2", order)]
  expect Supply(plan, candidate, "OLD", day(0)).outcome(plan, 2, day(0)) == Outcome {}
  plan.parts["OLD"].terms.cover_days = 16
  expect Supply(plan, candidate, "OLD", day(0)).outcome(plan, 2, day(0)).scrap?.quantity
    == 200_000_250
}
