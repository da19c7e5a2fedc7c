// What the comparison of starts has to tell purchasing and the planner. None of this runs, and it
// mustn't call the code's helpers. `wanted` is a changeover that isn't in the plan yet, and `start`
// is the position of the batch that it would start with.
import time { Date }
import ./comparison { Choice, Obstacles, Start }
import ./factory { Terms }
import ./plan { Plan, Scheduled }
import ./promises
import ./supply { Outcome, Purchase, Scrap, Shortfall }

// How many more of a part the batch at position `at` uses, if it's changed.
pub spec fn extra_use(plan: Plan, wanted: Scheduled, part: Str, at: Int) -> Int {
  planned = plan.batches.get(at) else return 0
  planned.batch.quantity
    * wanted.changes.sum(change => promises.effect(change, planned.batch.module, part))
}

// The same for all of the changed batches before position `end`.
pub spec fn extra_use_before(
  plan: Plan,
  wanted: Scheduled,
  start: Int,
  part: Str,
  end: Int,
) -> Int {
  range_list(0, end).sum(at => if start <= at { extra_use(plan, wanted, part, at) } else { 0 })
}

// The stock after each batch, with no final purchase.
pub spec fn levels(plan: Plan, wanted: Scheduled, start: Int, part: Str) -> [Int] {
  range_list(0, plan.batches.size).map(at => {
    promises.stock_after(plan, part, at) - extra_use_before(plan, wanted, start, part, at + 1)
  })
}

// All that's in stock or on its way, less all that the planned batches use.
pub spec fn left_over(plan: Plan, wanted: Scheduled, start: Int, part: Str) -> Int {
  on_hand = if plan.parts.get(part) is some(known) { Int(known.stock) } else { 0 }
  on_hand
    + plan.deliveries
      .filter(delivery => delivery.part == part)
      .sum(delivery => Int(delivery.quantity))
    - range_list(0, plan.batches.size).sum(at => promises.used_by(plan, part, at))
    - extra_use_before(plan, wanted, start, part, plan.batches.size)
}

pub spec fn is_old(wanted: Scheduled, part: Str) -> Bool {
  any change in wanted.changes { change.remove is some(fitting) and fitting.part == part }
}

// Whether a planned batch would take more of the part if it were changed. Such a part is never
// bought, even if the changeover also removes it somewhere.
pub spec fn is_new(plan: Plan, wanted: Scheduled, part: Str) -> Bool {
  any at in 0..plan.batches.size { extra_use(plan, wanted, part, at) > 0 }
}

// Whether a module with a planned batch has the part once every changeover has begun.
pub spec fn is_still_used(plan: Plan, wanted: Scheduled, part: Str) -> Bool {
  end = plan.batches.size
  any planned in plan.batches {
    promises.per_module(plan, planned.batch.module, part, end)
        + promises.effect_at(wanted, planned.batch.module, part, end)
      > 0
  }
}

pub spec fn is_right(
  outcome: Outcome,
  plan: Plan,
  wanted: Scheduled,
  start: Int,
  part: Str,
  today: Date,
) -> Bool {
  terms = plan.parts.get(part)?.terms else return false
  is_retired = is_old(wanted, part) and not is_still_used(plan, wanted, part)
  left = left_over(plan, wanted, start, part) + (outcome.purchase?.quantity else 0)
  meets_shortage(
    outcome,
    plan,
    levels(plan, wanted, start, part),
    part,
    terms,
    is_old(wanted, part) and not is_new(plan, wanted, part),
    today,
  ) and is_scrap(outcome.scrap, part, terms, if is_retired { left } else { 0 })
}

// ## Shortages and final purchases

// Whether the stock falls by just this many below zero.
pub spec fn is_short_by(stock: [Int], units: Int) -> Bool {
  (every level in stock { level + units >= 0 }) and any level in stock { level + units == 0 }
}

// A shortage is made up by a final purchase if that can be done, and is reported otherwise.
pub spec fn meets_shortage(
  outcome: Outcome,
  plan: Plan,
  stock: [Int],
  part: Str,
  terms: Terms,
  is_for_old: Bool,
  today: Date,
) -> Bool {
  first = stock.find_where(level => level < 0)
    else return outcome.purchase is none and outcome.shortfall is none
  short = plan.batches.get(first) else return false
  match (outcome.purchase, outcome.shortfall) {
    (some(purchase), none) => is_for_old
      and purchase.part == part
      and purchase.needed_by == short.batch.date
      and is_just_enough(purchase, stock, terms)
      and is_in_time(purchase, terms, today)
    (none, some(shortfall)) => shortfall.part == part
      and shortfall.batch == short.code
      and is_short_by(stock, shortfall.units)
      and not (is_for_old and can_order(shortfall.units, short.batch.date, terms, today))
    else => false
  }
}

// It's whole packs, and enough for every batch, which one pack fewer wouldn't be.
pub spec fn is_just_enough(purchase: Purchase, stock: [Int], terms: Terms) -> Bool {
  purchase.quantity % terms.pack_size == 0
    and (every level in stock { level + purchase.quantity >= 0 })
    and (any level in stock { level + purchase.quantity - terms.pack_size < 0 })
    and purchase.cost.units == purchase.quantity * terms.unit_cost.units
}

// Whether the supplier takes an order on day `ordered`, and delivers it by `needed_by`.
pub spec fn arrives(ordered: Int, needed_by: Date, terms: Terms) -> Bool {
  ordered + terms.lead_days <= needed_by.day_number()
    and if terms.last_order_date is some(last) { ordered <= last.day_number() }
}

// `order_by` is the last day that would do, and it hasn't passed.
pub spec fn is_in_time(purchase: Purchase, terms: Terms, today: Date) -> Bool {
  today <= purchase.order_by
    and arrives(purchase.order_by.day_number(), purchase.needed_by, terms)
    and not arrives(purchase.order_by.day_number() + 1, purchase.needed_by, terms)
}

pub spec fn can_order(units: Int, needed_by: Date, terms: Terms, today: Date) -> Bool {
  arrives(today.day_number(), needed_by, terms)
    and units <= 1_000_000_000 / terms.pack_size * terms.pack_size
}

// ## Scrap

pub spec fn is_scrap(scrap: Scrap?, part: Str, terms: Terms, unwanted: Int) -> Bool {
  found = scrap else return unwanted <= 0
  found.part == part
    and found.quantity == unwanted
    and unwanted > 0
    and found.value.units == unwanted * terms.unit_cost.units
}

// ## A whole start

pub spec fn is_changed(wanted: Scheduled, part: Str) -> Bool {
  is_old(wanted, part)
    or any change in wanted.changes { change.add is some(fitting) and fitting.part == part }
}

pub spec fn is_about(outcome: Outcome, part: Str) -> Bool {
  (if outcome.shortfall is some(found) { found.part == part })
    and (if outcome.purchase is some(found) { found.part == part })
    and (if outcome.scrap is some(found) { found.part == part })
}

// What a start says about one part.
pub spec fn outcome_in(choice: Choice, shortages: [Shortfall], part: Str) -> Outcome {
  Outcome {
    shortfall: shortages.first_where(found => found.part == part),
    purchase: choice.final_purchases.first_where(found => found.part == part),
    scrap: choice.scrap.first_where(found => found.part == part),
  }
}

// The most entries that it has for a part, in any of its lists.
pub spec fn mentions(choice: Choice, shortages: [Shortfall], part: Str) -> Int {
  max(
    shortages.count(found => found.part == part),
    max(
      choice.final_purchases.count(found => found.part == part),
      choice.scrap.count(found => found.part == part),
    ),
  )
}

pub spec fn adds_up(choice: Choice) -> Bool {
  choice.purchase_cost.units == choice.final_purchases.sum(purchase => purchase.cost.units)
    and choice.scrap_value.units == choice.scrap.sum(scrap => scrap.value.units)
}

// It's right about each part that the changeover removes or adds, says so once, and names no other.
pub spec fn has_right_figures(
  found: Start,
  plan: Plan,
  wanted: Scheduled,
  start: Int,
  today: Date,
) -> Bool {
  first = plan.batches.get(start) else return false
  (choice, shortages) = (found.choice, found.obstacles.shortages)
  choice.batch == first.code
    and choice.date == first.batch.date
    and adds_up(choice)
    and every part: Text {
      if is_changed(wanted, part) {
        mentions(choice, shortages, part) <= 1
          and is_right(outcome_in(choice, shortages, part), plan, wanted, start, part, today)
      } else {
        mentions(choice, shortages, part) == 0
      }
    }
}

// ## The ranking

pub spec fn can_start_at(plan: Plan, wanted: Scheduled, at: Int) -> Bool {
  plan.batches.get(at) is some(planned)
    and any change in wanted.changes { change.module == planned.batch.module }
}

pub spec fn has_no_obstacle(start: Start) -> Bool {
  Obstacles { shortages, refused_by, must_follow, misfits } = start.obstacles
  shortages.is_empty() and refused_by.is_empty() and must_follow.is_empty() and misfits.is_empty()
}

pub spec fn units_short(start: Start) -> Int {
  start.obstacles.shortages.sum(shortfall => shortfall.units)
}

// Whether the start at position `at` is better than the one at `other_at`.
pub spec fn is_better(start: Start, at: Int, other: Start, other_at: Int) -> Bool {
  (ours, theirs) = (start.choice, other.choice)
  if has_no_obstacle(start) != has_no_obstacle(other) { return has_no_obstacle(start) }
  if units_short(start) != units_short(other) { return units_short(start) < units_short(other) }
  if ours.scrap_value != theirs.scrap_value { return ours.scrap_value < theirs.scrap_value }
  if ours.purchase_cost != theirs.purchase_cost { return ours.purchase_cost < theirs.purchase_cost }
  at < other_at
}

// ## The harm that a wrong purchase would do

// Whether `approved` is the plan once `wanted` is in it, as far as one part's stock goes.
pub spec fn is_approval_of(
  approved: Plan,
  plan: Plan,
  wanted: Scheduled,
  part: Str,
  purchase: Purchase?,
) -> Bool {
  identical(approved.parts, plan.parts)
    and identical(approved.modules, plan.modules)
    and identical(approved.batches, plan.batches)
    and identical(approved.approved, plan.approved + [wanted])
    and every date: Date {
      arrived_by(approved, part, date)
        == arrived_by(plan, part, date)
          + if purchase is some(bought) and bought.needed_by <= date {
            Int(bought.quantity)
          } else {
            0
          }
    }
}

pub spec fn arrived_by(plan: Plan, part: Str, date: Date) -> Int {
  plan.deliveries.filter(delivery => delivery.part == part).sum(delivery => {
    if delivery.date <= date { Int(delivery.quantity) } else { 0 }
  })
}

// With its final purchase delivered on the day, a start that reports no shortage has none, by the
// measure of the third promise. One that reports a shortage does have one.
pub proof fn no_batch_goes_short(
  outcome: Outcome,
  plan: Plan,
  wanted: Scheduled,
  part: Str,
  today: Date,
  approved: Plan,
) {
  require is_right(outcome, plan, wanted, wanted.start, part, today)
  require is_approval_of(approved, plan, wanted, part, outcome.purchase)
  require every later in 0..plan.batches.size {
    every earlier in 0..later {
      plan.batches[earlier].batch.date <= plan.batches[later].batch.date
    }
  }

  claim promises.never_runs_out(approved, part) == (outcome.shortfall is none)

  stock = levels(plan, wanted, wanted.start, part)
  prove every at in 0..plan.batches.size {
    promises.stock_after(approved, part, at)
      == stock[at]
        + if outcome.purchase is some(bought) and bought.needed_by <= plan.batches[at].batch.date {
          Int(bought.quantity)
        } else {
          0
        }
  } by {
    adds_use(approved, plan, wanted, part, at + 1)
  }
}

proof fn adds_use(approved: Plan, plan: Plan, wanted: Scheduled, part: Str, end: Int) {
  require identical(approved.modules, plan.modules), identical(approved.batches, plan.batches)
  require identical(approved.approved, plan.approved + [wanted])
  claim range_list(0, end).sum(at => promises.used_by(approved, part, at))
    == range_list(0, end).sum(at => promises.used_by(plan, part, at))
      + extra_use_before(plan, wanted, wanted.start, part, end)

  prove every at in 0..end {
    promises.used_by(approved, part, at)
      == promises.used_by(plan, part, at)
        + if wanted.start <= at { extra_use(plan, wanted, part, at) } else { 0 }
  }
}
