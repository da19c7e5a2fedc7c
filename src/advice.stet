// What the comparison of starts has to tell purchasing and the planner. None of this runs, and it
// mustn't call the code's helpers. `candidate` is a changeover that isn't in the plan yet, and
// `start` is the position of the batch that it would start with.
import time { Date }
import ./changeover { Change }
import ./comparison { Choice, Obstacles, Start }
import ./factory { Delivery, Terms }
import ./plan { Candidate, Plan, Planned, Scheduled }
import ./promises
import ./supply { Outcome, Purchase, Scrap, Shortfall }

// How many more of a part the batch at position `at` uses, if it's changed.
pub spec fn extra_use(plan: Plan, candidate: Candidate, part: Str, at: Int) -> Int {
  planned = plan.batches.get(at) else return 0
  planned.batch.quantity
    * candidate.changes.sum(change => promises.effect(change, planned.batch.module, part))
}

// The same for all of the changed batches before position `end`.
pub spec fn extra_use_before(
  plan: Plan,
  candidate: Candidate,
  start: Int,
  part: Str,
  end: Int,
) -> Int {
  range_list(0, end).sum(at => if start <= at { extra_use(plan, candidate, part, at) } else { 0 })
}

// The stock after each batch, with nothing bought.
pub spec fn levels(plan: Plan, candidate: Candidate, start: Int, part: Str) -> [Int] {
  range_list(0, plan.batches.size).map(at => {
    promises.stock_after(plan, part, at) - extra_use_before(plan, candidate, start, part, at + 1)
  })
}

// All that's in stock or on its way, less all that the planned batches use.
pub spec fn left_over(plan: Plan, candidate: Candidate, start: Int, part: Str) -> Int {
  on_hand = if plan.parts.get(part) is some(known) { Int(known.stock) } else { 0 }
  on_hand
    + promises.deliveries_of(plan, part).sum(delivery => Int(delivery.quantity))
    - range_list(0, plan.batches.size).sum(at => promises.used_by(plan, part, at))
    - extra_use_before(plan, candidate, start, part, plan.batches.size)
}

pub spec fn is_old(candidate: Candidate, part: Str) -> Bool {
  any change in candidate.changes { change.remove is some(fitting) and fitting.part == part }
}

// Whether a planned batch would take more of the part if it were changed. Such a part gets no
// final purchase, even if the changeover also removes it somewhere.
pub spec fn is_new(plan: Plan, candidate: Candidate, part: Str) -> Bool {
  any at in 0..plan.batches.size { extra_use(plan, candidate, part, at) > 0 }
}

pub spec fn may_buy_as_new(changes: [Change], part: Str, terms: Terms) -> Bool {
  terms.cover_days is not none and only_adds(changes, part)
}

pub spec fn only_adds(changes: [Change], part: Str) -> Bool {
  (any change in changes { change.add is some(fitting) and fitting.part == part })
    and not any change in changes { change.remove is some(fitting) and fitting.part == part }
}

pub spec fn is_right(
  outcome: Outcome,
  plan: Plan,
  candidate: Candidate,
  start: Int,
  part: Str,
  today: Date,
) -> Bool {
  terms = plan.parts.get(part)?.terms else return false
  meets_shortage(
    outcome,
    plan,
    levels(plan, candidate, start, part),
    part,
    terms,
    is_old(candidate, part) and not is_new(plan, candidate, part),
    may_buy_as_new(candidate.changes, part, terms),
    today,
  ) and has_right_scrap(outcome, plan, candidate, start, part, terms, today)
}

// ## Shortages and final purchases

// Whether the stock falls by just this many below zero.
pub spec fn is_short_by(stock: [Int], units: Int) -> Bool {
  (every level in stock { level + units >= 0 }) and any level in stock { level + units == 0 }
}

// A shortage is made up by a final purchase if that can be done. That of a new part may be left to
// `buys_new_part`, and has to be if it could all be ordered at once. Any other is reported.
pub spec fn meets_shortage(
  outcome: Outcome,
  plan: Plan,
  stock: [Int],
  part: Str,
  terms: Terms,
  is_for_old: Bool,
  is_for_new: Bool,
  today: Date,
) -> Bool {
  first = stock.find_where(level => level < 0)
    else return outcome.purchase is none and outcome.shortfall is none
  short = plan.batches.get(first) else return false
  match (outcome.purchase, outcome.shortfall) {
    (some(purchase), none) => is_for_old
      and purchase.part == part
      and purchase.needed_by == short.batch.date
      and is_just_enough(purchase, stock, terms)
      and is_in_time(purchase, terms, today)
    (none, some(shortfall)) => shortfall.part == part
      and shortfall.batch == short.code
      and is_short_by(stock, shortfall.units)
      and not ((is_for_old or is_for_new)
        and can_order(shortfall.units, short.batch.date, terms, today))
    (none, none) => is_for_new
    else => false
  }
}

// It's whole packs, and enough for every batch, which one pack fewer wouldn't be.
pub spec fn is_just_enough(purchase: Purchase, stock: [Int], terms: Terms) -> Bool {
  purchase.quantity % terms.pack_size == 0
    and (every level in stock { level + purchase.quantity >= 0 })
    and (any level in stock { level + purchase.quantity - terms.pack_size < 0 })
    and purchase.cost.units == purchase.quantity * terms.unit_cost.units
}

// Whether the supplier takes an order on day `ordered`, and delivers it by `needed_by`.
pub spec fn arrives(ordered: Int, needed_by: Date, terms: Terms) -> Bool {
  ordered + terms.lead_days <= needed_by.day_number()
    and if terms.last_order_date is some(last) { ordered <= last.day_number() }
}

// `order_by` is the last day that would do, and it hasn't passed.
pub spec fn is_in_time(purchase: Purchase, terms: Terms, today: Date) -> Bool {
  today <= purchase.order_by
    and arrives(purchase.order_by.day_number(), purchase.needed_by, terms)
    and not arrives(purchase.order_by.day_number() + 1, purchase.needed_by, terms)
}

pub spec fn can_order(units: Int, needed_by: Date, terms: Terms, today: Date) -> Bool {
  arrives(today.day_number(), needed_by, terms)
    and units <= 1_000_000_000 / terms.pack_size * terms.pack_size
}

// ## New purchases

pub spec fn day_of(batches: [Planned], at: Int) -> Int {
  planned = batches.get(at) else return 0
  planned.batch.date.day_number()
}

pub spec fn are_by_date(batches: [Planned]) -> Bool {
  every later in 0..batches.size {
    every earlier in 0..later { day_of(batches, earlier) <= day_of(batches, later) }
  }
}

// With the `earlier` units that are bought for the days before `date`, a batch of that day would be
// short. `quantity` is whole packs, and prevents a shortage for the days of cover, which one pack
// fewer wouldn't.
pub spec fn is_needed(
  quantity: Int,
  date: Date,
  earlier: Int,
  stock: [Int],
  batches: [Planned],
  terms: Terms,
) -> Bool {
  cover_days = terms.cover_days else return false
  end = date.day_number() + cover_days
  (any at in 0..stock.size {
    day_of(batches, at) == date.day_number() and stock[at] + earlier < 0
  })
    and quantity % terms.pack_size == 0
    and (every at in 0..stock.size {
      if day_of(batches, at) < end { stock[at] + earlier + quantity >= 0 }
    })
    and any at in 0..stock.size {
      day_of(batches, at) < end and stock[at] + earlier + quantity - terms.pack_size < 0
    }
}

// How many of a part are bought for the day with this number, and for those before it.
pub spec fn bought_by(purchases: [Purchase], part: Str, day: Int) -> Int {
  purchases.sum(purchase => {
    if purchase.part == part and purchase.needed_by.day_number() <= day {
      Int(purchase.quantity)
    } else {
      0
    }
  })
}

// They leave no batch short of the part. Each is needed, is in time, and is its day's only one.
pub spec fn are_new_purchases(
  purchases: [Purchase],
  part: Str,
  stock: [Int],
  batches: [Planned],
  terms: Terms,
  today: Date,
) -> Bool {
  (every at in 0..stock.size {
    stock[at] + bought_by(purchases, part, day_of(batches, at)) >= 0
  })
    and every purchase in purchases {
      day = purchase.needed_by.day_number()
      earlier = bought_by(purchases, part, day - 1)
      if purchase.part == part {
        is_needed(purchase.quantity, purchase.needed_by, earlier, stock, batches, terms)
          and bought_by(purchases, part, day) == earlier + purchase.quantity
          and is_in_time(purchase, terms, today)
          and purchase.cost.units == purchase.quantity * terms.unit_cost.units
      }
    }
}

// A part has new purchases only if it may be bought as new, and no shortage of it is reported.
pub spec fn buys_new_part(
  purchases: [Purchase],
  is_reported: Bool,
  plan: Plan,
  candidate: Candidate,
  start: Int,
  part: Str,
  today: Date,
) -> Bool {
  if plan.parts.get(part)?.terms is some(terms)
      and may_buy_as_new(candidate.changes, part, terms)
      and not is_reported {
    are_new_purchases(
      purchases,
      part,
      levels(plan, candidate, start, part),
      plan.batches,
      terms,
      today,
    )
  } else {
    every purchase in purchases { purchase.part != part }
  }
}

// What a list says about a part goes only by its purchases of that part, in any order.
pub proof fn same_new_purchases(
  one: [Purchase],
  other: [Purchase],
  is_reported: Bool,
  plan: Plan,
  candidate: Candidate,
  start: Int,
  part: Str,
  today: Date,
) {
  require every purchase in other {
    if purchase.part == part { one.has(purchase) }
  }

  require every day: Int { bought_by(other, part, day) == bought_by(one, part, day) }
  claim if buys_new_part(one, is_reported, plan, candidate, start, part, today) {
    buys_new_part(other, is_reported, plan, candidate, start, part, today)
  }
}

// ## Late orders

// How many these deliveries bring by the day with this number.
pub spec fn due_by(deliveries: [Delivery], day: Int) -> Int {
  deliveries.sum(delivery => if delivery.date.day_number() <= day {
    Int(delivery.quantity)
  } else {
    0
  })
}

// It hasn't been placed, and wouldn't come on its day if it were placed today.
pub spec fn is_late_order(delivery: Delivery, terms: Terms, today: Date) -> Bool {
  not delivery.is_placed and not arrives(today.day_number(), delivery.date, terms)
}

pub spec fn late_orders(plan: Plan, part: Str, terms: Terms, today: Date) -> [Delivery] {
  promises.deliveries_of(plan, part).filter(delivery => is_late_order(delivery, terms, today))
}

// How many of a part its late orders are meant to bring by the batch at position `at`.
pub spec fn late_by(plan: Plan, part: Str, terms: Terms, at: Int, today: Date) -> Int {
  due_by(late_orders(plan, part, terms, today), day_of(plan.batches, at))
}

// Whether a batch would be short of a part without its late orders, and with nothing bought.
pub spec fn is_short_without_late(
  plan: Plan,
  candidate: Candidate,
  start: Int,
  part: Str,
  terms: Terms,
  today: Date,
) -> Bool {
  stock = levels(plan, candidate, start, part)
  any at in 0..stock.size { stock[at] - late_by(plan, part, terms, at, today) < 0 }
}

pub spec fn is_needed_and_late(
  delivery: Delivery,
  plan: Plan,
  candidate: Candidate,
  start: Int,
  today: Date,
) -> Bool {
  is_changed(candidate, delivery.part)
    and plan.parts.get(delivery.part)?.terms is some(terms)
    and is_late_order(delivery, terms, today)
    and is_short_without_late(plan, candidate, start, delivery.part, terms, today)
}

// They're the late orders of each changed part that's short without them, in the plan's order.
pub spec fn are_late_orders(
  codes: [Text],
  plan: Plan,
  candidate: Candidate,
  start: Int,
  today: Date,
) -> Bool {
  needed = plan.deliveries.filter(
    ((_, delivery)) => is_needed_and_late(delivery, plan, candidate, start, today)
  )

  codes == needed.map(((code, _)) => code)
}

// ## Scrap

// How many of a part the planned batches would use if all were built once more, with every
// changeover made. A module that's left with less than none, in a start that misfits, uses none.
pub spec fn used_again(plan: Plan, candidate: Candidate, part: Str) -> Int {
  plan.batches.sum(planned => {
    module = planned.batch.module
    count = promises.per_module(plan, module, part, plan.batches.size)
      + candidate.changes.sum(change => promises.effect(change, module, part))
    planned.batch.quantity * max(count, 0)
  })
}

// Whether an approved or begun changeover may buy as new a part that `candidate` removes.
// faithful.stet says how that follows from the tables.
pub spec fn has_buyer(candidate: Candidate, part: Str) -> Bool {
  any bought in candidate.old_parts_with_buyer { bought == part }
}

pub spec fn is_replaceable(delivery: Delivery, terms: Terms, today: Date) -> Bool {
  delivery.new_purchase_for is not none
    and not delivery.is_placed
    and arrives(today.day_number(), delivery.date, terms)
}

pub spec fn replaceable(plan: Plan, part: Str, terms: Terms, today: Date) -> [Delivery] {
  promises.deliveries_of(plan, part).filter(delivery => is_replaceable(delivery, terms, today))
}

// The stock after each batch, if these deliveries don't come.
pub spec fn without(deliveries: [Delivery], stock: [Int], batches: [Planned]) -> [Int] {
  range_list(0, stock.size).map(at => stock[at] - due_by(deliveries, day_of(batches, at)))
}

// Whether `more` would be on order, if orders of `stale` in all were worked out afresh. `stock` is
// without them. They become the fewest packs that leave no batch short, or stay as they are if the
// first would be too late. A shortage of over a billion may go either way.
pub spec fn is_redone_by(
  more: Int,
  stale: Int,
  stock: [Int],
  batches: [Planned],
  terms: Terms,
  today: Date,
) -> Bool {
  first = stock.find_where(level => level < 0) else return more == -stale
  due = batches.get(first)?.batch.date else return false
  fresh = stale + more
  is_afresh = arrives(today.day_number(), due, terms)
    and fresh % terms.pack_size == 0
    and (every level in stock { level + fresh >= 0 })
    and any level in stock { level + fresh - terms.pack_size < 0 }
  is_afresh or (more == 0 and any level in stock { not can_order(-level, due, terms, today) })
}

// The same, for a part that `candidate` removes. Its orders stay as they are unless it has a buyer.
pub spec fn orders_change_by(
  more: Int,
  plan: Plan,
  candidate: Candidate,
  start: Int,
  part: Str,
  terms: Terms,
  today: Date,
) -> Bool {
  if not (is_old(candidate, part) and has_buyer(candidate, part)) { return more == 0 }
  replaced = replaceable(plan, part, terms, today)
  stock = without(replaced, levels(plan, candidate, start, part), plan.batches)
  is_redone_by(
    more,
    replaced.sum(delivery => Int(delivery.quantity)),
    stock,
    plan.batches,
    terms,
    today,
  )
}

// It's what's left of an old part beyond what would be used again. That counts its final purchase,
// or if it has none, its orders as the approval would leave them.
pub spec fn has_right_scrap(
  outcome: Outcome,
  plan: Plan,
  candidate: Candidate,
  start: Int,
  part: Str,
  terms: Terms,
  today: Date,
) -> Bool {
  if not is_old(candidate, part) { return outcome.scrap is none }
  (expected, kept) = (left_over(plan, candidate, start, part), used_again(plan, candidate, part))
  if outcome.purchase is some(purchase) {
    return is_scrap(outcome.scrap, part, terms, expected + purchase.quantity - kept)
  }

  any left: Int {
    orders_change_by(left - expected, plan, candidate, start, part, terms, today)
      and is_scrap(outcome.scrap, part, terms, left - kept)
  }
}

pub spec fn is_scrap(scrap: Scrap?, part: Str, terms: Terms, unwanted: Int) -> Bool {
  found = scrap else return unwanted <= 0
  found.part == part
    and found.quantity == unwanted
    and unwanted > 0
    and found.value.units == unwanted * terms.unit_cost.units
}

// ## A whole start

pub spec fn is_changed(candidate: Candidate, part: Str) -> Bool {
  is_old(candidate, part)
    or any change in candidate.changes { change.add is some(fitting) and fitting.part == part }
}

pub spec fn is_about(outcome: Outcome, part: Str) -> Bool {
  (if outcome.shortfall is some(found) { found.part == part })
    and (if outcome.purchase is some(found) { found.part == part })
    and (if outcome.scrap is some(found) { found.part == part })
}

// What a start says about one part.
pub spec fn outcome_in(choice: Choice, shortages: [Shortfall], part: Str) -> Outcome {
  Outcome {
    shortfall: shortages.first_where(found => found.part == part),
    purchase: choice.final_purchases.first_where(found => found.part == part),
    scrap: choice.scrap.first_where(found => found.part == part),
  }
}

// The most entries that it has for a part, in any of its lists.
pub spec fn mentions(choice: Choice, shortages: [Shortfall], part: Str) -> Int {
  max(
    shortages.count(found => found.part == part),
    max(
      choice.final_purchases.count(found => found.part == part),
      choice.scrap.count(found => found.part == part),
    ),
  )
}

pub spec fn adds_up(choice: Choice) -> Bool {
  choice.purchase_cost.units == choice.final_purchases.sum(purchase => purchase.cost.units)
    and choice.scrap_value.units == choice.scrap.sum(scrap => scrap.value.units)
}

// It's right about each part that the changeover removes or adds, says so once, and names no other.
pub spec fn has_right_figures(
  found: Start,
  plan: Plan,
  candidate: Candidate,
  start: Int,
  today: Date,
) -> Bool {
  first = plan.batches.get(start) else return false
  (choice, shortages) = (found.choice, found.obstacles.shortages)
  choice.batch == first.code
    and choice.date == first.batch.date
    and adds_up(choice)
    and every part: Text {
      if is_changed(candidate, part) {
        mentions(choice, shortages, part) <= 1
          and is_right(outcome_in(choice, shortages, part), plan, candidate, start, part, today)
      } else {
        mentions(choice, shortages, part) == 0
      }
    }
}

pub spec fn has_right_new_purchases(
  purchases: [Purchase],
  shortages: [Shortfall],
  plan: Plan,
  candidate: Candidate,
  start: Int,
  today: Date,
) -> Bool {
  (every part: Text {
    is_reported = any found in shortages { found.part == part }
    buys_new_part(purchases, is_reported, plan, candidate, start, part, today)
  })
    and every later in 0..purchases.size {
      every earlier in 0..later {
        (purchases[earlier].needed_by, purchases[earlier].part)
          <= (purchases[later].needed_by, purchases[later].part)
      }
    }
}

// ## The ranking

pub spec fn can_start_at(plan: Plan, candidate: Candidate, at: Int) -> Bool {
  plan.batches.get(at) is some(planned)
    and any change in candidate.changes { change.module == planned.batch.module }
}

pub spec fn has_no_obstacle(start: Start) -> Bool {
  Obstacles { shortages, late_orders, refused_by, must_follow, misfits } = start.obstacles
  shortages.is_empty()
    and late_orders.is_empty()
    and refused_by.is_empty()
    and must_follow.is_empty()
    and misfits.is_empty()
}

pub spec fn units_short(start: Start) -> Int {
  start.obstacles.shortages.sum(shortfall => shortfall.units)
}

// Whether the start at position `at` is better than the one at `other_at`.
pub spec fn is_better(start: Start, at: Int, other: Start, other_at: Int) -> Bool {
  (ours, theirs) = (start.choice, other.choice)
  if has_no_obstacle(start) != has_no_obstacle(other) { return has_no_obstacle(start) }
  if units_short(start) != units_short(other) { return units_short(start) < units_short(other) }
  if ours.scrap_value != theirs.scrap_value { return ours.scrap_value < theirs.scrap_value }
  if ours.purchase_cost != theirs.purchase_cost { return ours.purchase_cost < theirs.purchase_cost }
  at < other_at
}

// ## The harm that a wrong purchase would do

// Whether `approved` is the plan once `scheduled` is in it, as far as one part's stock goes.
pub spec fn is_approval_of(
  approved: Plan,
  plan: Plan,
  scheduled: Scheduled,
  part: Str,
  purchase: Purchase?,
  new_purchases: [Purchase],
) -> Bool {
  identical(approved.parts, plan.parts)
    and identical(approved.modules, plan.modules)
    and identical(approved.batches, plan.batches)
    and identical(approved.approved, plan.approved + [scheduled])
    and every date: Date {
      arrived_by(approved, part, date)
        == arrived_by(plan, part, date)
          + bought_by(new_purchases, part, date.day_number())
          + if purchase is some(bought) and bought.needed_by <= date {
            Int(bought.quantity)
          } else {
            0
          }
    }
}

pub spec fn arrived_by(plan: Plan, part: Str, date: Date) -> Int {
  promises.deliveries_of(plan, part).sum(delivery => {
    if delivery.date <= date { Int(delivery.quantity) } else { 0 }
  })
}

// With its purchases delivered on their days, a start that reports no shortage has none, by the
// measure of the third promise. One that reports a shortage does have one. `scheduled` is the
// candidate with that start.
pub proof fn no_batch_goes_short(
  outcome: Outcome,
  new_purchases: [Purchase],
  plan: Plan,
  candidate: Candidate,
  scheduled: Scheduled,
  part: Str,
  today: Date,
  approved: Plan,
) {
  require identical(scheduled.changes, candidate.changes)
  require is_right(outcome, plan, candidate, scheduled.start, part, today)
  require buys_new_part(
    new_purchases,
    outcome.shortfall is not none,
    plan,
    candidate,
    scheduled.start,
    part,
    today,
  )
  require is_approval_of(approved, plan, scheduled, part, outcome.purchase, new_purchases)
  require every later in 0..plan.batches.size {
    every earlier in 0..later {
      plan.batches[earlier].batch.date <= plan.batches[later].batch.date
    }
  }

  claim promises.never_runs_out(approved, part) == (outcome.shortfall is none)

  stock = levels(plan, candidate, scheduled.start, part)
  prove every at in 0..plan.batches.size {
    promises.stock_after(approved, part, at)
      == stock[at]
        + bought_by(new_purchases, part, day_of(plan.batches, at))
        + if outcome.purchase is some(bought) and bought.needed_by <= plan.batches[at].batch.date {
          Int(bought.quantity)
        } else {
          0
        }
  } by {
    adds_use(approved, plan, candidate, scheduled, part, at + 1)
  }

  // Nothing is bought of a part whose shortage is reported, so its first short batch stays short.
  if outcome.shortfall is not none {
    prove every day: Int { bought_by(new_purchases, part, day) == 0 }
    if stock.find_where(level => level < 0) is some(first) {
      prove promises.stock_after(approved, part, first) < 0
    }
  }
}

proof fn adds_use(
  approved: Plan,
  plan: Plan,
  candidate: Candidate,
  scheduled: Scheduled,
  part: Str,
  end: Int,
) {
  require identical(scheduled.changes, candidate.changes)
  require identical(approved.modules, plan.modules), identical(approved.batches, plan.batches)
  require identical(approved.approved, plan.approved + [scheduled])
  claim range_list(0, end).sum(at => promises.used_by(approved, part, at))
    == range_list(0, end).sum(at => promises.used_by(plan, part, at))
      + extra_use_before(plan, candidate, scheduled.start, part, end)

  prove every at in 0..end {
    promises.used_by(approved, part, at)
      == promises.used_by(plan, part, at)
        + if scheduled.start <= at { extra_use(plan, candidate, part, at) } else { 0 }
  }
}
