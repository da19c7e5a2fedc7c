// What starting a changeover at a given batch does to the stock of one part.
import error
import json { Json }
import time { Date }
import ./advice
import ./buying { Need }
import ./changeover { extra_per_module }
import ./factory { Code, Delivery, Terms, Units, Yuan }
import ./outlook { Outlook, Shortage }
import ./plan { Candidate, Plan }

// `batch` is the first that can't be built, and `units` is how far the stock falls below zero.
pub data Shortfall is Json { part: Code, batch: Text, units: Int }

// The last order of an old part, for the batches that still use it, or an order of a new one.
pub data Purchase is Json {
  part: Code,
  quantity: Units,
  cost: Yuan,
  order_by: Date,
  needed_by: Date,
}

pub data Scrap is Json { part: Code, quantity: Int, value: Yuan }

pub data Outcome { shortfall: Shortfall? = none, purchase: Purchase? = none, scrap: Scrap? = none }

// All that doesn't depend on the starting batch.
pub type Supply {
  pub readonly part: Code,
  pub readonly terms: Terms,
  may_buy: Bool,  // It's removed, and no planned batch would take more of it.
  may_buy_as_new: Bool,
  is_removed: Bool,
  used_again: Int,  // What's left of a removed part is scrap, beyond this many.
  expected: Outlook,
  without_late: Outlook?,  // It's none if the part has no late order.
  // It's none unless the part is removed, and another changeover buys it.
  without_replaceable: Outlook?,
}

pub spec fn Supply.is_for(self, plan: Plan, candidate: Candidate, today: Date) -> Bool {
  late = advice.late_orders(plan, @part, @terms, today)
  replaceable = advice.replaceable(plan, @part, @terms, today)
  plan.parts.get(@part)?.terms == @terms
    and @may_buy == (advice.is_old(candidate, @part) and not advice.is_new(plan, candidate, @part))
    and @may_buy_as_new == advice.may_buy_as_new(candidate.changes, @part, @terms)
    and @is_removed == advice.is_old(candidate, @part)
    and @used_again == advice.used_again(plan, candidate, @part)
    and @expected.is_for(plan, candidate, @part)
    and (if @without_replaceable is some(outlook) {
      @is_removed
        and advice.has_buyer(candidate, @part)
        and outlook.is_without(replaceable, @expected, plan.batches)
    } else {
      not (@is_removed and advice.has_buyer(candidate, @part))
    })
    and if @without_late is some(outlook) {
      outlook.is_without(late, @expected, plan.batches)
    } else {
      every (_, delivery) in plan.deliveries {
        if delivery.part == @part { not advice.is_late_order(delivery, @terms, today) }
      }
    }
}

pub fn Supply.new(plan: Plan, candidate: Candidate, part: Code, today: Date) -> Supply {
  claim result.part == part and result.is_for(plan, candidate, today)

  is_removed = candidate.changes.any(change => change.remove?.part == part)
  terms = plan.parts.get(part)?.terms else panic("a part is never removed")
  expected = Outlook(plan, candidate, part)
  late = late_orders_of(plan, part, terms, today)
  Supply {
    part,
    terms,
    may_buy: is_removed and not takes_more(plan, candidate, part),
    may_buy_as_new: buying.may_buy_as_new(candidate.changes, part, terms),
    is_removed,
    used_again: plan.used_again(part, candidate),
    without_late: if late.is_empty() { none } else { expected.without(late, plan.batches) },
    without_replaceable: if is_removed and candidate.old_parts_with_buyer.has(part) {
      expected.without(replaceable_of(plan, part, terms, today), plan.batches)
    } else {
      none
    },
    expected,
  }
}

// Whether a planned batch would take more of the part if it were changed.
fn takes_more(plan: Plan, candidate: Candidate, part: Str) -> Bool {
  claim result == advice.is_new(plan, candidate, part)

  plan.batches.any(planned => extra_per_module(candidate.changes, planned.batch.module, part) > 0)
}

fn replaceable_of(plan: Plan, part: Code, terms: Terms, today: Date) -> List<Delivery> {
  claim identical(result, advice.replaceable(plan, part, terms, today))

  plan.deliveries_of(part).filter(delivery => delivery.is_replaceable(terms, today))
}

fn late_orders_of(plan: Plan, part: Code, terms: Terms, today: Date) -> List<Delivery> {
  claim identical(result, advice.late_orders(plan, part, terms, today))
  claim if result.is_empty() {
    every (_, delivery) in plan.deliveries {
      if delivery.part == part { not advice.is_late_order(delivery, terms, today) }
    }
  }

  plan.deliveries_of(part).filter(delivery => delivery.is_late_order(terms, today))
}

pub fn Supply.outcome(self, plan: Plan, start: Size, today: Date) -> Outcome {
  require start < plan.batches.size
  claim every candidate: Candidate {
    if succeeds and @is_for(plan, candidate, today) {
      advice.is_right(result, plan, candidate, start, @part, today)
    }
  }

  var outcome = Outcome {}
  if @expected.shortage(start) is some(shortage) {
    short = plan.batches[shortage.first]
    outcome.purchase = @final_purchase(shortage.units, short.batch.date, today)
    is_bought_as_new =
      @may_buy_as_new and @can_buy(plan, @expected, start, shortage.units, short.batch.date, today)
    if outcome.purchase is none and not is_bought_as_new {
      outcome.shortfall = Shortfall { part: @part, batch: short.code, units: shortage.units }
    }
  }

  left = if outcome.purchase is some(purchase) {
    @expected.left_over(start) + purchase.quantity
  } else {
    @left_after_replanning(plan, start, today)
  }

  unwanted = left - @used_again
  if @is_removed and unwanted > 0 {
    outcome.scrap = Scrap { part: @part, quantity: unwanted, value: @value_of(unwanted) }
  }

  outcome
}

// Whether new purchases can make up a shortage of `missing` at its deepest, which begins on `due`.
fn Supply.can_buy(
  self,
  plan: Plan,
  outlook: Outlook,
  start: Size,
  missing: Int,
  due: Date,
  today: Date,
) -> Bool {
  require missing > 0
  claim if advice.can_order(missing, due, @terms, today) { result }
  claim if result { advice.arrives(today.day_number(), due, @terms) }

  if @terms.is_late(due, today) { return false }

  // If it could all be ordered at once, so can each new purchase, and they needn't be worked out.
  buying.quantity_for(missing, due, @terms, today) is not none
    or buying.needs(outlook.levels(start), plan.batches, @terms, today) is not none
}

// What's left over once an approval has had the part's new purchases worked out afresh. Each is the
// fewest packs that will do, so together they're the fewest for the deepest shortage.
fn Supply.left_after_replanning(self, plan: Plan, start: Size, today: Date) -> Int {
  require start < plan.batches.size
  claim every candidate: Candidate {
    if @is_for(plan, candidate, today) {
      more = result - advice.left_over(plan, candidate, start, @part)
      advice.orders_change_by(more, plan, candidate, start, @part, @terms, today)
    }
  }

  outlook = @without_replaceable else return @expected.left_over(start)
  Shortage { first, units } = outlook.shortage(start) else return outlook.left_over(start)
  if @can_buy(plan, outlook, start, units, plan.batches[first].batch.date, today) {
    outlook.left_over(start) + units.round_up(@terms.pack_size)
  } else {
    @expected.left_over(start)
  }
}

// Whether the part has late orders, and would be short without them and with nothing bought.
pub fn Supply.needs_late_orders(self, start: Size) -> Bool {
  claim every plan: Plan, candidate: Candidate, today: Date {
    if @is_for(plan, candidate, today) and start < plan.batches.size and @without_late is not none {
      result == advice.is_short_without_late(plan, candidate, start, @part, @terms, today)
    }
  }

  @without_late is some(outlook) and outlook.shortage(start) is not none
}

// Returns none if the part may not be bought, or no order could bring enough in time.
fn Supply.final_purchase(self, missing: Int, needed_by: Date, today: Date) -> Purchase? {
  require missing > 0
  claim if succeeds {
    (result is not none) == (@may_buy and advice.can_order(missing, needed_by, @terms, today))
  }

  claim if succeeds and result is some(purchase) {
    purchase.part == @part
      and purchase.needed_by == needed_by
      and purchase.quantity % @terms.pack_size == 0
      and missing <= purchase.quantity < missing + @terms.pack_size
      and purchase.cost.units == purchase.quantity * @terms.unit_cost.units
  }

  claim if succeeds and result is some(purchase) { advice.is_in_time(purchase, @terms, today) }

  if not @may_buy { return none }
  quantity = try Units.of(missing.round_up(@terms.pack_size))
  order_by = try @terms.order_by(needed_by)
  if order_by < today { return none }
  Purchase { part: @part, quantity, cost: @value_of(quantity), order_by, needed_by }
}

// This is for a part whose `outcome` has no shortfall.
pub fn Supply.new_purchases(self, plan: Plan, start: Size, today: Date) -> List<Purchase> {
  require start < plan.batches.size
  claim if succeeds {
    every purchase in result { purchase.part == @part }
  }

  claim every candidate: Candidate {
    if succeeds and @is_for(plan, candidate, today) and advice.are_by_date(plan.batches) {
      advice.buys_new_part(result, false, plan, candidate, start, @part, today)
    }
  }

  if not @may_buy_as_new { return [] }
  needs = buying.needs(@expected.levels(start), plan.batches, @terms, today)
    else panic("its outcome would have had a shortfall")
  var purchases = List<Purchase>()
  for done, need in needs {
    invariant @are_for(purchases, needs[..done], today)
    invariant every day: Int {
      advice.bought_by(purchases, @part, day) == buying.bought_by(needs[..done], day)
    }

    purchases.push(@new_purchase(need))
  }

  purchases
}

spec fn Supply.is_purchase_for(self, purchase: Purchase, need: Need, today: Date) -> Bool {
  purchase.part == @part
    and purchase.quantity == need.quantity
    and purchase.needed_by == need.date
    and purchase.cost.units == purchase.quantity * @terms.unit_cost.units
    and if advice.arrives(today.day_number(), need.date, @terms) {
      advice.is_in_time(purchase, @terms, today)
    }
}

spec fn Supply.are_for(self, purchases: [Purchase], needs: [Need], today: Date) -> Bool {
  purchases.size == needs.size
    and every at in 0..needs.size { @is_purchase_for(purchases[at], needs[at], today) }
}

fn Supply.new_purchase(self, need: Need) -> Purchase {
  claim every today: Date {
    if succeeds { @is_purchase_for(result, need, today) }
  }

  Purchase {
    part: @part,
    quantity: need.quantity,
    cost: @value_of(need.quantity),
    order_by: @terms.order_by(need.date) else panic("it can be ordered in time"),
    needed_by: need.date,
  }
}

fn Supply.value_of(self, quantity: Int) -> Yuan {
  Yuan.units(@terms.unit_cost.units.checked_mul(quantity) else fail too_much_money())
}

pub fn too_much_money() -> error.Error {
  error.new(422, "the parts are worth too much to add up", code: "too_much_money")
}
