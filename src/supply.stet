// What starting a changeover at a given batch does to the stock of one part.
import error
import json { Json }
import time { Date }
import ./advice
import ./buying { Need }
import ./changeover { extra_per_module }
import ./factory { Code, Delivery, Terms, Units, Yuan }
import ./plan { Candidate, Plan, Planned }
import ./promises

// `batch` is the first that can't be built, and `units` is how far the stock falls below zero.
pub data Shortfall is Json { part: Code, batch: Text, units: Int }

// The last order of an old part, for the batches that still use it, or an order of a new one.
pub data Purchase is Json {
  part: Code,
  quantity: Units,
  cost: Yuan,
  order_by: Date,
  needed_by: Date,
}

pub data Scrap is Json { part: Code, quantity: Int, value: Yuan }

pub data Outcome { shortfall: Shortfall? = none, purchase: Purchase? = none, scrap: Scrap? = none }

// The orders of a part that would be worked out afresh: their total, and the stock after each batch
// with neither them nor the changeover.
data Replaceable { units: Int, levels: List<Int> }

// All that doesn't depend on the starting batch.
pub type Supply {
  pub readonly part: Code,
  pub readonly terms: Terms,
  may_buy: Bool,  // It's removed, and no planned batch would take more of it.
  may_buy_as_new: Bool,
  is_removed: Bool,
  used_again: Int,                  // What's left of a removed part is scrap, beyond this many.
  levels: List<Int>,                // the stock after each batch, without the changeover
  extras: List<Int>,                // how many more each batch uses, if it's changed
  after_last: Int,                  // how many arrive after the last batch
  levels_without_late: List<Int>?,  // It's none if the part has no late order.
  // It's none unless the part is removed, and another changeover may buy it.
  replaceable: Replaceable?,
}

pub spec fn Supply.is_for(self, plan: Plan, candidate: Candidate, today: Date) -> Bool {
  count = plan.batches.size
  count > 0
    and plan.parts.get(@part)?.terms == @terms
    and @may_buy == (advice.is_old(candidate, @part) and not advice.is_new(plan, candidate, @part))
    and @may_buy_as_new == advice.may_buy_as_new(candidate.changes, @part, @terms)
    and @is_removed == advice.is_old(candidate, @part)
    and @used_again == advice.used_again(plan, candidate, @part)
    and @levels.size == count
    and (every at in 0..count { @levels[at] == promises.stock_after(plan, @part, at) })
    and @extras.size == count
    and (every at in 0..count { @extras[at] == advice.extra_use(plan, candidate, @part, at) })
    and @levels[count - 1] + @after_last == advice.left_over(plan, candidate, count, @part)
    and (if @replaceable is some(found) {
      orders = advice.replaceable(plan, @part, @terms, today)
      @is_removed
        and advice.has_buyer(candidate, @part)
        and found.units == orders.sum(delivery => Int(delivery.quantity))
        and found.levels == advice.without(orders, @levels, plan.batches)
    } else {
      not (@is_removed and advice.has_buyer(candidate, @part))
    })
    and if @levels_without_late is some(levels) {
      levels.size == count and every at in 0..count {
        levels[at] == @levels[at] - advice.late_by(plan, @part, @terms, at, today)
      }
    } else {
      every (_, delivery) in plan.deliveries {
        if delivery.part == @part { not advice.is_late_order(delivery, @terms, today) }
      }
    }
}

pub fn Supply.new(plan: Plan, candidate: Candidate, part: Code, today: Date) -> Supply {
  claim result.part == part and result.is_for(plan, candidate, today)

  last = plan.batches.last() else panic("there's a batch to start with")
  incoming = plan.deliveries_of(part)
  prove incoming.sum(delivery => Int(delivery.quantity))
    == incoming.sum(delivery => if delivery.date > last.batch.date {
      Int(delivery.quantity)
    } else {
      0
    })
      + incoming.sum(delivery => if delivery.date <= last.batch.date {
        Int(delivery.quantity)
      } else {
        0
      })

  prove advice.extra_use_before(plan, candidate, plan.batches.size, part, plan.batches.size) == 0
  is_removed = candidate.changes.any(change => change.remove?.part == part)
  extras = plan.batches.map(
    planned => planned.batch.quantity
      * extra_per_module(candidate.changes, planned.batch.module, part)
  )
  terms = plan.parts.get(part)?.terms else panic("a part is never removed")
  levels = plan.project(part)
  late = late_orders_of(plan, part, terms, today)
  Supply {
    part,
    terms,
    may_buy: is_removed and extras.all(extra => extra <= 0),
    may_buy_as_new: buying.may_buy_as_new(candidate.changes, part, terms),
    is_removed,
    used_again: plan.used_again(part, candidate),
    levels_without_late: if late.is_empty() { none } else { without(late, levels, plan.batches) },
    replaceable: if is_removed and candidate.old_parts_with_buyer.has(part) {
      replaceable_of(plan, part, levels, terms, today)
    } else {
      none
    },
    levels,
    extras,
    after_last: incoming.sum(delivery => if delivery.date > last.batch.date {
      Int(delivery.quantity)
    } else {
      0
    }),
  }
}

fn replaceable_of(plan: Plan, part: Code, levels: [Int], terms: Terms, today: Date) -> Replaceable {
  spec listed = advice.replaceable(plan, part, terms, today)
  claim result.units == listed.sum(delivery => Int(delivery.quantity))
  claim result.levels == advice.without(listed, levels, plan.batches)

  orders = plan.deliveries_of(part).filter(delivery => delivery.is_replaceable(terms, today))
  Replaceable {
    units: orders.sum(delivery => Int(delivery.quantity)),
    levels: without(orders, levels, plan.batches),
  }
}

fn late_orders_of(plan: Plan, part: Code, terms: Terms, today: Date) -> List<Delivery> {
  claim identical(
    result,
    promises.deliveries_of(plan, part)
      .filter(delivery => advice.is_late_order(delivery, terms, today)),
  )
  claim if result.is_empty() {
    every (_, delivery) in plan.deliveries {
      if delivery.part == part { not advice.is_late_order(delivery, terms, today) }
    }
  }

  plan.deliveries_of(part).filter(delivery => delivery.is_late_order(terms, today))
}

// The stock after each batch, if some of the deliveries that it counts don't come.
fn without(deliveries: [Delivery], levels: [Int], batches: [Planned]) -> List<Int> {
  require levels.size == batches.size
  claim result.size == levels.size
  claim every at in 0..levels.size {
    result[at] == levels[at] - advice.due_by(deliveries, advice.day_of(batches, at))
  }

  List.filled_by(levels.size, at => {
    date = batches[at].batch.date
    levels[at]
      - deliveries.sum(delivery => if delivery.date <= date { Int(delivery.quantity) } else { 0 })
  })
}

// How the stock goes if the changeover starts with some batch. `lowest` is 0 if it's never short.
data Course { first_short: Size?, lowest: Int, last: Int }

spec fn Supply.levels_from(self, levels: [Int], start: Int) -> [Int] {
  range_list(0, levels.size).map(at => levels[at] - @extra_before(start, at + 1))
}

spec fn Supply.extra_before(self, start: Int, end: Int) -> Int {
  range_list(0, end).sum(at => if start <= at { @extras.get(at) else 0 } else { 0 })
}

// `levels` has the stock after each batch, without the changeover.
fn Supply.course(self, levels: [Int], start: Size) -> Course {
  spec stock = @levels_from(levels, start)
  claim result.first_short == stock.find_where(level => level < 0)
  claim if result.first_short is not none {
    advice.is_short_by(stock, -result.lowest) and result.lowest < 0
  }

  claim if levels.size > 0 { result.last == stock[levels.size - 1] }

  var extra = 0, level = 0, lowest = 0, first_short: Size? = none
  for at, unchanged in levels {
    invariant extra == @extra_before(start, at)
    invariant if at > 0 { level == stock[at - 1] }
    invariant lowest <= 0 and every earlier in 0..at { lowest <= stock[earlier] }
    invariant lowest == 0 or any earlier in 0..at { lowest == stock[earlier] }
    invariant (first_short is none) == (lowest == 0)
    invariant if first_short is some(first) {
      first < at and stock[first] < 0 and every earlier in 0..first { stock[earlier] >= 0 }
    }

    if at >= start { extra += @extras[at] }
    level = unchanged - extra
    prove extra == @extra_before(start, at + 1)
    if level < 0 and first_short is none { first_short = at }
    lowest = min(lowest, level)
  }

  Course { first_short, lowest, last: level }
}

proof fn Supply.has_levels(self, plan: Plan, candidate: Candidate, start: Int, today: Date) {
  require @is_for(plan, candidate, today)
  claim @levels_from(@levels, start) == advice.levels(plan, candidate, start, @part)
  claim @levels_from(@levels, start)[@levels.size - 1] + @after_last
    == advice.left_over(plan, candidate, start, @part)
}

pub fn Supply.outcome(self, plan: Plan, start: Size, today: Date) -> Outcome {
  claim every candidate: Candidate {
    if succeeds and @is_for(plan, candidate, today) {
      advice.is_right(result, plan, candidate, start, @part, today)
    }
  } by {
    if @is_for(plan, candidate, today) { @has_levels(plan, candidate, start, today) }
  }

  Course { first_short, lowest, last } = @course(@levels, start)
  var outcome = Outcome {}
  if first_short is some(at) {
    short = plan.batches[at]
    outcome.purchase = @final_purchase(-lowest, short.batch.date, today)
    is_bought_as_new =
      @may_buy_as_new and @can_buy(plan, @levels, start, -lowest, short.batch.date, today)
    if outcome.purchase is none and not is_bought_as_new {
      outcome.shortfall = Shortfall { part: @part, batch: short.code, units: -lowest }
    }
  }

  bought = if outcome.purchase is some(purchase) {
    Int(purchase.quantity)
  } else {
    @change_in_orders(plan, start, today)
  }

  unwanted = last + @after_last + bought - @used_again
  if @is_removed and unwanted > 0 {
    outcome.scrap = Scrap { part: @part, quantity: unwanted, value: @value_of(unwanted) }
  }

  outcome
}

// Whether new purchases can make up a shortage of `missing` at its deepest, which begins on `due`.
fn Supply.can_buy(
  self,
  plan: Plan,
  levels: [Int],
  start: Size,
  missing: Int,
  due: Date,
  today: Date,
) -> Bool {
  require missing > 0
  claim if advice.can_order(missing, due, @terms, today) { result }
  claim if result { advice.arrives(today.day_number(), due, @terms) }

  if @terms.is_late(due, today) { return false }

  // If it could all be ordered at once, so can each new purchase, and they needn't be worked out.
  buying.quantity_for(missing, due, @terms, today) is not none
    or @needs(plan, levels, start, today) is not none
}

// How many more would be on order once an approval had the part's new purchases worked out afresh.
// Each is the fewest packs that will do, so together they're the fewest for the deepest shortage.
fn Supply.change_in_orders(self, plan: Plan, start: Size, today: Date) -> Int {
  claim every candidate: Candidate {
    if @is_for(plan, candidate, today) {
      advice.orders_change_by(result, plan, candidate, start, @part, @terms, today)
    }
  } by {
    if @is_for(plan, candidate, today) { @has_levels(plan, candidate, start, today) }
  }

  Replaceable { units, levels } = @replaceable else return 0
  Course { first_short, lowest, .. } = @course(levels, start)
  due = plan.batches[first_short else return -units].batch.date
  if not @can_buy(plan, levels, start, -lowest, due, today) { return 0 }
  (-lowest).round_up(@terms.pack_size) - units
}

// Whether the part has late orders, and would be short without them and with nothing bought.
pub fn Supply.needs_late_orders(self, start: Size) -> Bool {
  claim every plan: Plan, candidate: Candidate, today: Date {
    if @is_for(plan, candidate, today) and @levels_without_late is not none {
      result == advice.is_short_without_late(plan, candidate, start, @part, @terms, today)
    }
  } by {
    if @is_for(plan, candidate, today) { @has_levels(plan, candidate, start, today) }
  }

  @levels_without_late is some(levels) and @course(levels, start).first_short is not none
}

// Returns none if the part may not be bought, or no order could bring enough in time.
fn Supply.final_purchase(self, missing: Int, needed_by: Date, today: Date) -> Purchase? {
  require missing > 0
  claim if succeeds {
    (result is not none) == (@may_buy and advice.can_order(missing, needed_by, @terms, today))
  }

  claim if succeeds and result is some(purchase) {
    purchase.part == @part
      and purchase.needed_by == needed_by
      and purchase.quantity % @terms.pack_size == 0
      and missing <= purchase.quantity < missing + @terms.pack_size
      and purchase.cost.units == purchase.quantity * @terms.unit_cost.units
  }

  claim if succeeds and result is some(purchase) { advice.is_in_time(purchase, @terms, today) }

  if not @may_buy { return none }
  quantity = try Units.of(missing.round_up(@terms.pack_size))
  order_by = try @terms.order_by(needed_by)
  if order_by < today { return none }
  Purchase { part: @part, quantity, cost: @value_of(quantity), order_by, needed_by }
}

fn Supply.needs(self, plan: Plan, levels: [Int], start: Size, today: Date) -> List<Need>? {
  claim if advice.are_by_date(plan.batches) and result is some(found) {
    stock = @levels_from(levels, start)
    buying.are_needed(found, stock, plan.batches, @terms, today)
      and buying.are_enough(found, stock, plan.batches, stock.size)
  }

  buying.needs(@stock_from(levels, start), plan.batches, @terms, today)
}

fn Supply.stock_from(self, levels: [Int], start: Size) -> List<Int> {
  claim result == @levels_from(levels, start)

  var stock = List<Int>(), extra = 0
  for at, unchanged in levels {
    invariant extra == @extra_before(start, at)

    if at >= start { extra += @extras[at] }
    stock.push(unchanged - extra)
  }

  stock
}

// This is for a part whose `outcome` has no shortfall.
pub fn Supply.new_purchases(self, plan: Plan, start: Size, today: Date) -> List<Purchase> {
  claim if succeeds {
    every purchase in result { purchase.part == @part }
  }

  claim every candidate: Candidate {
    if succeeds and @is_for(plan, candidate, today) and advice.are_by_date(plan.batches) {
      advice.buys_new_part(result, false, plan, candidate, start, @part, today)
    }
  } by {
    if @is_for(plan, candidate, today) { @has_levels(plan, candidate, start, today) }
  }

  if not @may_buy_as_new { return [] }
  needs = @needs(plan, @levels, start, today) else panic("its outcome would have had a shortfall")
  var purchases = List<Purchase>()
  for done, need in needs {
    invariant @are_for(purchases, needs[..done], today)
    invariant every day: Int {
      advice.bought_by(purchases, @part, day) == buying.bought_by(needs[..done], day)
    }

    purchases.push(@new_purchase(need))
  }

  purchases
}

spec fn Supply.is_purchase_for(self, purchase: Purchase, need: Need, today: Date) -> Bool {
  purchase.part == @part
    and purchase.quantity == need.quantity
    and purchase.needed_by == need.date
    and purchase.cost.units == purchase.quantity * @terms.unit_cost.units
    and if advice.arrives(today.day_number(), need.date, @terms) {
      advice.is_in_time(purchase, @terms, today)
    }
}

spec fn Supply.are_for(self, purchases: [Purchase], needs: [Need], today: Date) -> Bool {
  purchases.size == needs.size
    and every at in 0..needs.size { @is_purchase_for(purchases[at], needs[at], today) }
}

fn Supply.new_purchase(self, need: Need) -> Purchase {
  claim every today: Date {
    if succeeds { @is_purchase_for(result, need, today) }
  }

  Purchase {
    part: @part,
    quantity: need.quantity,
    cost: @value_of(need.quantity),
    order_by: @terms.order_by(need.date) else panic("it can be ordered in time"),
    needed_by: need.date,
  }
}

fn Supply.value_of(self, quantity: Int) -> Yuan {
  Yuan.units(@terms.unit_cost.units.checked_mul(quantity) else fail too_much_money())
}

pub fn too_much_money() -> error.Error {
  error.new(422, "the parts are worth too much to add up", code: "too_much_money")
}
