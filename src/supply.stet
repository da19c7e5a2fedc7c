// What starting a changeover at a given batch does to the stock of one part.
import error
import json { Json }
import time { Date }
import ./advice
import ./buying { Need }
import ./factory { Code, Delivery, Terms, Units, Yuan }
import ./outlook { Outlook, Shortage }
import ./plan { Candidate, Plan, Planned }

// `batch` is the first that can't be built, and `units` is how far the stock falls below zero.
pub data Shortfall is Json { part: Code, batch: Text, units: Int }

// The last order of an old part, for the batches that still use it, or an order of a new one.
pub data Purchase is Json {
  part: Code,
  quantity: Units,
  cost: Yuan,
  order_by: Date,
  needed_by: Date,
}

pub data Scrap is Json { part: Code, quantity: Int, value: Yuan }

pub data Outcome { shortfall: Shortfall? = none, purchase: Purchase? = none, scrap: Scrap? = none }

// How the service may make up a shortage of the part.
type Remedy = final_purchase | new_purchases | only_report

// What's left of a part that the changeover removes is scrap, beyond `used_again`. If another
// changeover buys the part, the approval works its orders out afresh, from `without_replaceable`.
data Removal { used_again: Int, without_replaceable: Outlook? }

// All that doesn't depend on the starting batch.
pub type Supply {
  pub readonly part: Code,
  pub readonly terms: Terms,
  remedy: Remedy,
  expected: Outlook,       // with every delivery
  without_late: Outlook?,  // It's none if the part has no late order.
  removal: Removal?,       // It's none if the part is only added.
}

pub spec fn Supply.is_for(self, plan: Plan, candidate: Candidate, today: Date) -> Bool {
  plan.parts.get(@part)?.terms == @terms
    and is_remedy_for(@remedy, plan, candidate, @part, @terms)
    and @expected.is_for(plan, candidate, @part)
    and @knows_late_orders(plan, today)
    and @knows_removal(plan, candidate, today)
}

spec fn is_remedy_for(
  remedy: Remedy,
  plan: Plan,
  candidate: Candidate,
  part: Str,
  terms: Terms,
) -> Bool {
  (remedy is :final_purchase)
      == (advice.is_old(candidate, part) and not advice.is_new(plan, candidate, part))
    and (remedy is :new_purchases) == advice.may_buy_as_new(candidate.changes, part, terms)
}

spec fn Supply.knows_late_orders(self, plan: Plan, today: Date) -> Bool {
  if @without_late is some(outlook) {
    outlook.is_without(advice.late_orders(plan, @part, @terms, today), @expected, plan.batches)
  } else {
    every (_, delivery) in plan.deliveries {
      if delivery.part == @part { not advice.is_late_order(delivery, @terms, today) }
    }
  }
}

spec fn Supply.knows_removal(self, plan: Plan, candidate: Candidate, today: Date) -> Bool {
  removal = @removal else return not advice.is_old(candidate, @part)
  advice.is_old(candidate, @part)
    and removal.used_again == advice.used_again(plan, candidate, @part)
    and (removal.without_replaceable is not none) == advice.has_buyer(candidate, @part)
    and if removal.without_replaceable is some(outlook) {
      outlook.is_without(advice.replaceable(plan, @part, @terms, today), @expected, plan.batches)
    }
}

pub fn Supply.new(plan: Plan, candidate: Candidate, part: Code, today: Date) -> Supply {
  claim result.part == part and result.is_for(plan, candidate, today)

  terms = plan.parts.get(part)?.terms else panic("a part is never removed")
  expected = Outlook(plan, candidate, part)
  late = late_orders_of(plan, part, terms, today)
  without_replaceable = if candidate.old_parts_with_buyer.has(part) {
    some(expected.without(replaceable_of(plan, part, terms, today), plan.batches))
  } else {
    none
  }

  Supply {
    part,
    terms,
    remedy: remedy_for(candidate, part, terms, expected.takes_more),
    without_late: if late.is_empty() { none } else { expected.without(late, plan.batches) },
    expected,
    removal: if removes(candidate, part) {
      Removal { used_again: plan.used_again(part, candidate), without_replaceable }
    } else {
      none
    },
  }
}

fn removes(candidate: Candidate, part: Str) -> Bool {
  candidate.changes.any(change => change.remove?.part == part)
}

fn remedy_for(candidate: Candidate, part: Str, terms: Terms, takes_more: Bool) -> Remedy {
  if buying.may_buy_as_new(candidate.changes, part, terms) { return :new_purchases }
  if removes(candidate, part) and not takes_more { :final_purchase } else { :only_report }
}

fn late_orders_of(plan: Plan, part: Code, terms: Terms, today: Date) -> List<Delivery> {
  claim identical(result, advice.late_orders(plan, part, terms, today))
  claim if result.is_empty() {
    every (_, delivery) in plan.deliveries {
      if delivery.part == part { not advice.is_late_order(delivery, terms, today) }
    }
  }

  plan.deliveries_of(part).filter(delivery => delivery.is_late_order(terms, today))
}

fn replaceable_of(plan: Plan, part: Code, terms: Terms, today: Date) -> List<Delivery> {
  claim identical(result, advice.replaceable(plan, part, terms, today))

  plan.deliveries_of(part).filter(delivery => delivery.is_replaceable(terms, today))
}

pub fn Supply.outcome(self, plan: Plan, start: Size, today: Date) -> Outcome {
  require start < plan.batches.size
  claim every candidate: Candidate {
    if succeeds and @is_for(plan, candidate, today) {
      advice.is_right(result, plan, candidate, start, @part, today)
    }
  }

  var outcome = @meet_shortage(plan, start, today)
  outcome.scrap = @scrap(plan, start, outcome.purchase, today)
  outcome
}

// ## Shortages

// Makes a final purchase, leaves the shortage to `new_purchases`, or else reports it.
fn Supply.meet_shortage(self, plan: Plan, start: Size, today: Date) -> Outcome {
  claim if succeeds {
    advice.meets_shortage(
      result,
      plan,
      @expected.stock(start),
      @part,
      @terms,
      @remedy is :final_purchase,
      @remedy is :new_purchases,
      today,
    )
  }

  shortage = @expected.shortage(start) else return Outcome {}
  Planned { code, batch } = plan.batches[shortage.first]
  match @remedy {
    :final_purchase => if buying.quantity_for(shortage.units, batch.date, @terms, today)
        is some(quantity) {
      return Outcome { purchase: @purchase_for(Need { date: batch.date, quantity }) }
    }
    :new_purchases => if @can_make_new_purchases(@expected, shortage, plan, start, today) {
      return Outcome {}
    }
    :only_report => {}
  }

  Outcome { shortfall: Shortfall { part: @part, batch: code, units: shortage.units } }
}

// Whether every new purchase that an outlook's shortage calls for can be ordered.
fn Supply.can_make_new_purchases(
  self,
  outlook: Outlook,
  shortage: Shortage,
  plan: Plan,
  start: Size,
  today: Date,
) -> Bool {
  require shortage.first < plan.batches.size, shortage.units > 0
  spec first_day = plan.batches[shortage.first].batch.date
  claim if advice.can_order(shortage.units, first_day, @terms, today) { result }
  claim if result { advice.arrives(today.day_number(), first_day, @terms) }

  due = plan.batches[shortage.first].batch.date
  if @terms.is_late(due, today) { return false }

  // If it could all be ordered at once, so can each new purchase, and they needn't be worked out.
  buying.quantity_for(shortage.units, due, @terms, today) is not none
    or buying.needs(outlook.levels(start), plan.batches, @terms, today) is not none
}

// Whether the part has late orders, and would be short without them and with nothing bought.
pub fn Supply.needs_late_orders(self, start: Size) -> Bool {
  claim every plan: Plan, candidate: Candidate, today: Date {
    if @is_for(plan, candidate, today) and start < plan.batches.size and @without_late is not none {
      result == advice.is_short_without_late(plan, candidate, start, @part, @terms, today)
    }
  }

  @without_late is some(outlook) and outlook.shortage(start) is not none
}

// ## Scrap

fn Supply.scrap(self, plan: Plan, start: Size, purchase: Purchase?, today: Date) -> Scrap? {
  require start < plan.batches.size
  claim every candidate: Candidate {
    if succeeds and @is_for(plan, candidate, today) {
      outcome = Outcome { purchase, scrap: result }
      advice.has_right_scrap(outcome, plan, candidate, start, @part, @terms, today)
    }
  }

  removal = try @removal
  left = if purchase is some(bought) {
    @expected.left_over(start) + bought.quantity
  } else {
    @left_after_replanning(plan, start, today)
  }

  unwanted = left - removal.used_again
  if unwanted <= 0 { return none }
  Scrap { part: @part, quantity: unwanted, value: @value_of(unwanted) }
}

// What's left over once an approval has had the part's new purchases worked out afresh. Each is the
// fewest packs that will do, so together they're the fewest for the deepest shortage.
fn Supply.left_after_replanning(self, plan: Plan, start: Size, today: Date) -> Int {
  require start < plan.batches.size
  claim every candidate: Candidate {
    if @is_for(plan, candidate, today) {
      more = result - advice.left_over(plan, candidate, start, @part)
      advice.orders_change_by(more, plan, candidate, start, @part, @terms, today)
    }
  }

  outlook = @removal?.without_replaceable else return @expected.left_over(start)
  shortage = outlook.shortage(start) else return outlook.left_over(start)
  if @can_make_new_purchases(outlook, shortage, plan, start, today) {
    outlook.left_over(start) + shortage.units.round_up(@terms.pack_size)
  } else {
    @expected.left_over(start)
  }
}

// ## Purchases

// This is for a part whose `outcome` has no shortfall.
pub fn Supply.new_purchases(self, plan: Plan, start: Size, today: Date) -> List<Purchase> {
  require start < plan.batches.size
  claim if succeeds {
    every purchase in result { purchase.part == @part }
  }

  claim every candidate: Candidate {
    if succeeds and @is_for(plan, candidate, today) and advice.are_by_date(plan.batches) {
      advice.buys_new_part(result, false, plan, candidate, start, @part, today)
    }
  }

  if @remedy is not :new_purchases { return [] }
  needs = buying.needs(@expected.levels(start), plan.batches, @terms, today)
    else panic("its outcome would have had a shortfall")
  var purchases = List<Purchase>()
  for done, need in needs {
    invariant @are_for(purchases, needs[..done], today)
    invariant every day: Int {
      advice.bought_by(purchases, @part, day) == buying.bought_by(needs[..done], day)
    }

    purchases.push(@purchase_for(need))
  }

  purchases
}

spec fn Supply.is_purchase_for(self, purchase: Purchase, need: Need, today: Date) -> Bool {
  purchase.part == @part
    and purchase.quantity == need.quantity
    and purchase.needed_by == need.date
    and purchase.cost.units == purchase.quantity * @terms.unit_cost.units
    and if advice.arrives(today.day_number(), need.date, @terms) {
      advice.is_in_time(purchase, @terms, today)
    }
}

spec fn Supply.are_for(self, purchases: [Purchase], needs: [Need], today: Date) -> Bool {
  purchases.size == needs.size
    and every at in 0..needs.size { @is_purchase_for(purchases[at], needs[at], today) }
}

fn Supply.purchase_for(self, need: Need) -> Purchase {
  claim every today: Date {
    if succeeds { @is_purchase_for(result, need, today) }
  }

  Purchase {
    part: @part,
    quantity: need.quantity,
    cost: @value_of(need.quantity),
    order_by: @terms.order_by(need.date) else panic("it can be ordered in time"),
    needed_by: need.date,
  }
}

fn Supply.value_of(self, quantity: Int) -> Yuan {
  Yuan.units(@terms.unit_cost.units.checked_mul(quantity) else fail too_much_money())
}

pub fn too_much_money() -> error.Error {
  error.new(422, "the parts are worth too much to add up", code: "too_much_money")
}
