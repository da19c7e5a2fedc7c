// What starting a changeover at a given batch does to the stock of one part.
import error
import json { Json }
import time { Date }
import ./factory { Code, Terms, Units, Yuan }
import ./plan { Plan, Scheduled }

// `batch` is the first that can't be built, and `units` is how far the stock falls below zero.
pub data Shortfall is Json { part: Code, batch: Text, units: Int }

// A last order of an old part, for the batches that still use it.
pub data Purchase is Json {
  part: Code,
  quantity: Units,
  cost: Yuan,
  order_by: Date,
  needed_by: Date,
}

pub data Scrap is Json { part: Code, quantity: Int, value: Yuan }

pub data Outcome { shortfall: Shortfall? = none, purchase: Purchase? = none, scrap: Scrap? = none }

// All that doesn't depend on the starting batch.
pub type Supply {
  part: Code,
  terms: Terms,
  is_removed: Bool,
  is_retired: Bool,   // No module with a planned batch will use it, so what's left is scrap.
  levels: List<Int>,  // the stock after each batch, without the changeover
  extras: List<Int>,  // how many more each batch uses, if it's changed
  late: Int,          // how many arrive after the last batch
}

pub fn Supply.new(plan: Plan, wanted: Scheduled, part: Code) -> Supply {
  last = plan.batches.last() else panic("there's a batch to start with")
  is_removed = wanted.changes.any(change => change.remove?.part == part)
  Supply {
    part,
    terms: plan.parts.get(part)?.terms else panic("a part is never removed"),
    is_removed,
    is_retired: is_removed and not plan.still_uses(part, wanted),
    levels: plan.project(part),
    extras: plan.batches.map(
      planned => planned.batch.quantity * wanted.extra(planned.batch.module, part)
    ),
    late: plan.deliveries
      .filter(delivery => delivery.part == part and delivery.date > last.batch.date)
      .sum(delivery => Int(delivery.quantity)),
  }
}

pub fn Supply.outcome(self, plan: Plan, start: Size, today: Date) -> Outcome {
  var extra = 0, level = 0, lowest = 0, first_short: Int? = none
  for at, unchanged in @levels {
    if at >= start { extra += @extras[at] }
    level = unchanged - extra
    if level < 0 and first_short is none { first_short = at }
    lowest = min(lowest, level)
  }

  var outcome = Outcome {}
  if first_short is some(at) {
    short = plan.batches[at]
    outcome.purchase = @final_purchase(-lowest, short.batch.date, today)
    if outcome.purchase is none {
      outcome.shortfall = Shortfall { part: @part, batch: short.code, units: -lowest }
    }
  }

  left = level + @late + (outcome.purchase?.quantity else 0)
  if @is_retired and left > 0 {
    outcome.scrap = Scrap { part: @part, quantity: left, value: @value_of(left) }
  }

  outcome
}

// Returns none if the part isn't an old one, or no order could bring enough in time.
fn Supply.final_purchase(self, missing: Int, needed_by: Date, today: Date) -> Purchase? {
  if not @is_removed { return none }
  quantity = try Units.of(missing.round_up(@terms.pack_size))
  in_time = try needed_by.plus_days(-@terms.lead_days)
  order_by = min(in_time, @terms.last_order_date else in_time)
  if order_by < today { return none }
  Purchase { part: @part, quantity, cost: @value_of(quantity), order_by, needed_by }
}

fn Supply.value_of(self, quantity: Int) -> Yuan {
  Yuan.units(@terms.unit_cost.units.checked_mul(quantity) else fail too_much_money())
}

pub fn too_much_money() -> error.Error {
  error.new(422, "the parts are worth too much to add up", code: "too_much_money")
}
