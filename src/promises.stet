// What SPEC.md promises, written as plainly as possible. None of this runs: the code is proved to
// agree with it, so it mustn't call the code's helpers.
import ./changeover { Change }
import ./consent { Answer, Lot }
import ./factory { Batch, Contract, Delivery }
import ./plan { Plan, Scheduled }

pub spec fn are_kept(plan: Plan) -> Bool {
  (every at in 0..plan.batches.size { has_all_consent(plan, at) })
    and (every scheduled in plan.approved { starts_well(plan, scheduled) })
    and (every scheduled in plan.approved { is_supplied(plan, scheduled) })
}

// ## No customer is assigned a changed module before giving any consent their contract requires

// This is consent to the approved changeovers. A Plan doesn't have those that have begun, which
// saved_promises.stet covers too.
pub spec fn has_all_consent(plan: Plan, at: Int) -> Bool {
  planned = plan.batches.get(at) else return true
  every scheduled in plan.approved {
    if scheduled.start <= at
        and (any change in scheduled.changes { change.module == planned.batch.module }) {
      all_consent(plan, planned.batch, scheduled)
    }
  }
}

pub spec fn all_consent(plan: Plan, batch: Batch, scheduled: Scheduled) -> Bool {
  every customer in batch.customers { consents(plan, batch, customer, scheduled) }
}

pub spec fn consents(plan: Plan, batch: Batch, customer: Str, scheduled: Scheduled) -> Bool {
  is_enough(
    scheduled.answers.get(customer),
    scheduled.lots.get(customer),
    plan.contracts.get(customer),
    batch,
  )
}

// A customer has signed only if they agreed to a notice that showed the change to this module.
pub spec fn is_enough(said: Answer?, sent: Lot?, terms: Contract?, batch: Batch) -> Bool {
  contract = terms else return false
  has_signed = said is some(answer)
    and answer.agrees
    and (answer.modules is some(shown) and any module in shown.value { module == batch.module })
    and (answer.from else batch.date) <= batch.date
  match contract.modules.get(batch.module) {
    none => false
    some(:notice) => true
    some(:signature) => has_signed
    some(:samples) => has_signed and has_approved_samples(said, sent)
  }
}

// They named the lot that they were last sent, or any lot if an earlier release recorded the last.
pub spec fn has_approved_samples(said: Answer?, sent: Lot?) -> Bool {
  said?.samples is some(named)
    and sent is some(last)
    and (named == last.code or last.is_from_earlier_release)
}

// ## Changes that depend on one another start in a compatible order

// It starts with a batch that it changes, and no earlier than what it depends on. Nor does it
// remove a part that isn't there by then, which is a dependency whether or not anyone declared it.
pub spec fn starts_well(plan: Plan, scheduled: Scheduled) -> Bool {
  first = plan.batches.get(scheduled.start) else return false
  (any change in scheduled.changes { change.module == first.batch.module })
    and (every id in scheduled.after { starts_by(plan, id, scheduled.start) })
    and (every change in scheduled.changes { fits(plan, change, scheduled.start) })
}

pub spec fn starts_by(plan: Plan, id: Str, at: Int) -> Bool {
  any other in plan.approved { other.id == id and other.start <= at }
}

pub spec fn fits(plan: Plan, change: Change, at: Int) -> Bool {
  (if change.remove is some(fitting) {
    0 <= per_module(plan, change.module, fitting.part, at) <= 1_000
  })
    and (if change.add is some(fitting) {
      0 <= per_module(plan, change.module, fitting.part, at) <= 1_000
    })
}

// ## An approved changeover never leaves a component's projected whole-unit stock below zero

pub spec fn is_supplied(plan: Plan, scheduled: Scheduled) -> Bool {
  every change in scheduled.changes { has_stock(plan, change) }
}

pub spec fn has_stock(plan: Plan, change: Change) -> Bool {
  (if change.remove is some(fitting) { never_runs_out(plan, fitting.part) })
    and (if change.add is some(fitting) { never_runs_out(plan, fitting.part) })
}

pub spec fn never_runs_out(plan: Plan, part: Str) -> Bool {
  every at in 0..plan.batches.size { stock_after(plan, part, at) >= 0 }
}

// How many more of a part go into a module because of one change.
pub spec fn effect(change: Change, module: Str, part: Str) -> Int {
  added = if change.add is some(fitting) and fitting.part == part {
    Int(fitting.quantity)
  } else {
    0
  }

  removed = if change.remove is some(fitting) and fitting.part == part {
    Int(fitting.quantity)
  } else {
    0
  }

  if change.module == module { added - removed } else { 0 }
}

// The same for a whole changeover, at the time of the batch at position `at`.
pub spec fn effect_at(scheduled: Scheduled, module: Str, part: Str, at: Int) -> Int {
  if scheduled.start <= at {
    scheduled.changes.sum(change => effect(change, module, part))
  } else {
    0
  }
}

// How many of a part go into a module at the time of the batch at position `at`.
pub spec fn per_module(plan: Plan, module: Str, part: Str, at: Int) -> Int {
  today = if plan.modules.get(module) is some(design) and design.parts.get(part) is some(count) {
    Int(count)
  } else {
    0
  }

  today + plan.approved.sum(scheduled => effect_at(scheduled, module, part, at))
}

// How many of a part the batch at position `at` uses.
pub spec fn used_by(plan: Plan, part: Str, at: Int) -> Int {
  planned = plan.batches.get(at) else return 0
  planned.batch.quantity * per_module(plan, planned.batch.module, part, at)
}

pub spec fn deliveries_of(plan: Plan, part: Str) -> [Delivery] {
  plan.deliveries.filter(((_, delivery)) => delivery.part == part).map(((_, delivery)) => delivery)
}

// What's on hand, plus what has arrived by a batch's date, less what it and the earlier batches
// use.
pub spec fn stock_after(plan: Plan, part: Str, at: Int) -> Int {
  on_hand = if plan.parts.get(part) is some(known) { Int(known.stock) } else { 0 }
  planned = plan.batches.get(at) else return on_hand
  arrived = deliveries_of(plan, part).sum(delivery => {
    if delivery.date <= planned.batch.date { Int(delivery.quantity) } else { 0 }
  })

  on_hand + arrived - range_list(0, at + 1).sum(earlier => used_by(plan, part, earlier))
}
