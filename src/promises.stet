// What SPEC.md promises, written as plainly as possible. None of this runs: the code is proved to
// agree with it, so it mustn't call the code's helpers.
import ./changeover { Change }
import ./plan { Plan, Scheduled }

// How many more of a part go into a module because of one change.
pub spec fn effect(change: Change, module: Str, part: Str) -> Int {
  added = if change.add is some(fitting) and fitting.part == part {
    Int(fitting.quantity)
  } else {
    0
  }

  removed = if change.remove is some(fitting) and fitting.part == part {
    Int(fitting.quantity)
  } else {
    0
  }

  if change.module == module { added - removed } else { 0 }
}

// The same for a whole changeover, at the time of the batch at position `at`.
pub spec fn effect_at(scheduled: Scheduled, module: Str, part: Str, at: Int) -> Int {
  if scheduled.start <= at {
    scheduled.changes.sum(change => effect(change, module, part))
  } else {
    0
  }
}

// How many of a part go into a module at the time of the batch at position `at`.
pub spec fn per_module(plan: Plan, module: Str, part: Str, at: Int) -> Int {
  today = if plan.modules.get(module) is some(design) and design.parts.get(part) is some(count) {
    Int(count)
  } else {
    0
  }

  today + plan.approved.sum(scheduled => effect_at(scheduled, module, part, at))
}

// How many of a part the batch at position `at` uses.
pub spec fn used_by(plan: Plan, part: Str, at: Int) -> Int {
  planned = plan.batches.get(at) else return 0
  planned.batch.quantity * per_module(plan, planned.batch.module, part, at)
}

// What's on hand, plus what has arrived by a batch's date, less what it and the earlier batches
// use.
pub spec fn stock_after(plan: Plan, part: Str, at: Int) -> Int {
  on_hand = if plan.parts.get(part) is some(known) { Int(known.stock) } else { 0 }
  planned = plan.batches.get(at) else return on_hand
  arrived = plan.deliveries.filter(delivery => delivery.part == part).sum(delivery => {
    if delivery.date <= planned.batch.date { Int(delivery.quantity) } else { 0 }
  })

  on_hand + arrived - range_list(0, at + 1).sum(earlier => used_by(plan, part, earlier))
}
