// Finds where a plan breaks a promise. Each search is proved to find something exactly when
// promises.stet says that there is something.
import json { Json }
import ./changeover { Change, alters }
import ./factory
import ./plan { Plan, Planned, Scheduled }
import ./promises

pub data NoConsent { changeover: Text, customer: Text, batch: Text }
pub data NoStart { changeover: Text }
pub data OutOfOrder { changeover: Text, depends_on: Text }
pub data Misfit { changeover: Text, module: Text, part: Text }
pub data Shortage { changeover: Text, part: Text, batch: Text, units: Int }

// A misfit is the removal of a part that isn't there, or the addition of too many.
pub type Breach =
  | no_consent(NoConsent)
  | no_start(NoStart)
  | out_of_order(OutOfOrder)
  | misfit(Misfit)
  | shortage(Shortage)

pub Breach is Json { tag = :member("kind") }

pub fn find_breach(plan: Plan) -> Breach? {
  claim (result is none) == promises.are_kept(plan)

  if find_bad_start(plan) is some(breach) { return breach }
  if find_missing_consent(plan) is some(breach) { return breach }
  find_shortage(plan)
}

fn find_bad_start(plan: Plan) -> Breach? {
  claim (result is none)
    == every scheduled in plan.approved { promises.starts_well(plan, scheduled) }

  for scheduled in plan.approved {
    if check_start(plan, scheduled) is some(breach) { return breach }
  }

  none
}

fn check_start(plan: Plan, scheduled: Scheduled) -> Breach? {
  claim (result is none) == promises.starts_well(plan, scheduled)

  changeover = scheduled.id
  if not (plan.batches.get(scheduled.start) is some(first)
      and alters(scheduled.changes, first.batch.module)) {
    return :no_start(NoStart { changeover })
  }

  if check_order(plan, scheduled) is some(breach) { return breach }
  for change in scheduled.changes {
    if check_fit(plan, scheduled, change) is some(breach) { return breach }
  }

  none
}

fn check_order(plan: Plan, scheduled: Scheduled) -> Breach? {
  claim (result is none)
    == every id in scheduled.after { promises.starts_by(plan, id, scheduled.start) }

  depends_on = try scheduled.after.first_where(id => not plan.has_started(id, scheduled.start))
  :out_of_order(OutOfOrder { changeover: scheduled.id, depends_on })
}

fn check_fit(plan: Plan, scheduled: Scheduled, change: Change) -> Breach? {
  claim (result is none) == promises.fits(plan, change, scheduled.start)

  for part in change.parts() {
    if not (0 <= plan.per_module(change.module, part, scheduled.start) <= factory.max_per_module) {
      return :misfit(Misfit { changeover: scheduled.id, module: change.module, part })
    }
  }

  none
}

fn find_missing_consent(plan: Plan) -> Breach? {
  claim (result is none) == every at in 0..plan.batches.size { promises.has_all_consent(plan, at) }

  for at in 0..plan.batches.size {
    if check_batch(plan, at) is some(breach) { return breach }
  }

  none
}

fn check_batch(plan: Plan, at: Size) -> Breach? {
  require at < plan.batches.size
  claim (result is none) == promises.has_all_consent(plan, at)

  planned = plan.batches[at]
  for scheduled in plan.approved {
    if scheduled.start > at or not alters(scheduled.changes, planned.batch.module) { continue }
    if check_customers(plan, planned, scheduled) is some(breach) { return breach }
  }

  none
}

fn check_customers(plan: Plan, planned: Planned, scheduled: Scheduled) -> Breach? {
  claim (result is none) == promises.all_consent(plan, planned.batch, scheduled)

  for customer in planned.batch.customers {
    if not plan.may_assign(planned.batch, customer, scheduled.answers, scheduled.lots) {
      return :no_consent(NoConsent { changeover: scheduled.id, customer, batch: planned.code })
    }
  }

  none
}

fn find_shortage(plan: Plan) -> Breach? {
  claim (result is none)
    == every scheduled in plan.approved { promises.is_supplied(plan, scheduled) }

  var checked = Set<Text>()  // Many changes may share a part.
  for scheduled in plan.approved {
    if check_supply(plan, scheduled, edit checked) is some(breach) { return breach }
  }

  none
}

fn check_supply(plan: Plan, scheduled: Scheduled, edit checked: Set<Text>) -> Breach? {
  proved require every part in checked { promises.never_runs_out(plan, part) }
  claim every part in checked { promises.never_runs_out(plan, part) }
  claim (result is none) == promises.is_supplied(plan, scheduled)

  for change in scheduled.changes {
    if change.remove is some(removed)
        and check_part(plan, scheduled.id, removed.part, edit checked) is some(breach) {
      return breach
    }

    if change.add is some(added)
        and check_part(plan, scheduled.id, added.part, edit checked) is some(breach) {
      return breach
    }
  }

  none
}

fn check_part(plan: Plan, changeover: Str, part: Str, edit checked: Set<Text>) -> Breach? {
  proved require every known in checked { promises.never_runs_out(plan, known) }
  claim every known in checked { promises.never_runs_out(plan, known) }
  claim (result is none) == promises.never_runs_out(plan, part)

  if checked.has(part) { return none }
  levels = plan.project(part)
  if levels.find_where(level => level < 0) is some(at) {
    return :shortage(Shortage {
      changeover,
      part,
      batch: plan.batches[at].code,
      units: -levels[at],
    })
  }

  checked.add(part)
  none
}
