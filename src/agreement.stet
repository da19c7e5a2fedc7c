// Lemmas: the tables keep the promises exactly when a faithful Plan does, and its customers have
// consented to the changeovers that have begun.
import ./advice
import ./changeover { Changeover }
import ./factory { Batch }
import ./faithful
import ./history
import ./plan { Plan, Planned, Scheduled }
import ./promises
import ./saved_promises as saved
import ./state { State }

pub proof fn same_promises(plan: Plan, state: State) {
  require faithful.is_plan_of(plan, state)
  claim (promises.are_kept(plan) and history.all_have_consented(state, plan.batches))
    == saved.are_kept(state)

  same_consent(plan, state)
  same_starts(plan, state)
  same_supply(plan, state)
}

proof fn same_start(batches: [Planned], state: State, row: Changeover, start: Int, at: Int) {
  require faithful.has_batches(batches, state), faithful.is_start_of(start, row, batches)
  require row.status is :approved, 0 <= at < batches.size
  claim saved.starts_by(state, row, batches[at].code) == (start <= at)
}

proof fn same_per_module(plan: Plan, state: State, module: Str, part: Str, at: Int) {
  require faithful.is_plan_of(plan, state), 0 <= at < plan.batches.size
  claim promises.per_module(plan, module, part, at)
    == saved.per_module(state, module, part, plan.batches[at].code)

  code = plan.batches[at].code
  rows = faithful.approved_rows(state)
  prove every n in 0..rows.size {
    promises.effect_at(plan.approved[n], module, part, at)
      == saved.effect_at(state, rows[n].1, module, part, code)
  }

  prove plan.approved.sum(scheduled => promises.effect_at(scheduled, module, part, at))
    == rows.sum(((_, row)) => saved.effect_at(state, row, module, part, code))
}

pub proof fn same_stock(plan: Plan, state: State, part: Str, at: Int) {
  require faithful.is_plan_of(plan, state), 0 <= at < plan.batches.size
  claim promises.stock_after(plan, part, at)
    == saved.stock_after(state, part, plan.batches[at].code)

  same_use(plan, state, part, at)
  date = plan.batches[at].batch.date
  prove promises.deliveries_of(plan, part).sum(delivery => {
    if delivery.date <= date { Int(delivery.quantity) } else { 0 }
  })
    == state.deliveries.entries().sum(((_, delivery)) => {
      if delivery.part == part and delivery.date <= date { Int(delivery.quantity) } else { 0 }
    })
}

proof fn same_use(plan: Plan, state: State, part: Str, at: Int) {
  require faithful.is_plan_of(plan, state), 0 <= at < plan.batches.size
  claim range_list(0, at + 1).sum(earlier => promises.used_by(plan, part, earlier))
    == state.batches.entries()
      .sum(((other, _)) => saved.used_by(state, part, other, plan.batches[at].code))

  code = plan.batches[at].code
  prove every n in 0..plan.batches.size {
    saved.used_by(state, part, plan.batches[n].code, code)
      == if n <= at { promises.used_by(plan, part, n) } else { 0 }
  } by {
    same_per_module(plan, state, plan.batches[n].batch.module, part, n)
  }

  prove plan.batches[..at + 1].map(planned => saved.used_by(state, part, planned.code, code))
    == range_list(0, at + 1).map(earlier => promises.used_by(plan, part, earlier))
  prove plan.batches[at + 1..].sum(planned => saved.used_by(state, part, planned.code, code)) == 0
  permutation_sum(
    plan.batches,
    state.batches.entries().map(((other, batch)) => Planned { code: other, batch }),
    planned => saved.used_by(state, part, planned.code, code),
  )
}

proof fn same_shortage(plan: Plan, state: State, part: Str) {
  require faithful.is_plan_of(plan, state)
  claim promises.never_runs_out(plan, part) == saved.never_runs_out(state, part)

  prove every at in 0..plan.batches.size {
    promises.stock_after(plan, part, at) == saved.stock_after(state, part, plan.batches[at].code)
  } by {
    same_stock(plan, state, part, at)
  }
}

proof fn same_supply(plan: Plan, state: State) {
  require faithful.is_plan_of(plan, state)
  claim (every scheduled in plan.approved { promises.is_supplied(plan, scheduled) })
    == saved.are_all_supplied(state)

  prove every part: Text {
    promises.never_runs_out(plan, part) == saved.never_runs_out(state, part)
  } by {
    same_shortage(plan, state, part)
  }

  rows = faithful.approved_rows(state)
  prove every n in 0..rows.size {
    promises.is_supplied(plan, plan.approved[n])
      == every change in rows[n].1.changes { saved.has_stock(state, change) }
  }
}

proof fn same_force(plan: Plan, state: State, id: Str, at: Int) {
  require faithful.is_plan_of(plan, state), 0 <= at < plan.batches.size
  claim promises.starts_by(plan, id, at)
    == (state.changeovers.row(id) is some(row)
      and saved.starts_by(state, row, plan.batches[at].code))

  lists_approved(state)
}

pub proof fn lists_approved(state: State) {
  claim every (id, row) in faithful.approved_rows(state) {
    identical(state.changeovers.row(id), some(row)) and row.status is :approved
  }

  claim every id: Text {
    if state.changeovers.row(id)?.status == :approved {
      any (found, _) in faithful.approved_rows(state) { found == id }
    }
  }
}

proof fn same_good_start(plan: Plan, state: State, scheduled: Scheduled, row: Changeover) {
  require faithful.is_plan_of(plan, state), faithful.describes(scheduled, state, scheduled.id, row)
  require faithful.is_start_of(scheduled.start, row, plan.batches)
  claim promises.starts_well(plan, scheduled) == saved.starts_well(state, row)

  at = scheduled.start
  if plan.batches.get(at) is some(first) {
    prove every id: Text {
      saved.is_in_force(state, id, first.code)
        == (state.changeovers.row(id)?.status == :begun or promises.starts_by(plan, id, at))
    } by {
      same_force(plan, state, id, at)
    }

    prove every module: Text, part: Text {
      promises.per_module(plan, module, part, at)
        == saved.per_module(state, module, part, first.code)
    } by {
      same_per_module(plan, state, module, part, at)
    }

    prove (every id in scheduled.after { promises.starts_by(plan, id, at) })
      == every id in row.after { saved.is_in_force(state, id, first.code) }
  }
}

proof fn same_starts(plan: Plan, state: State) {
  require faithful.is_plan_of(plan, state)
  claim (every scheduled in plan.approved { promises.starts_well(plan, scheduled) })
    == saved.all_start_well(state)

  rows = faithful.approved_rows(state)
  prove every n in 0..rows.size {
    promises.starts_well(plan, plan.approved[n]) == saved.starts_well(state, rows[n].1)
  } by {
    same_good_start(plan, state, plan.approved[n], rows[n].1)
  }
}

proof fn same_answers(plan: Plan, state: State, batch: Batch, id: Str, scheduled: Scheduled) {
  require faithful.has_catalog(plan, state), faithful.are_answers_to(scheduled.answers, state, id)
  require faithful.are_lots_for(scheduled.lots, state, id)
  claim promises.all_consent(plan, batch, scheduled) == saved.all_consent(state, batch, id)
}

proof fn same_batch_consent(plan: Plan, state: State, at: Int) {
  require faithful.is_plan_of(plan, state), 0 <= at < plan.batches.size
  claim (promises.has_all_consent(plan, at) and history.all_consent(state, plan.batches[at].batch))
    == every id: Text { saved.has_consent(state, plan.batches[at].code, id) }

  Planned { code, batch } = plan.batches[at]
  rows = faithful.approved_rows(state)
  lists_approved(state)
  prove identical(state.batches.row(code), some(batch))
  prove every n in 0..rows.size {
    saved.has_consent(state, code, rows[n].0)
      == if plan.approved[n].start <= at
          and (any change in plan.approved[n].changes { change.module == batch.module }) {
            promises.all_consent(plan, batch, plan.approved[n])
          }
  } by {
    same_start(plan.batches, state, rows[n].1, plan.approved[n].start, at)
    same_answers(plan, state, batch, rows[n].0, plan.approved[n])
  }
}

proof fn same_consent(plan: Plan, state: State) {
  require faithful.is_plan_of(plan, state)
  claim ((every at in 0..plan.batches.size { promises.has_all_consent(plan, at) })
      and history.all_have_consented(state, plan.batches))
    == saved.have_all_consented(state)

  prove every at in 0..plan.batches.size {
    (promises.has_all_consent(plan, at) and history.all_consent(state, plan.batches[at].batch))
      == every id: Text { saved.has_consent(state, plan.batches[at].code, id) }
  } by {
    same_batch_consent(plan, state, at)
  }
}

// The claims about new purchases are of a plan whose batches are by date, as a gathered one's are.
pub proof fn gathers_by_date(plan: Plan, state: State) {
  require faithful.is_plan_of(plan, state)
  claim advice.are_by_date(plan.batches)
}
