// Lemmas: why `breaches.find` needn't check the plan after some changes.
import ./saved_promises as saved
import ./state { State }

// Whether `after` was edited from a copy of `before`, which is all that a table can compare. A
// function that edits a table in a loop has to claim this, for the proof of `State.rules`.
pub spec fn is_edit_of(after: State, before: State) -> Bool {
  after.parts.has_same_origin(before.parts)
    and after.modules.has_same_origin(before.modules)
    and after.contracts.has_same_origin(before.contracts)
    and after.batches.has_same_origin(before.batches)
    and after.deliveries.has_same_origin(before.deliveries)
    and after.changeovers.has_same_origin(before.changeovers)
    and after.samples.has_same_origin(before.samples)
    and after.answers.has_same_origin(before.answers)
}

// All that the promises read is the same, but for the answers.
pub spec fn has_same_plan(after: State, before: State) -> Bool {
  (every code: Text { identical(after.parts.row(code), before.parts.row(code)) })
    and (every code: Text { after.modules.row(code) == before.modules.row(code) })
    and (every code: Text { after.contracts.row(code) == before.contracts.row(code) })
    and (every code: Text { identical(after.batches.row(code), before.batches.row(code)) })
    and (every code: Text {
      identical(after.deliveries.row(code), before.deliveries.row(code))
    })
    and (every id: Text {
      identical(after.changeovers.row(id), before.changeovers.row(id))
    })
    and (every id: Text, customer: Text {
      after.samples.row((id, customer)) == before.samples.row((id, customer))
    })
}

// An answer without modules gives no consent, so whatever replaces it takes none away.
pub spec fn has_same_consent(after: State, before: State) -> Bool {
  every id: Text, customer: Text {
    before.answers.row((id, customer))?.modules is none
      or after.answers.row((id, customer)) == before.answers.row((id, customer))
  }
}

pub proof fn still_keeps_promises(after: State, before: State) {
  require has_same_plan(after, before), has_same_consent(after, before), saved.are_kept(before)
  claim saved.are_kept(after)

  same_entries(after, before)
  prove every code: Text, id: Text { saved.has_consent(after, code, id) } by {
    prove saved.has_consent(before, code, id)
  }

  prove every module: Text, part: Text, code: Text {
    saved.per_module(after, module, part, code) == saved.per_module(before, module, part, code)
  } by {
    same_per_module(after, before, module, part, code)
  }

  prove every part: Text, code: Text {
    saved.stock_after(after, part, code) == saved.stock_after(before, part, code)
  } by {
    same_stock(after, before, part, code)
  }

  prove saved.all_start_well(after)
  prove saved.are_all_supplied(after)
}

proof fn same_entries(after: State, before: State) {
  require has_same_plan(after, before)
  claim identical(after.batches.entries(), before.batches.entries())
  claim identical(after.deliveries.entries(), before.deliveries.entries())
  claim identical(after.changeovers.entries(), before.changeovers.entries())

  same_members_sorted(after.batches.entries(), before.batches.entries(), (a, b) => a.0 < b.0)
  same_members_sorted(after.deliveries.entries(), before.deliveries.entries(), (a, b) => a.0 < b.0)
  same_members_sorted(
    after.changeovers.entries(),
    before.changeovers.entries(),
    (a, b) => a.0 < b.0,
  )
}

proof fn same_per_module(after: State, before: State, module: Str, part: Str, code: Str) {
  require has_same_plan(after, before)
  claim saved.per_module(after, module, part, code) == saved.per_module(before, module, part, code)

  same_entries(after, before)
}

proof fn same_stock(after: State, before: State, part: Str, code: Str) {
  require has_same_plan(after, before)
  claim saved.stock_after(after, part, code) == saved.stock_after(before, part, code)

  same_entries(after, before)
  prove every (other, batch) in after.batches.entries() {
    saved.used_by(after, part, other, code) == saved.used_by(before, part, other, code)
  } by {
    same_per_module(after, before, batch.module, part, other)
  }
}
