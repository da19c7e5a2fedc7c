// The promises of promises.stet, said of the saved rows themselves, with no Plan, index or position
// between. None of this runs, and it mustn't call the code's helpers.
import ./changeover { Change, Changeover }
import ./factory { Batch }
import ./promises
import ./state { State }

pub spec fn are_kept(state: State) -> Bool {
  have_all_consented(state) and all_start_well(state) and are_all_supplied(state)
}

// Whether both batches are planned, and the first is built no later than the second.
pub spec fn comes_by(state: State, first: Str, second: Str) -> Bool {
  state.batches.row(first) is some(earlier)
    and state.batches.row(second) is some(later)
    and (earlier.date, first) <= (later.date, second)
}

// Whether a changeover is approved to start no later than the batch with this code.
pub spec fn starts_by(state: State, row: Changeover, code: Str) -> Bool {
  row.status is :approved
    and row.proposal is some(proposal)
    and comes_by(state, proposal.choice.batch, code)
}

pub spec fn is_in_force(state: State, id: Str, code: Str) -> Bool {
  state.changeovers.row(id) is some(row) and (row.status is :begun or starts_by(state, row, code))
}

pub spec fn alters(row: Changeover, module: Str) -> Bool {
  any change in row.changes { change.module == module }
}

// ## No customer is assigned a changed module before giving any consent their contract requires

pub spec fn have_all_consented(state: State) -> Bool {
  every code: Text, id: Text { has_consent(state, code, id) }
}

pub spec fn has_consent(state: State, code: Str, id: Str) -> Bool {
  batch = state.batches.row(code) else return true
  row = state.changeovers.row(id) else return true
  if is_in_force(state, id, code) and alters(row, batch.module) { all_consent(state, batch, id) }
}

pub spec fn all_consent(state: State, batch: Batch, id: Str) -> Bool {
  every customer in batch.customers {
    promises.is_enough(
      state.answers.row((id, customer)),
      state.samples.row((id, customer)),
      state.contracts.row(customer),
      batch,
    )
  }
}

// ## Changes that depend on one another start in a compatible order

pub spec fn all_start_well(state: State) -> Bool {
  every (_, row) in state.changeovers.entries() {
    if row.status is :approved { starts_well(state, row) }
  }
}

pub spec fn starts_well(state: State, row: Changeover) -> Bool {
  code = row.proposal?.choice.batch else return false
  first = state.batches.row(code) else return false
  alters(row, first.module)
    and (every id in row.after { is_in_force(state, id, code) })
    and (every change in row.changes { fits(state, change, code) })
}

pub spec fn fits(state: State, change: Change, code: Str) -> Bool {
  (if change.remove is some(fitting) {
    0 <= per_module(state, change.module, fitting.part, code) <= 1_000
  })
    and (if change.add is some(fitting) {
      0 <= per_module(state, change.module, fitting.part, code) <= 1_000
    })
}

// ## An approved changeover never leaves a component's projected whole-unit stock below zero

pub spec fn are_all_supplied(state: State) -> Bool {
  every (_, row) in state.changeovers.entries() {
    if row.status is :approved {
      every change in row.changes { has_stock(state, change) }
    }
  }
}

pub spec fn has_stock(state: State, change: Change) -> Bool {
  (if change.remove is some(fitting) { never_runs_out(state, fitting.part) })
    and (if change.add is some(fitting) { never_runs_out(state, fitting.part) })
}

pub spec fn never_runs_out(state: State, part: Str) -> Bool {
  every (code, _) in state.batches.entries() { stock_after(state, part, code) >= 0 }
}

// How many more of a part go into a module because of a changeover, by the time of this batch.
pub spec fn effect_at(state: State, row: Changeover, module: Str, part: Str, code: Str) -> Int {
  if starts_by(state, row, code) {
    row.changes.sum(change => promises.effect(change, module, part))
  } else {
    0
  }
}

// How many of a part go into a module at the time of the batch with this code.
pub spec fn per_module(state: State, module: Str, part: Str, code: Str) -> Int {
  today = if state.modules.row(module) is some(design) and design.parts.get(part) is some(count) {
    Int(count)
  } else {
    0
  }

  today + state.changeovers.entries().sum(((_, row)) => effect_at(state, row, module, part, code))
}

// How many of a part the batch `other` has used by the end of the batch `code`.
pub spec fn used_by(state: State, part: Str, other: Str, code: Str) -> Int {
  batch = state.batches.row(other) else return 0
  if comes_by(state, other, code) {
    batch.quantity * per_module(state, batch.module, part, other)
  } else {
    0
  }
}

// What's on hand, plus what has arrived by a batch's date, less what it and the earlier batches
// use.
pub spec fn stock_after(state: State, part: Str, code: Str) -> Int {
  on_hand = if state.parts.row(part) is some(known) { Int(known.stock) } else { 0 }
  batch = state.batches.row(code) else return on_hand
  arrived = state.deliveries.entries().sum(((_, delivery)) => {
    if delivery.part == part and delivery.date <= batch.date { Int(delivery.quantity) } else { 0 }
  })

  on_hand + arrived - state.batches.entries().sum(((other, _)) => used_by(state, part, other, code))
}
