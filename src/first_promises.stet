// Which batch a notice has to show, said of the saved rows. None of this runs. Of the code's
// helpers it calls only `account`, which is proved to give each module and customer their own key.
import ./factory { Batch, Code, FirstBuilt }
import ./first_changed { FirstChanged }
import ./revisions { account }
import ./saved_promises as saved
import ./state { State }

// ## What a notice shows

// There's an entry for each module in the notice that has a batch to show, by module.
pub spec fn are_shown(entries: [FirstChanged], state: State, id: Str, customer: Code) -> Bool {
  entries.strictly_sorted((a, b) => a.module < b.module)
    and (every entry in entries {
      is_in_notice(state, id, entry.module, customer) and is_first(entry, state, id, customer)
    })
    and every module: Code {
      if is_in_notice(state, id, module, customer) and has_any(state, id, module, customer) {
        any entry in entries { entry.module == module }
      }
    }
}

pub spec fn is_in_notice(state: State, id: Str, module: Code, customer: Code) -> Bool {
  state.contracts.row(customer) is some(contract)
    and contract.modules.has(module)
    and state.changeovers.row(id) is some(row)
    and saved.alters(row, module)
}

pub spec fn has_any(state: State, id: Str, module: Code, customer: Code) -> Bool {
  has_built(state, id, module, customer)
    or any code: Text { is_planned(state, id, module, customer, code) }
}

// It's their first built batch with the change, or if there's none, their first planned one.
pub spec fn is_first(entry: FirstChanged, state: State, id: Str, customer: Code) -> Bool {
  FirstChanged { module, batch, date, is_built } = entry
  if is_built {
    return is_first_built(state, id, module, customer, FirstBuilt { batch, date })
  }

  not has_built(state, id, module, customer)
    and is_planned(state, id, module, customer, batch)
    and state.batches.row(batch)?.date == date
    and every other: Text {
      if is_planned(state, id, module, customer, other) { saved.comes_by(state, batch, other) }
    }
}

pub spec fn is_for(batch: Batch, module: Code, customer: Code) -> Bool {
  batch.module == module and any named in batch.customers { named == customer }
}

// Whether a planned batch takes the change to this customer, just as the promise of consent has it.
// Nothing is shown for a changeover that an earlier release began, which has no revision.
pub spec fn is_planned(state: State, id: Str, module: Code, customer: Code, code: Str) -> Bool {
  state.batches.row(code) is some(batch)
    and is_for(batch, module, customer)
    and saved.is_in_force(state, id, code)
    and (state.changeovers.row(id)?.status != :begun or is_traced(state, id, module))
}

pub spec fn is_traced(state: State, id: Str, module: Code) -> Bool {
  state.changeovers.row(id)?.status == :begun
    and state.begun_revisions.row((module, id)) is not none
}

// The batch that's on record for a customer at this revision, if the changeover had begun by then.
pub spec fn built_at(
  state: State,
  id: Str,
  module: Code,
  customer: Code,
  revision: Int,
) -> FirstBuilt? {
  since = state.begun_revisions.row((module, id)) else return none
  if state.changeovers.row(id)?.status != :begun or revision < since { return none }
  state.first_built.row((account(module, customer), revision))
}

pub spec fn has_built(state: State, id: Str, module: Code, customer: Code) -> Bool {
  any revision: Int { built_at(state, id, module, customer, revision) is not none }
}

pub spec fn is_first_built(
  state: State,
  id: Str,
  module: Code,
  customer: Code,
  first: FirstBuilt,
) -> Bool {
  any revision: Int {
    built_at(state, id, module, customer, revision) == first and every earlier: Int {
      if earlier < revision { built_at(state, id, module, customer, earlier) is none }
    }
  }
}

// ## The first batch on record is the first that was really built

// Whether an edit builds this batch, for this customer.
pub spec fn builds(
  before: State,
  after: State,
  first: FirstBuilt,
  module: Code,
  customer: Code,
) -> Bool {
  before.built.row(first.batch) is none
    and after.built.row(first.batch)?.batch is some(batch)
    and batch.date == first.date
    and is_for(batch, module, customer)
}

pub spec fn begins(before: State, after: State, id: Str, module: Code) -> Bool {
  before.changeovers.row(id)?.status != :begun
    and after.changeovers.row(id) is some(row)
    and row.status is :begun
    and saved.alters(row, module)
}

// Every changeover that begins is traced. A customer's first batch with it is then the first one
// that's built for them, and stays so. This says nothing of revisions.
pub spec fn follows_builds(
  before: State,
  after: State,
  id: Str,
  module: Code,
  customer: Code,
) -> Bool {
  is_traced(after, id, module)
      == (is_traced(before, id, module) or begins(before, after, id, module))
    and every first: FirstBuilt {
      if has_built(before, id, module, customer) {
        is_first_built(after, id, module, customer, first)
          == is_first_built(before, id, module, customer, first)
      } else {
        (if is_first_built(after, id, module, customer, first) {
          is_traced(after, id, module) and builds(before, after, first, module, customer)
        })
          and if is_traced(after, id, module) and builds(before, after, first, module, customer) {
            has_built(after, id, module, customer)
          }
      }
    }
}
