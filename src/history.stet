// Checks the consent to changeovers that have begun. Those are kept for good, and there may be too
// many to check them all at each edit, so this looks only at what the edit could have broken.
import ./consent
import ./factory { Batch, Requirement }
import ./faithful
import ./plan { Planned }
import ./promises
import ./safety { NoConsent }
import ./saved_promises as saved
import ./shortcut
import ./state { State }

// Whether a customer has consented to each changeover that has begun in this batch's module.
pub spec fn has_consented(state: State, batch: Batch, customer: Str) -> Bool {
  every id: Text {
    if has_begun_in(state, id, batch.module) { consents(state, batch, customer, id) }
  }
}

pub spec fn all_consent(state: State, batch: Batch) -> Bool {
  every customer in batch.customers { has_consented(state, batch, customer) }
}

pub spec fn all_have_consented(state: State, batches: [Planned]) -> Bool {
  every planned in batches { all_consent(state, planned.batch) }
}

spec fn has_begun_in(state: State, id: Str, module: Str) -> Bool {
  state.changeovers.row(id) is some(row) and row.status is :begun and saved.alters(row, module)
}

spec fn consents(state: State, batch: Batch, customer: Str, id: Str) -> Bool {
  promises.is_enough(
    state.answers.row((id, customer)),
    state.samples.row((id, customer)),
    state.contracts.row(customer),
    batch,
  )
}

// Finds a customer who lacks that consent in `after`, given that nobody did in `before`.
pub fn find_missing_consent(before: State, after: State, batches: [Planned]) -> NoConsent? {
  proved require faithful.has_batches(batches, after)
  claim if result is not none { not all_have_consented(after, batches) }
  claim if result is none
      and shortcut.is_edit_of(after, before)
      and saved.have_all_consented(before) {
    all_have_consented(after, batches)
  }

  edited = begun_by_module(after, edited_changeovers(before, after))
  for (_, customer), at in first_batches(batches) {
    if check_customer(before, after, edited, batches[at], customer) is some(missing) {
      return missing
    }
  }

  none
}

// The position of each customer's first batch of each module, by module and customer. Consent that
// covers it covers the later ones too.
fn first_batches(batches: [Planned]) -> Map<(Text, Text), Size> {
  claim every (module, customer), at in result {
    batches.get(at) is some(planned)
      and planned.batch.module == module
      and any named in planned.batch.customers { named == customer }
  }

  claim every at in 0..batches.size {
    every customer in batches[at].batch.customers {
      result.get((batches[at].batch.module, customer)) is some(first) and first <= at
    }
  }

  var firsts = Map<(Text, Text), Size>()
  for at, planned in batches {
    for customer in planned.batch.customers {
      if not firsts.has((planned.batch.module, customer)) {
        firsts[(planned.batch.module, customer)] = at
      }
    }
  }

  firsts
}

// The ids of those whose row, lots or answers were edited.
fn edited_changeovers(before: State, after: State) -> Set<Text> {
  claim if shortcut.is_edit_of(after, before) {
    every id: Text { result.has(id) or is_unedited(before, after, id) }
  }

  var ids = Set<Text>()
  _ = after.changeovers.all_changes(before.changeovers, (id, _, _) => {
    ids.add(id)
    true
  })

  _ = after.samples.all_changes(before.samples, ((id, _), _, _) => {
    ids.add(id)
    true
  })

  _ = after.answers.all_changes(before.answers, ((id, _), _, _) => {
    ids.add(id)
    true
  })

  // A proof doesn't follow what those closures do, so their work is checked.
  has_all = after.changeovers.all_changes(before.changeovers, (id, _, _) => ids.has(id))
    and after.samples.all_changes(before.samples, ((id, _), _, _) => ids.has(id))
    and after.answers.all_changes(before.answers, ((id, _), _, _) => ids.has(id))
  if not has_all { panic("`all_changes` visits every edit") }
  ids
}

spec fn is_unedited(before: State, after: State, id: Str) -> Bool {
  after.changeovers.row(id) == before.changeovers.row(id) and every customer: Text {
    after.samples.row((id, customer)) == before.samples.row((id, customer))
      and after.answers.row((id, customer)) == before.answers.row((id, customer))
  }
}

// Those of `ids` that have begun, under each module that they change.
fn begun_by_module(state: State, ids: Set<Text>) -> Map<Text, Set<Text>> {
  claim every module: Text, id: Text {
    is_listed(result, module, id) == (ids.has(id) and has_begun_in(state, id, module))
  }

  var by_module = Map<Text, Set<Text>>()
  for id in ids {
    invariant every module: Text, other: Text {
      is_listed(by_module, module, other)
        == (ids.has(other) and not _rest.has(other) and has_begun_in(state, other, module))
    }

    row = state.changeovers.get(id) else continue
    if row.status is not :begun { continue }
    spec earlier = by_module
    for done, change in row.changes {
      invariant every module: Text, other: Text {
        is_listed(by_module, module, other)
          == (is_listed(earlier, module, other)
            or (other == id and any made in row.changes[..done] { made.module == module }))
      }

      by_module.get_or_insert(change.module, Set()).add(id)
    }
  }

  by_module
}

spec fn is_listed(by_module: Map<Text, Set<Text>>, module: Str, id: Str) -> Bool {
  by_module.get(module) is some(ids) and ids.has(id)
}

// `edited` has the begun changeovers whose row, lots or answers were edited, by module.
fn check_customer(
  before: State,
  after: State,
  edited: Map<Text, Set<Text>>,
  planned: Planned,
  customer: Str,
) -> NoConsent? {
  proved require any named in planned.batch.customers { named == customer }
  proved require every id: Text {
    if is_listed(edited, planned.batch.module, id) { has_begun_in(after, id, planned.batch.module) }
  }

  claim if result is not none { not has_consented(after, planned.batch, customer) }
  claim if result is none
      and (every id: Text {
        if has_begun_in(after, id, planned.batch.module) {
          is_listed(edited, planned.batch.module, id) or is_unedited(before, after, id)
        }
      })
      and saved.have_all_consented(before) {
    has_consented(after, planned.batch, customer)
  }

  Planned { code, batch } = planned
  requirement = requirement_of(after, customer, batch.module)
  is_as_before = before.batches.get(code) == batch
    and requirement_of(before, customer, batch.module) == requirement
  ids = if is_as_before {
    (try edited.get(batch.module)).keys()
  } else {
    after.changeovers.all_with_key(it => it.begun_in, batch.module).keys()
  }

  for id in ids {
    if not is_given(after, id, customer, requirement, batch) {
      return NoConsent { changeover: id, customer, batch: code }
    }
  }

  none
}

fn is_given(state: State, id: Str, customer: Str, requirement: Requirement?, batch: Batch) -> Bool {
  proved require requirement == requirement_of(state, customer, batch.module)
  claim result == consents(state, batch, customer, id)

  required = requirement else return false

  // A long history makes this hot, so the lot is looked up only where it counts.
  lot = if required is :samples { state.samples.get((id, customer)) } else { none }
  consent.is_given(required, state.answers.get((id, customer)), lot, batch)
}

fn requirement_of(state: State, customer: Str, module: Str) -> Requirement? {
  (try state.contracts.get(customer)).modules.get(module)
}
