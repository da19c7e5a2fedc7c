// Remembers which built batch first took each change to each customer. A batch's date doesn't say
// when it was built, and there are too many built ones to search.
//
// A module's revision is the number of changeovers that have begun in it, not counting those that
// an earlier release began. So a batch has a changeover exactly if it's built at that changeover's
// revision or a later one, and it's enough to keep each customer's first batch of each revision.
import ./changeover
import ./factory { Batch, Code, FirstBuilt }
import ./first_promises as promised
import ./saved_promises as saved
import ./state { State }
import ./tracing

// Names one customer's batches of one module. It's one text because a proof knows the order of a
// table's keys only if they're pairs. No code has a slash, so no two accounts have the same name.
pub fn account(module: Code, customer: Code) -> Text { "{module}/{customer}" }

pub proof fn accounts_differ(module: Code, customer: Code, other_module: Code, other: Code) {
  claim if account(module, customer) == account(other_module, other) {
    module == other_module and customer == other
  }
}

pub fn current(state: State, module: Str) -> Int { state.begun_revisions.count_under(module) }

// Records a batch that's being built, and the changeovers that began with it.
pub fn record_build(edit state: State, code: Str, batch: Batch, began: [Text]) {
  add_revisions(edit state, revised_by(state, began))
  add_first_built(edit state, code, batch)
}

// Each of those changeovers with each of its modules.
fn revised_by(state: State, began: [Text]) -> List<(Text, Text)> {
  claim every module: Text, id: Text {
    result.has((module, id))
      == (began.has(id) and state.changeovers.row(id) is some(row) and saved.alters(row, module))
  }

  var keys = List<(Text, Text)>()
  for done, id in began {
    invariant every module: Text, other: Text {
      keys.has((module, other))
        == (began[..done].has(other)
          and state.changeovers.row(other) is some(row)
          and saved.alters(row, module))
    }

    changes = state.changeovers.get(id)?.changes else panic("it has just begun")
    keys.append(changeover.modules_of(changes).map(module => (module, id)))
  }

  keys
}

fn add_revisions(edit state: State, keys: [(Text, Text)]) {
  claim state.begun_revisions.has_same_origin((old state).begun_revisions)
  claim are_added(old state, state, keys)

  for done, (module, id) in keys {
    invariant are_added(old state, state, keys[..done])

    spec earlier = state
    state.begun_revisions.insert((module, id), current(state, module) + 1)
    prove every other: Text {
      tracing.revision_of(state, other)
        == tracing.revision_of(earlier, other) + if other == module { 1 } else { 0 }
    }
  }
}

spec fn are_added(before: State, after: State, keys: [(Text, Text)]) -> Bool {
  (every module: Text {
    tracing.revision_of(before, module) <= tracing.revision_of(after, module)
  })
    and every module: Text, id: Text {
      (was, now) =
        (before.begun_revisions.row((module, id)), after.begun_revisions.row((module, id)))
      if keys.has((module, id)) {
        was is none
          and now is some(revision)
          and tracing.revision_of(before, module) < revision <= tracing.revision_of(after, module)
      } else {
        now == was
      }
    }
}

fn add_first_built(edit state: State, code: Str, batch: Batch) {
  claim state.first_built.has_same_origin((old state).first_built)
  claim tracing.revision_of(state, batch.module) <= Int.max_value()
  claim every owner: Text, revision: Int {
    was = (old state).first_built.row((owner, revision))
    if was is none
        and revision == tracing.revision_of(state, batch.module)
        and any customer in batch.customers { account(batch.module, customer) == owner } {
      state.first_built.row((owner, revision)) is some(first)
        and first.batch == code
        and first.date == batch.date
    } else {
      state.first_built.row((owner, revision)) == was
    }
  }

  // No other customer or module shares those rows.
  claim every module: Code, customer: Code {
    (any named in batch.customers { account(batch.module, named) == account(module, customer) })
      == promised.is_for(batch, module, customer)
  } by {
    prove every named in batch.customers {
      if account(batch.module, named) == account(module, customer) {
        batch.module == module and named == customer
      }
    } by {
      accounts_differ(batch.module, named, module, customer)
    }
  }

  revision = current(state, batch.module)
  for customer in batch.customers {
    key = (account(batch.module, customer), revision)
    if not state.first_built.has(key) {
      state.first_built.insert(key, FirstBuilt { batch: code, date: batch.date })
    }
  }
}

// The first batch that was built for an account at this revision or a later one.
pub fn first_built_since(state: State, owner: Text, revision: Int) -> FirstBuilt? {
  claim if result is none {
    every later: Int {
      if later >= revision { state.first_built.row((owner, later)) is none }
    }
  }

  claim if result is some(first) {
    any at: Int {
      at >= revision and state.first_built.row((owner, at)) == first and every earlier: Int {
        if revision <= earlier < at { state.first_built.row((owner, earlier)) is none }
      }
    }
  }

  rows = state.first_built.all().under(owner).from((owner, revision)).limit(1).to_list()
  ((_, _at), first) = try rows.first()
  prove _at >= revision and state.first_built.row((owner, _at)) == first
  prove every earlier: Int {
    if revision <= earlier < _at { state.first_built.row((owner, earlier)) is none }
  }

  first
}
