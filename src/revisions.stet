// Remembers which built batch first took each change to each customer. A batch's date doesn't say
// when it was built, and there are too many built ones to search.
//
// A module's revision is the number of changeovers that have begun in it, not counting those that
// an earlier release began. So a batch has a changeover exactly if it's built at that changeover's
// revision or a later one, and it's enough to keep each customer's first batch of each revision.
import ./changeover
import ./factory { Batch, Code, FirstBuilt }
import ./state { State }

// A table's key has to be a pair for a proof to know the order of its rows. No code has a slash.
pub fn account(module: Code, customer: Str) -> Text { "{module}/{customer}" }

pub fn current(state: State, module: Str) -> Int { state.begun_revisions.count_under(module) }

// Records a batch that's being built, and the changeovers that began with it.
pub fn record_build(edit state: State, code: Str, batch: Batch, began: [Text]) {
  for id in began {
    row = state.changeovers.get(id) else panic("it has just begun")
    for module in changeover.modules_of(row.changes) {
      state.begun_revisions.insert((module, id), current(state, module) + 1)
    }
  }

  revision = current(state, batch.module)
  for customer in batch.customers {
    key = (account(batch.module, customer), revision)
    if not state.first_built.has(key) {
      state.first_built.insert(key, FirstBuilt { batch: code, date: batch.date })
    }
  }
}

// The first batch that was built for an account at this revision or a later one.
pub fn first_built_since(state: State, owner: Text, revision: Int) -> FirstBuilt? {
  rows = state.first_built.all().under(owner).from((owner, revision)).limit(1).to_list()
  (_, first) = try rows.first()
  first
}
