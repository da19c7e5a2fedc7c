// Lemmas: why the rows of revisions.stet are enough to tell each customer's first built batch.
import ./factory { Code, FirstBuilt }
import ./first_promises as promised
import ./revisions { account }
import ./state { State }

pub spec fn revision_of(state: State, module: Str) -> Int {
  state.begun_revisions.count_in(:under(module))
}

// No row is of a changeover or a revision that's still to come.
pub spec fn is_valid(state: State) -> Bool {
  (every module: Code, id: Text {
    if state.begun_revisions.row((module, id)) is some(revision) {
      state.changeovers.row(id)?.status == :begun and revision <= revision_of(state, module)
    }
  })
    and every module: Code, customer: Code, revision: Int {
      if state.first_built.row((account(module, customer), revision)) is not none {
        revision <= revision_of(state, module)
      }
    }
}

// An earlier release's data has no such rows either.
pub proof fn starts_valid(state: State) {
  require identical(state.begun_revisions, State {}.begun_revisions),
    identical(state.first_built, State {}.first_built)
  claim is_valid(state)
}

// Each changeover that an edit begins gets a new revision of its modules, and no other does.
pub spec fn records_revisions(before: State, after: State) -> Bool {
  (every id: Text {
    if before.changeovers.row(id)?.status == :begun { after.changeovers.row(id)?.status == :begun }
  })
    and (every module: Code { revision_of(before, module) <= revision_of(after, module) })
    and every module: Code, id: Text {
      now = after.begun_revisions.row((module, id))
      if promised.begins(before, after, id, module) {
        now is some(revision)
          and revision_of(before, module) < revision <= revision_of(after, module)
      } else {
        now == before.begun_revisions.row((module, id))
      }
    }
}

// A batch that an edit builds is on record at its module's revision, unless an earlier one is.
pub spec fn records_batches(before: State, after: State) -> Bool {
  (every module: Code, customer: Code, revision: Int {
    was = before.first_built.row((account(module, customer), revision))
    now = after.first_built.row((account(module, customer), revision))
    now == was
      or (was is none
        and revision == revision_of(after, module)
        and now is some(first)
        and promised.builds(before, after, first, module, customer))
  })
    and every module: Code, customer: Code, first: FirstBuilt {
      if promised.builds(before, after, first, module, customer) {
        revision = revision_of(after, module)
        0 <= revision <= Int.max_value()
          and after.first_built.row((account(module, customer), revision)) is not none
      }
    }
}

// `State.rules` has every route prove the last two conditions.
pub proof fn follows_builds(before: State, after: State, id: Str, module: Code, customer: Code) {
  require is_valid(before), records_revisions(before, after), records_batches(before, after)
  claim is_valid(after)
  claim promised.follows_builds(before, after, id, module, customer)
}
