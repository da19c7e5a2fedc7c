// The routes that record a batch as built, which is when a changeover really begins.
import error
import server/http { Request, Response, SignedIn }
import server/verbs { Verbs }
import ./access
import ./changeover { Change, Changeover }
import ./factory { Batch, Built, Code, Stock }
import ./inputs { NoBody }
import ./listing { Entry, Listing, PageQuery }
import ./revisions
import ./shortcut
import ./state { State }

pub fn add_routes(edit router: http.Router<Text>) {
  router.write("POST /batches/:batch/build", build)
  router.read("GET /built", list)
}

fn list(caller: SignedIn<Text>, request: Request, query: PageQuery) -> Listing<Entry<Built>> {
  access.read(request, caller, state => listing.page_of(state.built, query))
}

// The promises were checked for the planned order and dates, so a batch that's built out of turn or
// early has to be moved first.
fn build(caller: SignedIn<Text>, request: Request, batch: Code, _: NoBody) -> Response {
  access.write(request, caller, :plan, (state, tx) => {
    planned = error.found(state.batches.get(batch))
    if state.next_batch() != batch {
      fail error.conflict("an earlier batch hasn't been built", code: "out_of_turn")
    }

    if planned.date > factory.date_at(tx.now) {
      fail error.conflict("it's planned for a later day", code: "too_early")
    }

    before = copy state
    began = begin_changeovers(edit state, batch)
    changes = state.changes_begun_since(before)
    make_changes(edit state, changes)
    use_parts(edit state, planned)
    built = Built { batch: planned, began, by: tx.user_id, at: tx.now }
    state.batches.remove(batch)
    state.built.insert(batch, built)
    revisions.record_build(edit state, batch, planned, began)
    http.json_of(200, listing.entry(batch, built))
  })
}

// Begins the changeovers that start with this batch, and returns their ids.
fn begin_changeovers(edit state: State, batch: Str) -> List<Text> {
  claim shortcut.is_edit_of(state, old state)
  claim every id: Text {
    if (old state).changeovers.row(id) is some(row)
        and row.status is :approved
        and row.proposal?.choice.batch == batch {
      identical(state.changeovers.row(id), some(Changeover { ..row, status: :begun }))
    } else {
      identical(state.changeovers.row(id), (old state).changeovers.row(id))
    }
  }

  claim every id: Text {
    result.has(id)
      == ((old state).changeovers.row(id)?.status == :approved
        and state.changeovers.row(id)?.status == :begun)
  }

  starting = state.with_status(:approved).filter(((_, row)) => row.proposal?.choice.batch == batch)
  for done, (id, row) in starting {
    invariant every other: Text {
      if any (begun, _) in starting[..done] { begun == other } {
        (old state).changeovers.row(other) is some(was)
          and was.status is :approved
          and identical(state.changeovers.row(other), some(Changeover { ..was, status: :begun }))
      } else {
        identical(state.changeovers.row(other), (old state).changeovers.row(other))
      }
    }

    state.changeovers.put(id, Changeover { ..row, status: :begun })
  }

  starting.map(((id, _)) => id)
}

// The changes are made together, since one may remove a part that another adds.
fn make_changes(edit state: State, changes: [Change]) {
  claim shortcut.is_edit_of(state, old state)
  claim every module: Text {
    if any change in changes { change.module == module } {
      (old state).modules.row(module) is some(design)
        and state.modules.row(module) == changeover.redesign(module, design, changes)
    } else {
      identical(state.modules.row(module), (old state).modules.row(module))
    }
  }

  for module in Set.of(changes.map(change => change.module)) {
    design = state.modules.get(module) else panic("a module is never removed")
    state.modules.put(module, changeover.redesign(module, design, changes))
  }
}

fn use_parts(edit state: State, batch: Batch) {
  claim shortcut.is_edit_of(state, old state)
  claim every code: Text {
    if (old state).parts.row(code) is not none { state.parts.row(code) is not none }
  }

  design = state.modules.get(batch.module) else panic("a module is never removed")
  for code, per_module in design.parts {
    var part = state.parts.get(code) else panic("a part is never removed")
    part.stock = Stock.of(part.stock - batch.quantity * per_module) else fail error.with_field(
      error.conflict("too few are in stock", code: "too_few"),
      "parts.{code}",
    )
    state.parts.put(code, part)
  }
}
