// The routes by which engineers submit changeovers, and the maker's people follow them.
import error
import json { Json }
import server/http { Created, Reply, Request, Response, SignedIn }
import server/verbs { Verbs }
import ./access
import ./changeover { Changeover, Changes, Dependencies, Status, Title }
import ./factory
import ./inputs { NoBody }
import ./listing { Listing, PageQuery }
import ./report

pub fn add_routes(edit router: http.Router<Text>) {
  router.read("GET /changeovers", list)
  router.read("GET /changeovers/:id", show)
  router.write("POST /changeovers", submit)
  router.write("POST /changeovers/:id/withdraw", withdraw)
}

data Summary is Json { id: Text, title: Text, status: Status }

fn list(caller: SignedIn<Text>, request: Request, query: PageQuery) -> Listing<Summary> {
  access.read(request, caller, state => {
    page = state.changeovers.all().reversed().page(query.from, query.limit, (id, row) => {
      Summary { id, title: row.title, status: row.status }
    })

    Listing { items: page.items, next: page.next }
  })
}

fn show(caller: SignedIn<Text>, request: Request, id: Str) -> report.Report {
  today = factory.date_at(Clock.now())
  access.read(request, caller, state => report.of(state, id, today))
}

data Submission is Json { title: Title, changes: Changes, after: Dependencies = [] }

fn submit(caller: SignedIn<Text>, request: Request, new: Submission) -> Response {
  access.write(request, caller, :design, (state, tx) => {
    for at, change in new.changes {
      inputs.check_module(state, change.module, field: "changes[{at}].module")
      for part in change.parts() { inputs.check_part(state, part, field: "changes[{at}]") }
    }

    for at, earlier in new.after {
      if not (state.changeovers.get(earlier) is some(found) and found.status is not :withdrawn) {
        fail error.with_field(error.bad_request("is unknown or withdrawn"), "after[{at}]")
      }
    }

    id = tx.new_id()
    state.changeovers.insert(id, Changeover {
      title: new.title,
      engineer: tx.user_id,
      changes: new.changes,
      after: new.after,
    })

    Created(report.of(state, id, factory.date_at(tx.now))).respond()
  })
}

fn withdraw(caller: SignedIn<Text>, request: Request, id: Str, _: NoBody) -> Response {
  access.write(request, caller, :design, (state, tx) => {
    found = error.found(state.changeovers.get(id))
    found.check_undecided()
    state.changeovers.put(id, Changeover { ..found, status: :withdrawn, proposal: none })
    http.json_of(200, report.of(state, id, factory.date_at(tx.now)))
  })
}
