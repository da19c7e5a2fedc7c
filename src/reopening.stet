// The route that takes back a proposal or an approval.
import error
import server/http { Request, Response, SignedIn }
import server/verbs { Verbs }
import ./access
import ./changeover { Changeover }
import ./factory
import ./inputs { NoBody }
import ./replanning
import ./report
import ./shortcut
import ./state { State }

pub fn add_routes(edit router: http.Router<Text>) {
  router.write("POST /changeovers/:id/reopen", reopen)
}

// Two changeovers can each rely on stock that the other frees, and then neither can go alone.
data Others is http.Query { also: List<Text> = [] }

fn reopen(
  caller: SignedIn<Text>,
  request: Request,
  id: Str,
  others: Others,
  _: NoBody,
) -> Response {
  access.write(request, caller, :reopen, query_names: ["also"], (state, tx) => {
    var ids = Set.of(others.also)
    ids.add(id)
    spec before = state
    for each_id in ids {
      invariant shortcut.is_edit_of(state, before) and state.has_same_placed(before)

      row = error.found(state.changeovers.get(each_id))
      if not (row.status is :proposed | :approved) {
        fail error.conflict(
          "a changeover that's {row.status} can't be reopened",
          code: "cannot_reopen",
        )
      }

      state.changeovers.put(each_id, Changeover { ..row, status: :open, proposal: none })
      drop_unplaced_purchases(edit state, each_id)
    }

    replanning.follow_plan(edit state, edit tx)
    http.json_of(200, report.of(state, id, factory.date_at(tx.now)))
  })
}

// The placed ones stay, since the supplier has those orders.
fn drop_unplaced_purchases(edit state: State, id: Str) {
  claim shortcut.is_edit_of(state, old state) and state.has_same_placed(old state)

  for (code, delivery) in state.deliveries.all_with_key(it => it.changeover, id).to_list() {
    if not delivery.is_placed { state.deliveries.remove(code) }
  }
}
