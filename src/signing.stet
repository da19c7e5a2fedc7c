// The routes for proposing a start, and signing for it.
import error
import json { Json }
import server/http { Request, Response, SignedIn }
import server/verbs { Verbs }
import ./access
import ./approval
import ./changeover { Changeover, Proposal }
import ./comparison { StartReport }
import ./factory { Code }
import ./report

pub fn add_routes(edit router: http.Router<Text>) {
  router.write("POST /changeovers/:id/proposal", add_proposal)
  router.write("POST /changeovers/:id/signatures", add_signature)
}

// With no batch, it proposes the best start.
data NewProposal is Json { batch: Code? = none }

data Impossible is Json { error: Text, message: Text, start: StartReport }

fn add_proposal(caller: SignedIn<Text>, request: Request, id: Str, new: NewProposal) -> Response {
  // The search is made first, so that other writers don't wait for it. Its answer is assessed
  // again.
  wanted_batch = if new.batch is some(named) {
    some("{named}")
  } else {
    find_best(caller, request, id)
  }

  access.write(request, caller, :propose, (state, tx) => {
    row = error.found(state.changeovers.get(id))
    row.check_undecided()
    batch = wanted_batch else fail error.conflict("no start is possible", code: "no_start")
    today = factory.date_at(tx.now)
    start = approval.assess(state, id, row, batch, today) else fail error.with_field(
      error.bad_request("isn't a planned batch of a changed module"),
      "batch",
    )
    if not start.is_possible() {
      message = "it can't start with that batch"
      refusal = Impossible { error: "impossible_start", message, start: start.report() }
      return http.json(409, json.encode(refusal))
    }

    proposal = Proposal { id: tx.new_id(), by: tx.user_id, choice: start.choice }
    if row.proposal?.id == proposal.id { panic("a new id is never one that's in use") }
    state.changeovers.put(id, Changeover { ..row, status: :proposed, proposal })
    http.json_of(200, report.of(state, id, today))
  })
}

fn find_best(caller: SignedIn<Text>, request: Request, id: Str) -> Text? {
  today = factory.date_at(Clock.now())
  access.read(request, caller, state => {
    approval.best_batch(state, id, try state.changeovers.get(id), today)
  })
}

data NewSignature is Json { proposal: Code }

fn add_signature(caller: SignedIn<Text>, request: Request, id: Str, new: NewSignature) -> Response {
  access.write(request, caller, :sign, (state, tx) => {
    approval.sign(edit state, edit tx, id, new.proposal)
    http.json_of(200, report.of(state, id, factory.date_at(tx.now)))
  })
}
