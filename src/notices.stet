// The routes by which customers hear of a changeover, get samples and answer.
import error
import json { Json }
import time { Date }
import server/http { Request, Response, SignedIn }
import server/verbs { Verbs }
import ./access
import ./approval
import ./changeover { Change, Changeover, Status }
import ./consent { Answer, Lot }
import ./factory { Code, Requirement }
import ./first_changed { FirstChanged, Recipient }
import ./first_promises
import ./listing { Listing, PageQuery }
import ./state { State }

pub fn add_routes(edit router: http.Router<Text>) {
  router.write("PUT /changeovers/:id/samples/:customer", send_samples)
  router.read("GET /notices", list)
  router.read("GET /notices/:id", show)
  router.write("PUT /notices/:id/answer", give_answer)
}

// All that a customer is told: the changes to the modules that they buy, and their own part in it.
pub data Notice is Json {
  id: Text,
  title: Text,
  status: Status,
  changes: List<Change>,
  requires: Requirement,
  samples_sent: Code?,
  answer: Answer?,
  first_changed: List<FirstChanged>,
}

// Returns none if the changeover doesn't affect this customer.
fn notice_for(state: State, recipient: Recipient, id: Str, found: Changeover) -> Notice? {
  claim if result is some(notice)
      and recipient.is_from(state)
      and identical(state.changeovers.row(id), some(found)) {
    first_promises.are_shown(notice.first_changed, state, id, recipient.customer)
  }

  customer = recipient.customer
  contract = try state.contracts.get(customer)
  Notice {
    id,
    title: found.title,
    status: found.status,
    changes: found.changes_under(contract),
    requires: try found.requirement_under(contract),
    samples_sent: state.samples.get((id, customer))?.code,
    answer: state.answers.get((id, customer)),
    first_changed: recipient.first_changed(state, id, found, found.modules_under(contract)),
  }
}

// A changeover that doesn't affect the customer gets 404, as if it didn't exist.
pub fn find_notice(state: State, customer: Code, id: Str) -> Notice {
  claim if succeeds {
    first_promises.are_shown(result.first_changed, state, id, customer)
  }

  found = error.found(state.changeovers.get(id))
  error.found(notice_for(state, Recipient(state, customer), id, found))
}

fn Notice.check_not_withdrawn(self) {
  if @status is :withdrawn {
    fail error.conflict("it has been withdrawn", code: "withdrawn")
  }
}

fn list(caller: SignedIn<Text>, request: Request, query: PageQuery) -> Listing<Notice> {
  access.read_as_customer(request, caller, (state, customer) => {
    recipient = Recipient(state, customer)
    page = state.changeovers.all()
      .reversed()
      .page(query.from, query.limit, (id, found) => { notice_for(state, recipient, id, found) })

    Listing { items: page.items, next: page.next }
  })
}

fn show(caller: SignedIn<Text>, request: Request, id: Str) -> Notice {
  access.read_as_customer(request, caller, (state, customer) => find_notice(state, customer, id))
}

data Samples is Json { lot: Code }

// Recording the current lot again changes nothing, even if an earlier release recorded it.
fn send_samples(
  caller: SignedIn<Text>,
  request: Request,
  id: Str,
  customer: Code,
  sent: Samples,
) -> Response {
  access.write(request, caller, :inspect, (state, _) => {
    find_notice(state, customer, id).check_not_withdrawn()
    if state.samples.get((id, customer))?.code != sent.lot {
      state.samples.put((id, customer), Lot { code: sent.lot, is_from_earlier_release: false })
    }

    http.json_of(200, sent)
  })
}

// `modules` has those of the notice that the customer read, in any order.
data NewAnswer is Json {
  agrees: Bool,
  modules: List<Code>,
  samples: Code? = none,
  from: Date? = none,
}

fn give_answer(caller: SignedIn<Text>, request: Request, id: Str, new: NewAnswer) -> Response {
  access.write_as_customer(request, caller, (state, tx, customer) => {
    answer = find_notice(state, customer, id).check_answer(new, tx.user_id, tx.now)
    state.answers.put((id, customer), answer)
    approval.approve_after_answer(edit state, edit tx, id)
    http.json_of(200, find_notice(state, customer, id))
  })
}

// It's given only the notice, so that a refusal can't tell the customer anything else.
fn Notice.check_answer(self, new: NewAnswer, by: Str, at: Moment) -> Answer {
  claim if succeeds {
    result.agrees == new.agrees and result.samples == new.samples and result.from == new.from
  }

  // It covers what the customer named, and nothing else.
  claim if succeeds {
    every module: Text {
      result.covers(module) == any named in new.modules { named == module }
    }
  }

  // It's taken exactly when they've read today's notice, and name any samples that they have to.
  claim succeeds
    == (@status is not :withdrawn
      and (every named in new.modules {
        any change in @changes { change.module == named }
      })
      and (every change in @changes { new.modules.has(change.module) })
      and if new.samples is none {
        not (new.agrees and @requires is :samples)
      } else {
        new.samples == @samples_sent
      })

  @check_not_withdrawn()
  shown = changeover.modules_of(@changes)
  if Set.of(new.modules) != Set.of(shown) {
    fail error.conflict(
      "those aren't the modules in your notice, so read it again",
      code: "notice_changed",
    )
  }

  if new.samples is not none and new.samples != @samples_sent {
    fail error.conflict("that isn't the lot that you were last sent", code: "wrong_samples")
  }

  if new.agrees and @requires is :samples and new.samples is none {
    fail error.conflict("your contract has you approve samples first", code: "needs_samples")
  }

  modules = Frozen.of(shown)
  Answer { agrees: new.agrees, samples: new.samples, from: new.from, by, at, modules }
}
