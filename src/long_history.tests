// Changeovers that have begun are kept for good, and their consent still counts. However many there
// are, a request has to fit in the CPU time that it's allowed.
import tasks
import server/saved_state
import ./breaches
import ./changeover { Changeover, Proposal, Signature }
import ./comparison { Choice }
import ./consent { Answer }
import ./examples { day, signed, swap }
import ./factory { Batch, Code, Part, Terms }
import ./first_changed { Recipient }
import ./replanning
import ./revisions
import ./state { State }

fn codes(prefix: Str, count: Size) -> List<Code> {
  List.filled_by(count, n => Code.of("{prefix}{n.zero_pad(2)}") else panic("that's a code"))
}

fn signed_for(batch: Str) -> Proposal {
  Proposal {
    id: "1",
    by: "pat",
    choice: Choice { batch, date: day(0) },
    purchasing: Signature { by: "bea", at: Moment.epoch() },
    quality: Signature { by: "quinn", at: Moment.epoch() },
  }
}

// Twenty customers buy a family of 50 modules, and have signed for each of `count` changeovers that
// have begun in all of them. They share 2,000 planned batches.
fn factory_after(count: Int) -> State {
  (modules, customers) = (codes("M", 50), codes("C", 20))
  var state = State {}
  for part in ["OLD", "NEW"] { state.parts.put(part, examples.part(1_000_000)) }
  for module in modules { state.modules.put(module, examples.made_of([("OLD", 1)])) }

  contract = examples.contract_for(modules.map(module => (module, :signature)))
  for customer in customers { state.contracts.put(customer, contract) }
  for n in 0..2_000 {
    batch = Batch { module: modules[n % 50], date: day(n / 5), quantity: 1, customers }
    state.batches.put("B{n}", batch)
  }

  begun = Changeover {
    title: "New sensor",
    engineer: "eve",
    changes: modules.map(module => swap(module, "NEW", "OLD")),
    after: [],
    status: :begun,
    proposal: signed_for("built"),
  }

  answer = Answer { ..signed(), samples: "LOT", modules: Frozen.of(modules) }
  for n in 0..count {
    state.changeovers.put("{n}", begun)
    for customer in customers {
      state.samples.put(("{n}", customer), examples.lot("LOT"))
      state.answers.put(("{n}", customer), answer)
    }
  }

  state
}

test "the stock can be counted after 2,000 changeovers" {
  set_time_limit(2m)
  before = factory_after(2_000)
  var after = copy before
  after.parts.put("OLD", examples.part(999_999))
  expect tasks.isolated(limits: tasks.Limits { cpu: :total(5s) }, () => {
    var tx = saved_state.fake_tx("bea", Moment.epoch(), 0)
    saved_state.run_rules(before, after, edit tx)
    tx.broken_rule is none
  })
}

type Edit =
  | count_stock
  | expect_delivery
  | add_first_batch
  | add_last_batch
  | cancel_batch
  | tighten_contract
  | answer_again
  | send_lot
  | submit
  | begin_another
  | add_customer_without_consent
  | take_consent_back
  | send_lot_and_tighten_contract

fn make(edit state: State, kind: Edit) {
  first = state.batches.get("B0") else panic("it's planned")
  row = state.changeovers.get("0") else panic("it has begun")
  answer = state.answers.get(("0", "C00")) else panic("they've signed")
  match kind {
    :count_stock => state.parts.put("OLD", examples.part(999_999))
    :expect_delivery => state.deliveries.put("D1", examples.delivery("OLD", 0, 1))
    :add_first_batch => state.batches.put("new", Batch { ..first, date: day(-1) })
    :add_last_batch => state.batches.put("new", Batch { ..first, date: day(999) })
    :cancel_batch => state.batches.remove("B0")
    :tighten_contract => {
      stricter = examples.contract_for(codes("M", 50).map(module => (module, :samples)))
      state.contracts.put("C00", stricter)
    }
    :answer_again => state.answers.put(("0", "C00"), Answer { ..answer, from: day(0) })
    :send_lot => state.samples.put(("0", "C00"), examples.lot("LATER"))
    :submit => state.changeovers.put("new", Changeover { ..row, status: :open, proposal: none })
    :begin_another => {
      state.changeovers.put("new", row)
      for customer in first.customers { state.answers.put(("new", customer), answer) }
    }
    :add_customer_without_consent => {
      state.contracts.put("NEW", examples.contract_for([("M00", :signature)]))
      state.batches.put("new", Batch { ..first, date: day(999), customers: ["NEW"] })
    }
    :take_consent_back => state.answers.put(("0", "C00"), Answer { ..answer, agrees: false })
    :send_lot_and_tighten_contract => for step in [Edit.send_lot, Edit.tighten_contract] {
      make(edit state, step)
    }
  }
}

// The budget is a route's. A route checks the plan twice, but here `all_changes` has no record of
// the edits, and spends much of the budget comparing whole tables.
test "each kind of edit is checked in time, with the changeovers at their quota" {
  set_time_limit(8m)
  before = factory_after(19_999)
  for kind in Edit.all {
    var after = copy before
    make(edit after, kind)
    breach = tasks.isolated(limits: tasks.Limits { cpu: :total(5s) }, () => {
      breaches.find(before, after)
    })

    expect (breach is not none)
      == (kind is :add_customer_without_consent | :take_consent_back
        | :send_lot_and_tighten_contract)
  }
}

// Each comparison, projection and report starts by gathering the plan.
test "the plan is gathered at once, with the changeovers at their quota" {
  set_time_limit(2m)
  state = factory_after(20_000)
  expect tasks.isolated(limits: tasks.Limits { cpu: :total(50ms) }, () => state.plan().batches.size)
    == 2_000
}

test "500 changeovers begin at once in time, in a plan where no two batches share a module" {
  set_time_limit(2m)
  (modules, customers) = (codes("M", 2_000), codes("C", 20))
  var before = State {}
  contract = examples.contract_for(modules.map(module => (module, :notice)))
  for customer in customers { before.contracts.put(customer, contract) }
  for module in modules {
    before.batches.put(module, Batch { module, date: day(0), quantity: 1, customers })
  }

  var after = copy before
  for module in modules[..500] {
    after.changeovers.put(module, Changeover {
      title: "New sensor",
      engineer: "eve",
      changes: [swap(module, "OLD", "NEW")],
      after: [],
      status: :begun,
      proposal: signed_for("built"),
    })
  }

  expect tasks.isolated(limits: tasks.Limits { cpu: :total(1s) }, () => {
    breaches.find(before, after) is none
  })
}

// This is the longest search: no planned batch is of a changed module, and the customer's only
// built one came after every changeover.
test "a page's first changed batches are found in time, with the changeovers at their quota" {
  set_time_limit(8m)
  var state = factory_after(20_000)
  batch = state.batches.get("B0") else panic("it's planned")
  for n in 0..2_000 { state.batches.put("B{n}", Batch { ..batch, module: "M99" }) }
  for n in 0..20_000 {
    revisions.record_build(edit state, "H{n}", Batch { ..batch, customers: ["C01"] }, ["{n}"])
  }

  revisions.record_build(edit state, "last", batch, [])
  row = state.changeovers.get("0") else panic("it has begun")
  expect tasks.isolated(limits: tasks.Limits { cpu: :total(2s) }, () => {
    (recipient, modules) = (Recipient(state, "C00"), codes("M", 50))
    List.filled_by(200, n => "{n}").all(id => {
      recipient.first_changed(state, id, row, modules).map(entry => copy entry.batch) == ["last"]
    })
  })
}

// Each part needs 2,000 orders, so there's room for two parts. Holding all of the needs at once
// would take over twice this memory. slow/many_begun.stet has the most parts.
test "the purchases of 5,000 parts of begun changeovers are worked out in little memory" {
  set_time_limit(2m)
  var state = factory_after(1)
  (row, parts) = (state.changeovers.get("0") else panic("it has begun"), codes("P", 5_000))
  for part in parts {
    state.parts.put(part, Part { terms: Terms { unit_cost: 1, lead_days: 0, cover_days: 1 } })
    state.changeovers.put(part, Changeover { ..row, changes: [swap("M00", "OLD", part)] })
  }

  design = examples.made_of(parts.map(part => (part, 1)))
  state.modules.put("M00", design)
  for at, (code, batch) in state.batches.all().to_list() {
    state.batches.put(code, Batch { ..batch, module: "M00", date: day(at) })
  }

  expect tasks.isolated(limits: tasks.Limits { memory: 48 << 20 }, () => {
    var after = copy state, tx = saved_state.fake_tx("pat", Moment.epoch(), 0)
    replanning.follow_plan(edit after, edit tx)
    after.deliveries.size()
  }) == 4_000
}
