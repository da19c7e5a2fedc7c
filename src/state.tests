// These tests break each rule in `State.rules` on purpose. The routes never do, so nothing else
// would notice if a rule were weakened or removed.
import ./changeover { Change, Fitting, Proposal, Signature }
import ./comparison { Choice }
import ./examples { day, signed }

// Returns the name of the rule that refuses this edit, or "" if none does.
fn broken_rule(before: State, member_id: Str, make_edit: fn(edit State)) -> Text {
  rank = if member_id == "admin" { roles.administrator_rank } else { 0 }
  var after = copy before, tx = saved_state.fake_tx(member_id, Moment.epoch(), rank)
  make_edit(edit after)
  saved_state.run_rules(before, after, edit tx)
  if tx.broken_rule is some(rule) { "{rule.text()}" } else { "" }
}

test "only an administrator gives roles" {
  expect broken_rule(State {}, "admin", state => state.roles.put("ann", :quality)) == ""
  expect broken_rule(State {}, "ann", state => state.roles.put("ann", :quality))
    == "only an administrator gives roles"
}

const part = Part { terms: factory.Terms { unit_cost: 1, lead_days: 0 } }

fn catalog() -> State {
  var state = State {}
  state.parts.put("OLD", part)
  state.modules.put("TH", examples.made_of([("OLD", 1)]))
  state
}

test "nothing that a row can refer to is removed" {
  rule = "nothing that a row can refer to is removed"
  expect broken_rule(catalog(), "ann", state => state.parts.remove("OLD")) == rule
  expect broken_rule(catalog(), "ann", state => state.modules.remove("TH")) == rule
}

test "a module's parts change only by a changeover" {
  other = examples.made_of([("OLD", 2)])
  expect broken_rule(catalog(), "ann", state => state.modules.put("PR", other)) == ""
  expect broken_rule(catalog(), "ann", state => state.modules.put("TH", other))
    == "a module's parts change only by a changeover"
}

test "the tables are within their quotas" {
  expect broken_rule(State {}, "ann", state => for n in 0..20_000 { state.parts.put("{n}", part) })
    == ""
  expect broken_rule(State {}, "ann", state => for n in 0..=20_000 { state.parts.put("{n}", part) })
    == "That table is full."
}

test "only an administrator records a contract" {
  contract = examples.contract_for([("TH", :notice)])
  expect broken_rule(catalog(), "admin", state => state.contracts.put("ACME", contract)) == ""
  expect broken_rule(catalog(), "ann", state => state.contracts.put("ACME", contract))
    == "only an administrator records a contract"
}

const swap = Changeover {
  title: "New sensor",
  engineer: "eve",
  changes: [
    Change {
      module: "TH",
      remove: Fitting { part: "OLD", quantity: 1 },
      add: Fitting { part: "NEW", quantity: 1 },
    },
  ],
  after: [],
}

test "what was submitted is never edited or removed" {
  rule = "what was submitted is never edited or removed"
  var before = catalog()
  before.changeovers.put("swap", swap)
  edited = Changeover { ..swap, changes: [Change { ..swap.changes[0], add: none }] }
  expect broken_rule(before, "eve", state => state.changeovers.put("swap", edited)) == rule
  expect broken_rule(before, "eve", state => state.changeovers.remove("swap")) == rule
}

// Ann speaks for ACME, whose notice of the swap shows TH.
fn notified() -> State {
  var state = catalog()
  state.roles.put("ann", :customer("ACME"))
  state.contracts.put("ACME", examples.contract_for([("TH", :signature)]))
  state.changeovers.put("swap", swap)
  state
}

test "only a customer's own people answer for it, about samples that they were sent" {
  var before = notified()
  before.roles.put("quinn", :quality)
  expect broken_rule(before, "ann", state => state.answers.put(("swap", "ACME"), signed())) == ""
  for member in ["ann", "quinn", "admin"] {
    expect broken_rule(before, member, state => state.answers.put(("swap", "BOLT"), signed()))
      == "only a customer's own people answer for it"
  }

  unsent = Answer { ..signed(), samples: "LOT" }
  expect broken_rule(before, "ann", state => state.answers.put(("swap", "ACME"), unsent))
    == "a customer approves only the samples that they were sent"
}

test "a new lot lets no yes to another stand" {
  (rule, before) = ("a new lot lets no yes to another stand", notified())
  key: (Text, Text) = ("swap", "ACME")
  lenient = Lot { code: "L2", is_from_earlier_release: true }
  expect broken_rule(before, "quinn", state => state.samples.put(key, examples.lot("L2"))) == ""
  expect broken_rule(before, "quinn", state => state.samples.put(key, lenient)) == rule
}

test "an answer covers just the modules that its notice showed" {
  wrong: List<Frozen<List<Code>>?> = [none, Frozen.of([]), Frozen.of(["PR", "TH"])]
  answer = Answer { ..signed(), modules: each(wrong) }
  expect broken_rule(notified(), "ann", state => state.answers.put(("swap", "ACME"), answer))
    == "an answer covers just the modules that its notice showed"
}

test "an upgrade may fill in an old answer's modules, once, and alter nothing else" {
  key: (Text, Text) = ("swap", "ACME")
  rule = "only a customer's own people answer for it"
  var before = notified()
  before.answers.put(key, Answer { ..signed(), modules: none })
  expect broken_rule(before, "", state => state.answers.put(key, signed())) == ""
  too_wide = Answer { ..signed(), modules: Frozen.of(["PR", "TH"]) }
  expect broken_rule(before, "", state => state.answers.put(key, too_wide))
    == "an answer covers just the modules that its notice showed"

  before.answers.put(key, Answer { ..signed(), agrees: false, modules: none })
  expect broken_rule(before, "", state => state.answers.put(key, signed())) == rule
  before.answers.put(key, Answer { ..signed(), modules: Frozen.of([]) })
  expect broken_rule(before, "", state => state.answers.put(key, signed())) == rule
}

fn signature(by: Str) -> Signature { Signature { by, at: Moment.epoch() } }

fn unsigned() -> Proposal {
  Proposal { id: "1", by: "pat", choice: Choice { batch: "B1", date: day(4) } }
}

fn put_proposal(edit state: State, proposal: Proposal) {
  state.changeovers.put("swap", Changeover { ..swap, status: :proposed, proposal })
}

test "a signature is its department's own, for that very proposal" {
  rule = "a signature is its department's own, for that very proposal"
  var before = catalog()
  before.roles.put("quinn", :quality)
  before.roles.put("bea", :purchasing)
  put_proposal(edit before, unsigned())
  by_quinn = Proposal { ..unsigned(), quality: signature("quinn") }
  expect broken_rule(before, "quinn", state => put_proposal(edit state, by_quinn)) == ""
  for (member, forged) in [
    ("bea", Proposal { ..unsigned(), quality: signature("bea") }),
    ("quinn", Proposal { ..unsigned(), purchasing: signature("quinn") }),
    ("quinn", Proposal { ..unsigned(), quality: signature("other") }),
    ("bea", Proposal { ..unsigned(), purchasing: signature("other") }),
  ] {
    expect broken_rule(before, member, state => put_proposal(edit state, forged)) == rule
  }

  put_proposal(edit before, by_quinn)
  moved = Proposal { ..by_quinn, choice: Choice { batch: "B2", date: day(4) } }
  expect broken_rule(before, "quinn", state => put_proposal(edit state, moved)) == rule
}

fn fully_signed() -> Proposal {
  Proposal { ..unsigned(), purchasing: signature("bea"), quality: signature("quinn") }
}

const only_batch = Batch { module: "TH", date: day(4), quantity: 10, customers: ["ACME"] }

// The swap is approved from B1. It needs ACME's consent, and all of the stock and the delivery of
// NEW.
fn approved() -> State {
  var state = catalog()
  state.roles.put("ann", :customer("ACME"))
  state.roles.put("bea", :purchasing)
  state.parts.put("NEW", Part { ..part, stock: 5 })
  state.deliveries.put("D1", Delivery { part: "NEW", date: day(4), quantity: 5 })
  state.contracts.put("ACME", examples.contract_for([("TH", :signature)]))
  state.batches.put("B1", only_batch)
  state.answers.put(("swap", "ACME"), signed())
  state.changeovers.put("swap", Changeover { ..swap, status: :approved, proposal: fully_signed() })
  state
}

test "no table can be edited so that the plan breaks a promise" {
  (rule, before) = ("the plan keeps the promises", approved())
  stricter = examples.contract_for([("TH", :samples)])
  expect broken_rule(before, "bea", state => state.parts.put("NEW", Part { ..part, stock: 6 }))
    == ""
  expect broken_rule(before, "bea", state => state.parts.put("NEW", Part { ..part, stock: 4 }))
    == rule
  expect broken_rule(before, "bea", state => state.deliveries.remove("D1")) == rule
  expect broken_rule(before, "pat", state => state.batches.put("B2", only_batch)) == rule
  expect broken_rule(before, "pat", state => state.batches.remove("B1")) == rule
  expect broken_rule(before, "admin", state => state.contracts.put("ACME", stricter)) == rule
  expect broken_rule(before, "ann", state => state.answers.remove(("swap", "ACME"))) == rule

  var sampled = approved()
  sampled.contracts.put("ACME", stricter)
  sampled.samples.put(("swap", "ACME"), examples.lot("L1"))
  sampled.answers.put(("swap", "ACME"), Answer { ..signed(), samples: "L1" })
  expect broken_rule(sampled, "bea", state => state.parts.put("OLD", Part { ..part, stock: 1 }))
    == ""
  expect broken_rule(
    sampled,
    "quinn",
    state => state.samples.put(("swap", "ACME"), examples.lot("L2")),
  ) == rule

  var unanswered = approved()
  unanswered.answers.remove(("swap", "ACME"))
  put_proposal(edit unanswered, fully_signed())
  row = Changeover { ..swap, status: :approved, proposal: fully_signed() }
  expect broken_rule(unanswered, "bea", state => state.changeovers.put("swap", row)) == rule
}

test "only purchasing places an order, or changes or removes a placed one" {
  rule = "only purchasing places an order, or changes or removes a placed one"
  placed = examples.delivery("OLD", 4, 5)
  unplaced = Delivery { ..placed, final_purchase_for: "swap", is_placed: false }
  var before = catalog()
  before.roles.put("bea", :purchasing)
  before.roles.put("pat", :planner)
  before.deliveries.put("placed", placed)
  before.deliveries.put("unplaced", unplaced)
  expect broken_rule(before, "pat", state => state.deliveries.remove("unplaced")) == ""
  for (member, refusal) in [("bea", ""), ("pat", rule), ("admin", rule)] {
    expect broken_rule(before, member, state => state.deliveries.remove("placed")) == refusal
    for (code, delivery) in [
      ("new", placed),
      ("unplaced", Delivery { ..unplaced, is_placed: true }),
      ("placed", Delivery { ..placed, quantity: 6 }),
      ("placed", unplaced),
    ] {
      expect broken_rule(before, member, state => state.deliveries.put(code, delivery)) == refusal
    }
  }
}

test "a purchase is in whole packs, is needed, and can be ordered in time" {
  rule = "a purchase is in whole packs, is needed, and can be ordered in time"

  // These tests' today is 1970-01-01, so this is the first day that OLD can arrive.
  due = Date { year: 1970, month: 1, day: 11 }
  var before = catalog()
  before.parts.put("OLD", examples.part(9))
  before.batches.put("B1", Batch { ..only_batch, date: due })
  sound = Delivery { part: "OLD", date: due, quantity: 40, is_placed: false }
  expect broken_rule(before, "pat", state => state.deliveries.put("new", sound)) == ""
  for unsound in [
    Delivery { ..sound, quantity: 41 },
    Delivery { ..sound, date: due.with_day(10) },
    Delivery { ..sound, date: due.with_day(12) },
  ] {
    expect broken_rule(before, "pat", state => state.deliveries.put("new", unsound)) == rule
  }

  before.parts.put("OLD", examples.part(10))
  expect broken_rule(before, "pat", state => state.deliveries.put("new", sound)) == rule
}

const first_built = Built { batch: only_batch, began: ["swap"], by: "pat", at: Moment.epoch() }

fn begin_swap(edit state: State) {
  state.changeovers.put("swap", Changeover { ..swap, status: :begun, proposal: fully_signed() })
  state.modules.put("TH", examples.made_of([("NEW", 1)]))
}

fn build_first(edit state: State) {
  begin_swap(edit state)
  state.batches.remove("B1")
  state.built.put("B1", first_built)
}

test "a changeover begins when its approved batch is built, and for good" {
  rule = "a changeover begins when its approved batch is built, and for good"
  var before = approved()
  expect broken_rule(before, "pat", state => build_first(edit state)) == ""
  expect broken_rule(before, "pat", state => begin_swap(edit state)) == rule
  build_first(edit before)
  expect broken_rule(before, "pat", state => state.changeovers.put("swap", swap)) == rule
}

test "only the next batch is built, as planned and for good" {
  rule = "only the next batch is built, as planned and for good"
  var before = catalog()
  for code in ["B1", "B2"] { before.batches.put(code, only_batch) }
  for_another = Built { ..first_built, batch: Batch { ..only_batch, customers: ["BOLT"] } }
  expect broken_rule(before, "pat", state => state.built.put("B2", first_built)) == rule
  expect broken_rule(before, "pat", state => state.built.put("B1", for_another)) == rule
  before.built.put("B0", first_built)
  expect broken_rule(before, "pat", state => state.built.remove("B0")) == rule
}

test "a revision is recorded as its changeover begins, and for good" {
  rule = "a revision is recorded as its changeover begins, and for good"
  key: (Text, Text) = ("TH", "swap")
  var before = approved()
  expect broken_rule(before, "pat", state => state.begun_revisions.put(key, 1)) == rule
  expect broken_rule(before, "pat", state => build_and_record(edit state)) == ""
  build_first(edit before)
  expect broken_rule(before, "pat", state => state.begun_revisions.put(key, 1)) == rule
  before.begun_revisions.put(key, 1)
  expect broken_rule(before, "pat", state => state.begun_revisions.put(key, 2)) == rule
  expect broken_rule(before, "pat", state => state.begun_revisions.remove(key)) == rule
}

fn build_and_record(edit state: State) {
  build_first(edit state)
  revisions.record_build(edit state, "B1", only_batch, ["swap"])
}

test "a customer's first batch is recorded as it's built for them, and for good" {
  rule = "a customer's first batch is recorded as it's built for them, and for good"
  key = (account("TH", "ACME"), 1)
  first = FirstBuilt { batch: "B1", date: day(4) }
  var before = approved()
  expect broken_rule(before, "pat", state => state.first_built.put(key, first)) == rule
  for (owner, row, refusal) in [
    (key.0, first, ""),
    (account("TH", "BOLT"), first, rule),
    (account("PR", "ACME"), first, rule),
    (key.0, FirstBuilt { ..first, date: day(5) }, rule),
  ] {
    expect broken_rule(before, "pat", state => {
      build_first(edit state)
      state.first_built.put((owner, 1), row)
    }) == refusal
  }

  build_and_record(edit before)
  expect broken_rule(before, "pat", state => state.first_built.put((key.0, 2), first)) == rule
  expect broken_rule(before, "pat", state => state.first_built.remove(key)) == rule
}

fn add_proposals(edit state: State, count: Int) {
  for n in 0..count {
    state.changeovers.put("{n}", Changeover { ..swap, status: :proposed, proposal: unsigned() })
  }
}

test "at most 500 changes are proposed or approved" {
  expect broken_rule(approved(), "pat", state => add_proposals(edit state, 499)) == ""
  expect broken_rule(approved(), "pat", state => add_proposals(edit state, 500))
    == "Too many changes are waiting to begin."
}
