// Contracts, answers and batches change at random through the real server, from before a
// changeover's approval until after it has begun. Customers may answer long after they read
// the notice. An auditor notes what it showed them then, and says from that alone whose consent is
// missing, and so what has to be refused.
import json { Json }
import random
import server/scenarios { Reply, TestClient }
import ./changeover { Change }
import ./factory { Requirement }
import ./scenes { Team, batch_body, ok, sign, with_family_swap }

const customers: List<Text> = ["ACME", "BOLT"]
const modules: List<Text> = ["TH", "PR"]

data Sale { customer: Text, module: Text }
type Said = no | yes | yes_to_samples

data Ledger {
  required: Map<Sale, Requirement>,
  said: Map<Sale, Said> = Map(),
  batches: Map<Text, Sale>,
}

table is_enough(requirement: Requirement, said: Said?) -> Bool {
  :notice    | _                     => true
  :signature | some(:yes)            => true
  _          | some(:yes_to_samples) => true
  _          | _                     => false
}

fn Ledger.without_consent(self) -> List<Sale> {
  @batches.values().filter(sale => not is_enough(@required[sale], @said.get(sale)))
}

fn pick<T: Copy>(edit rng: random.Rng, choices: [T]) -> T { choices[rng.below(choices.size)] }

// Each of these makes a request, and edits the ledger as if it had been accepted.

fn edit_contract(team: Team, customer: Str, edit rng: random.Rng, edit ledger: Ledger) -> Reply {
  var terms = Map<Text, Text>()
  ledger.required.retain((sale, _) => sale.customer != customer)
  for module in modules {
    if rng.below(2) == 0 { continue }
    requirement = pick(edit rng, Requirement.all)
    terms[module] = requirement.name
    ledger.required[Sale { customer, module }] = requirement
  }

  team.admin.put("/customers/{customer}", json.object().put("modules", terms).finish())
}

fn plan_batch(team: Team, customer: Str, edit rng: random.Rng, edit ledger: Ledger) -> Reply {
  (code, module) = ("B{rng.below(2)}", pick(edit rng, modules))
  ledger.batches[code] = Sale { customer, module }
  team.planner.put("/batches/{code}", batch_body("2027-03-31", 100, customer, module))
}

data SeenNotice is Json { changes: List<Change> }
data SentAnswer is Json { agrees: Bool, modules: List<Text>, samples: Text? }

fn person_at(team: Team, customer: Str) -> TestClient {
  if customer == "ACME" { team.acme } else { team.bolt }
}

// The modules in a customer's notice.
fn read_notice(team: Team, id: Str, customer: Str) -> List<Text> {
  notice = person_at(team, customer).get("/notices/{id}")
  if notice.status() == 404 { return [] }
  json.decode<SeenNotice>(notice.body).changes.map(change => "{change.module}")
}

// `shown` is what they last read. Returns none if the customer has no notice to answer, or is
// rightly sent back to read it again, or for samples.
fn answer(
  team: Team,
  id: Str,
  customer: Str,
  shown: [Text],
  said: Said,
  edit ledger: Ledger,
) -> Reply? {
  bought = modules.filter(module => ledger.required.has(Sale { customer, module }))
  if bought.is_empty() { return none }
  ledger.said.retain((sale, _) => sale.customer != customer)
  for module in shown { ledger.said[Sale { customer, module }] = said }

  ok(team.quality.put("/changeovers/{id}/samples/{customer}", `{"lot":"L1"}`))
  sent = SentAnswer {
    agrees: said is not :no,
    modules: shown,
    samples: if said is :yes_to_samples { "L1" } else { none },
  }

  reply = person_at(team, customer).put("/notices/{id}/answer", json.encode(sent))
  if Set.of(shown) != Set.of(bought) {
    expect reply.status() == 409 and reply.text_at("error") == "notice_changed"
    return none
  }

  needs_samples =
    ledger.required.any((sale, required) => sale.customer == customer and required is :samples)
  if said is not :yes or not needs_samples { return reply }
  expect reply.text_at("error") == "needs_samples"
  none
}

fn status_of(team: Team, id: Str) -> Text {
  team.planner.get("/changeovers/{id}").text_at("status")
}

// Tries to take the changeover a stage further. It starts with T1, so every batch is a changed one.
fn advance(team: Team, id: Str, edit ledger: Ledger) {
  if status_of(team, id) == "approved" {
    ok(team.planner.post("/batches/T1/build", ""))
    _ = ledger.batches.swap_remove("T1")
    return
  }

  proposed = team.planner.post("/changeovers/{id}/proposal", `{"batch":"T1"}`)
  if proposed.status() != 200 { return }
  for signer in [team.quality, team.purchasing] {
    ok(sign(signer, id, proposed.text_at("proposal.id")))
  }
}

data SeenStart { batch: Text, refused_by: List<Text>, awaits: List<Text> }
data SeenStarts is Json { starts: List<SeenStart> }

fn audit_start(team: Team, id: Str, ledger: Ledger) {
  starts = json.decode<SeenStarts>(team.planner.get("/changeovers/{id}/starts").body).starts
  first = starts.first_where(start => start.batch == "T1") else panic("T1 is planned")
  missing = ledger.without_consent()
  refusing = Set.of(missing.filter(sale => ledger.said.get(sale) == :no).map(sale => sale.customer))
  expect Set.of(first.refused_by) == refusing
  expect Set.of(first.awaits) == Set.of(missing.map(sale => sale.customer)).difference(refusing)
}

test "a customer may be assigned just the changed modules that they were shown and agreed to"
    with scenarios {
  set_time_limit(5m)
  var at_risk = Map<Text, Int>()  // by status
  for seed in 0..40 {
    with_family_swap((team, id) => {
      first = Sale { customer: "ACME", module: "TH" }
      var rng = random.new(seed)
      var last_read = Map.of(customers, customer => (copy customer, List<Text>()))
      var ledger = Ledger {
        required: Map.of_pairs([(first, Requirement.signature)]),
        batches: Map.of_pairs([("T1", first)]),
      }

      for step in 1..=80 {
        if step % 15 == 0 { advance(team, id, edit ledger) }
        status = status_of(team, id)
        is_settled = status == "approved" or status == "begun"
        if is_settled {
          expect ledger.without_consent() == []
        } else {
          audit_start(team, id, ledger)
        }

        customer = pick(edit rng, customers)
        if rng.below(3) > 0 { last_read[customer] = read_notice(team, id, customer) }
        var wanted = copy ledger
        reply = match rng.below(7) {
          0..=2 => edit_contract(team, customer, edit rng, edit wanted)
          3..=5 => plan_batch(team, customer, edit rng, edit wanted)
          else => {
            said = pick(edit rng, Said.all)
            answer(team, id, customer, last_read[customer], said, edit wanted) else continue
          }
        }

        if not wanted.batches.all((_, sale) => wanted.required.has(sale)) {
          expect reply.contains("has_batches") or reply.contains("has no contract for that module")
          continue
        }

        missing = wanted.without_consent()
        expect reply.status() == if is_settled and not missing.is_empty() { 409 } else { 200 }
        if missing.any(sale => {
          not wanted.said.has(sale)
            and wanted.said.any((other, _) => other.customer == sale.customer)
        }) {
          at_risk.increment(status)
        }

        if reply.status() == 200 { ledger = wanted }
      }
    })
  }

  // At each stage, some batches were for a customer who had answered only for another module.
  for status in ["open", "proposed", "approved", "begun"] {
    expect (at_risk.get(status) else 0) >= 5
  }
}
