// What the scenes share. They run the real server on a simulated network, disk and clock, which
// starts on 2027-03-01.
import json
import server/scenarios { Reply, TestClient, anonymous, as_user }
import ./changeover { Change }
import ./comparison { StartReport }
import ./examples { day, swap }
import ./factory { Code }
import ./main

pub const settings: [Str] = ["ADMIN_NAME=admin", "ADMIN_PASSWORD=admin password"]

pub fn with_server(scene: fn()) { scenarios.run(main.main, settings: settings, scene) }

pub fn log_in(name: Str) -> TestClient {
  as_user(name)
    .with_login(anonymous().post("/login", "name={name}&password={name}+password", :form))
}

// Returns the new member, who has no role yet, and their id.
pub fn join(name: Str) -> (TestClient, Text) {
  reply = anonymous().post("/join", "name={name}&password={name}+password", :form)
  (as_user(name).with_login(reply), reply.text_at("id"))
}

// Expects that a request worked.
pub fn ok(reply: Reply) {
  if reply.status() >= 300 { panic("refused with {reply.status()}: {reply.body}") }
}

// Returns a new member, whose name is their role and the suffix.
pub fn hire(role: Str, suffix: Str = "") -> TestClient {
  (member, id) = join("{role}{suffix}")
  ok(log_in("admin").put("/people/{id}/role", "\{\"role\":\"{role}\"}"))
  member
}

// Returns a new member who speaks for a customer.
pub fn representative(name: Str, customer: Str) -> TestClient {
  (member, id) = join(name)
  ok(log_in("admin").put("/people/{id}/role", "\{\"role\":\{\"customer\":\"{customer}\"}}"))
  member
}

pub fn batch_body(date: Str, quantity: Int, customer: Str, module: Str = "TH") -> Text {
  shared_batch_body(date, quantity, [customer], module)
}

fn shared_batch_body(date: Str, quantity: Int, customers: [Str], module: Str) -> Text {
  json.object()
    .put("module", module)
    .put("date", date)
    .put("quantity", quantity)
    .put("customers", customers)
    .finish()
}

pub fn delivery_body(part: Str, date: Str, quantity: Int) -> Text {
  json.object().put("part", part).put("date", date).put("quantity", quantity).finish()
}

pub fn answer_body(agrees: Bool, modules: [Str]) -> Text {
  json.object().put("agrees", agrees).put("modules", modules).finish()
}

pub data Team {
  admin: TestClient,
  engineer: TestClient,
  planner: TestClient,
  purchasing: TestClient,
  quality: TestClient,
  acme: TestClient,
  bolt: TestClient,
  core: TestClient,
}

// Each of the `new_customers` gets a contract with no modules. The others have to have one already.
pub fn hire_team(new_customers: [Str] = ["ACME", "BOLT", "CORE"]) -> Team {
  admin = log_in("admin")
  for customer in new_customers { ok(admin.put("/customers/{customer}", `{"modules":{}}`)) }
  Team {
    admin,
    engineer: hire("engineer"),
    planner: hire("planner"),
    purchasing: hire("purchasing"),
    quality: hire("quality"),
    acme: representative("acme", "ACME"),
    bolt: representative("bolt", "BOLT"),
    core: representative("core", "CORE"),
  }
}

// The factory makes two modules: TH, which has one OLD, and PR, which has one CHIP. It has 250 of
// OLD, which cost 2 yuan each and come in packs of 40 after 10 days.
// For TH, ACME has to approve samples, BOLT has to sign, and CORE only has to be told.
// Four batches of 100 TH are planned: B1 for CORE, B2 for ACME, B3 for BOLT and B4 for CORE.
pub fn open_factory() -> Team {
  team = hire_team()
  Team { admin, engineer, planner, purchasing, .. } = team
  for (part, stock) in [("OLD", 250), ("NEW", 1_000), ("CHIP", 1_000)] {
    ok(purchasing.put("/parts/{part}", `{"unit_cost":2,"lead_days":10,"pack_size":40}`))
    ok(purchasing.put("/parts/{part}/stock", json.object().put("stock", stock).finish()))
  }

  ok(engineer.put("/modules/TH", `{"parts":{"OLD":1}}`))
  ok(engineer.put("/modules/PR", `{"parts":{"CHIP":1}}`))
  ok(admin.put("/customers/ACME", `{"modules":{"TH":"samples"}}`))
  ok(admin.put("/customers/BOLT", `{"modules":{"TH":"signature"}}`))
  ok(admin.put("/customers/CORE", `{"modules":{"TH":"notice","PR":"notice"}}`))
  ok(planner.put("/batches/B1", batch_body("2027-03-05", 100, "CORE")))
  ok(planner.put("/batches/B2", batch_body("2027-03-20", 100, "ACME")))
  ok(planner.put("/batches/B3", batch_body("2027-04-05", 100, "BOLT")))
  ok(planner.put("/batches/B4", batch_body("2027-04-20", 100, "CORE")))
  team
}

pub fn in_factory(scene: fn(Team)) { with_server(() => scene(open_factory())) }

// In this factory TH and PR each have one OLD, and there are 1,000 each of OLD and NEW. ACME buys
// only TH, and has to sign for it. The others buy nothing yet. T1 is 100 TH for ACME, today.
// The scene gets the id of a changeover that swaps OLD for NEW in both modules.
pub fn with_family_swap(scene: fn(Team, Str)) {
  with_server(() => {
    team = hire_team()
    for part in ["OLD", "NEW"] {
      ok(team.purchasing.put("/parts/{part}", `{"unit_cost":2,"lead_days":10}`))
      ok(team.purchasing.put("/parts/{part}/stock", `{"stock":1000}`))
    }

    for module in ["TH", "PR"] {
      ok(team.engineer.put("/modules/{module}", `{"parts":{"OLD":1}}`))
    }

    ok(team.admin.put("/customers/ACME", `{"modules":{"TH":"signature"}}`))
    ok(put_batch(team, "T1", 0))
    scene(team, submit(team, [swap("TH", "OLD", "NEW"), swap("PR", "OLD", "NEW")]))
  })
}

// Plans a batch for day `on`. It's of PR if its code begins with P, and otherwise of TH.
pub fn put_batch(
  team: Team,
  code: Str,
  on: Int,
  quantity: Int = 100,
  customers: [Str] = ["ACME"],
) -> Reply {
  module = if code.starts_with("P") { "PR" } else { "TH" }
  team.planner.put("/batches/{code}", shared_batch_body("{day(on)}", quantity, customers, module))
}

pub fn build(team: Team, codes: [Str]) {
  for code in codes { ok(team.planner.post("/batches/{code}/build", "")) }
}

fn submission_body(changes: [Change], after: [Text]) -> Text {
  json.object().put("title", "New sensor").put("changes", changes).put("after", after).finish()
}

// A changeover that swaps one of `old_part` for one of `new_part`.
pub fn swap_body(module: Code, old_part: Code, new_part: Code, after: [Text] = []) -> Text {
  submission_body([swap(module, old_part, new_part)], after)
}

// Returns the changeover's id.
pub fn submit(team: Team, changes: [Change], after: [Text] = []) -> Text {
  team.engineer.post("/changeovers", submission_body(changes, after)).text_at("id")
}

pub fn submit_swap(
  team: Team,
  module: Code = "TH",
  old_part: Code = "OLD",
  new_part: Code = "NEW",
  after: [Text] = [],
) -> Text {
  submit(team, [swap(module, old_part, new_part)], after)
}

pub fn starts_of(team: Team, id: Str) -> List<StartReport> {
  json.decode<List<StartReport>>(team.planner.get("/changeovers/{id}/starts").json_at("starts"))
}

pub fn start_at(team: Team, id: Str, batch: Str) -> StartReport {
  starts_of(team, id).first_where(found => found.choice.value.batch == batch)
    else panic("it's planned")
}

// Returns the proposal's id.
pub fn propose(team: Team, id: Str, batch: Str) -> Text {
  body = json.object().put("batch", batch).finish()
  team.planner.post("/changeovers/{id}/proposal", body).text_at("proposal.id")
}

pub fn sign(signer: TestClient, id: Str, proposal: Str) -> Reply {
  signer.post("/changeovers/{id}/signatures", json.object().put("proposal", proposal).finish())
}

// Proposes a start, has both departments sign it, and returns the changeover's status.
pub fn approve(team: Team, id: Str, batch: Str) -> Text {
  proposal = propose(team, id, batch)
  ok(sign(team.quality, id, proposal))
  sign(team.purchasing, id, proposal).text_at("status")
}
