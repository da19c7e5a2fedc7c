// Starts the built server and calls it, for the scripts here and in slow/. They're run in an empty
// folder, with the program's path in PROGRAM, a free port in PORT and its address in URL.
import error
import exec
import json { Json }
import settings
import time
import web

// Waits until the server says that it's ready.
pub fn start() -> exec.Child {
  program = settings.program("PROGRAM") else panic("PROGRAM isn't set")
  options = exec.Start {
    output: :pipe,
    error: :inherit,
    overrides: exec.any_environment(),
    settings: [
      exec.EnvVar { name: "ADMIN_NAME", value: "admin" },
      exec.EnvVar { name: "ADMIN_PASSWORD", value: "admin password" },
    ],
  }

  :started(server) = exec.start(program, options) else panic("the server didn't start")
  if Exec.stream(server, :output)?.next() is none { panic("the server didn't start") }
  server
}

pub fn stop(take server: exec.Child) {
  if exec.stop(server, :term, 10s) is not :exited(0) { panic("the server didn't stop cleanly") }
}

// Fails unless the server answers with a 2xx.
pub fn call(client: web.Client, method: Str, path: Url, body: Str) -> json.Tree {
  request = web.Request { method, body: :bytes("application/json", body.bytes) }
  json.decode<json.Tree>(client.request(path, request).body)
}

pub fn get(client: web.Client, path: Url) -> json.Tree { client.get_json<json.Tree>(path) }

// Prints how long `work` takes.
pub fn timed(name: Str, work: fn() fails error.Error | json.Error) {
  began = Clock.monotonic()
  work()
  Console.print("{name}: {(Clock.monotonic() - began).ms()} ms")
}

// Day 0 is today.
pub fn day(number: Int) -> Text {
  "{time.date(Clock.now()).plus_days(number) else panic("that's a date")}"
}

// Joins or logs in, and returns the member's client and id.
fn enter(path: Url, name: Str) -> (web.Client, Text) {
  url = settings.url("URL") else panic("URL isn't set")
  var client = web.Client { site: web.site(url) }
  login = json.object().put("name", name).put("password", "{name} password").finish()
  session = call(client, "POST", path, login)
  client.auth = web.bearer_from_secret(copy session.at("token").text(), url)
  (client, copy session.at("id").text())
}

pub data Team {
  admin: web.Client,
  engineer: web.Client,
  planner: web.Client,
  purchasing: web.Client,
  quality: web.Client,
}

fn hire(admin: web.Client, role: Str) -> web.Client {
  (client, id) = enter("/join", role)
  _ = call(admin, "PUT", "/people/{id}/role", json.object().put("role", role).finish())
  client
}

// Returns a new member who speaks for a customer.
pub fn Team.representative(self, customer: Str) -> web.Client {
  (client, id) = enter("/join", customer)
  role = json.object().object("role", json.object().put("customer", customer))
  _ = call(@admin, "PUT", "/people/{id}/role", role.finish())
  client
}

pub fn hire_team() -> Team {
  admin = enter("/login", "admin").0
  Team {
    engineer: hire(admin, "engineer"),
    planner: hire(admin, "planner"),
    purchasing: hire(admin, "purchasing"),
    quality: hire(admin, "quality"),
    admin,
  }
}

// ## The catalog and the plan

pub type Yuan = Decimal(4)

pub data Terms is Json {
  unit_cost: Yuan,
  lead_days: Int = 0,
  pack_size: Int = 1,
  cover_days: Int? = none,
  last_order_date: Text? = none,
}

pub fn Team.put_part(self, part: Str, terms: Terms) {
  _ = call(@purchasing, "PUT", "/parts/{part}", json.encode(terms))
}

pub fn Team.put_stock(self, part: Str, stock: Int) {
  _ = call(@purchasing, "PUT", "/parts/{part}/stock", json.object().put("stock", stock).finish())
}

pub fn Team.put_delivery(self, code: Str, part: Str, on: Int, quantity: Int) {
  delivery = json.object().put("part", part).put("date", day(on)).put("quantity", quantity)
  _ = call(@purchasing, "PUT", "/deliveries/{code}", delivery.finish())
}

// The module takes one of each part.
pub fn Team.put_module(self, module: Str, parts: [Text]) {
  design = json.object().put("parts", Map.of(parts, part => (copy part, 1)))
  _ = call(@engineer, "PUT", "/modules/{module}", design.finish())
}

pub fn Team.put_contract(self, customer: Str, modules: [Text], requirement: Str) {
  contract = json.object().put("modules", Map.of(modules, module => (copy module, requirement)))
  _ = call(@admin, "PUT", "/customers/{customer}", contract.finish())
}

pub fn Team.put_batch(self, code: Str, module: Str, on: Int, quantity: Int, customers: [Text]) {
  batch = json.object()
    .put("module", module)
    .put("date", day(on))
    .put("quantity", quantity)
    .put("customers", customers)
  _ = call(@planner, "PUT", "/batches/{code}", batch.finish())
}

pub fn Team.build(self, batch: Str) { _ = call(@planner, "POST", "/batches/{batch}/build", "") }

// ## Changeovers

pub data Fitting { part: Text, quantity: Int = 1 }
pub data Change is Json { module: Text, remove: Fitting? = none, add: Fitting? = none }

pub fn swap(module: Str, old_part: Str, new_part: Str) -> Change {
  Change { module, remove: Fitting { part: old_part }, add: Fitting { part: new_part } }
}

// Returns the changeover's id.
pub fn Team.submit(self, changes: [Change]) -> Text {
  submission = json.object().put("title", "New sensor").put("changes", changes)
  copy call(@engineer, "POST", "/changeovers", submission.finish()).at("id").text()
}

// Proposes this batch, or else the best, and has both departments sign. Returns the new status.
pub fn Team.propose_and_sign(self, id: Str, batch: Str? = none) -> Text {
  start = json.object().put("batch", batch).finish()
  proposed = call(@planner, "POST", "/changeovers/{id}/proposal", start)
  signature = json.object().put("proposal", proposed.at("proposal").at("id").text()).finish()
  _ = call(@quality, "POST", "/changeovers/{id}/signatures", signature)
  copy call(@purchasing, "POST", "/changeovers/{id}/signatures", signature).at("status").text()
}

// Submits a changeover that needs no customer's consent, and has it approved. Returns its id.
pub fn Team.approve(self, changes: [Change], batch: Str? = none) -> Text {
  id = @submit(changes)
  if @propose_and_sign(id, batch) != "approved" { panic("it wasn't approved") }
  id
}

// Says yes for a customer, and returns the changeover's status.
pub fn agree(person: web.Client, id: Str, modules: [Text]) -> Text {
  yes = json.object().put("agrees", true).put("modules", modules).finish()
  copy call(person, "PUT", "/notices/{id}/answer", yes).at("status").text()
}
