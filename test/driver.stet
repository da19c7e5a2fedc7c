// Starts the built server and calls it, for the scripts here and in slow/. They're run in an empty
// folder, with the program's path in PROGRAM, a free port in PORT and its address in URL.
import error
import exec
import json
import settings
import time
import web

// Waits until the server says that it's ready.
pub fn start() -> exec.Child {
  program = settings.program("PROGRAM") else panic("PROGRAM isn't set")
  options = exec.Start {
    output: :pipe,
    error: :inherit,
    overrides: exec.any_environment(),
    settings: [
      exec.EnvVar { name: "ADMIN_NAME", value: "admin" },
      exec.EnvVar { name: "ADMIN_PASSWORD", value: "admin password" },
    ],
  }

  :started(server) = exec.start(program, options) else panic("the server didn't start")
  if Exec.stream(server, :output)?.next() is none { panic("the server didn't start") }
  server
}

pub fn stop(take server: exec.Child) {
  if exec.stop(server, :term, 10s) is not :exited(0) { panic("the server didn't stop cleanly") }
}

// Fails unless the server answers with a 2xx.
pub fn call(client: web.Client, method: Str, path: Url, body: Str) -> json.Tree {
  request = web.Request { method, body: :bytes("application/json", body.bytes) }
  json.decode<json.Tree>(client.request(path, request).body)
}

pub fn get(client: web.Client, path: Url) -> json.Tree { client.get_json<json.Tree>(path) }

// Prints how long `work` takes.
pub fn timed(name: Str, work: fn() fails error.Error | json.Error) {
  began = Clock.monotonic()
  work()
  Console.print("{name}: {(Clock.monotonic() - began).ms()} ms")
}

// Day 0 is today.
pub fn day(number: Int) -> Text {
  "{time.date(Clock.now()).plus_days(number) else panic("that's a date")}"
}

// Joins or logs in, and returns the member's client and id.
fn enter(path: Url, name: Str) -> (web.Client, Text) {
  url = settings.url("URL") else panic("URL isn't set")
  var client = web.Client { site: web.site(url) }
  login = json.object().put("name", name).put("password", "{name} password").finish()
  session = call(client, "POST", path, login)
  client.auth = web.bearer_from_secret(copy session.at("token").text(), url)
  (client, copy session.at("id").text())
}

pub data Team {
  admin: web.Client,
  engineer: web.Client,
  planner: web.Client,
  purchasing: web.Client,
  quality: web.Client,
}

fn hire(admin: web.Client, role: Str) -> web.Client {
  (client, id) = enter("/join", role)
  _ = call(admin, "PUT", "/people/{id}/role", json.object().put("role", role).finish())
  client
}

// Returns a new member who speaks for a customer.
pub fn Team.representative(self, customer: Str) -> web.Client {
  (client, id) = enter("/join", customer)
  role = json.object().object("role", json.object().put("customer", customer))
  _ = call(@admin, "PUT", "/people/{id}/role", role.finish())
  client
}

pub fn hire_team() -> Team {
  admin = enter("/login", "admin").0
  Team {
    engineer: hire(admin, "engineer"),
    planner: hire(admin, "planner"),
    purchasing: hire(admin, "purchasing"),
    quality: hire(admin, "quality"),
    admin,
  }
}

// Submits a changeover, and has its best start approved. Returns its id.
pub fn Team.approve(self, submission: Str, proposal: Str = "\{}") -> Text {
  id = copy call(@engineer, "POST", "/changeovers", submission).at("id").text()
  proposed = call(@planner, "POST", "/changeovers/{id}/proposal", proposal)
  signature = json.object().put("proposal", proposed.at("proposal").at("id").text()).finish()
  _ = call(@quality, "POST", "/changeovers/{id}/signatures", signature)
  signed = call(@purchasing, "POST", "/changeovers/{id}/signatures", signature)
  if signed.at("status").text() != "approved" { panic("it wasn't approved") }
  id
}
