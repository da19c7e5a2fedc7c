// What the scenes share. They run the real server on a simulated network, disk and clock, which
// starts on 2027-03-01.
import server/scenarios { Reply, TestClient, anonymous, as_user }
import ./main

pub fn with_server(scene: fn()) {
  scenarios.run(main.main, settings: ["ADMIN_NAME=admin", "ADMIN_PASSWORD=admin password"], scene)
}

pub fn log_in(name: Str) -> TestClient {
  as_user(name)
    .with_login(anonymous().post("/login", "name={name}&password={name}+password", :form))
}

// Returns the new member, who has no role yet, and their id.
pub fn join(name: Str) -> (TestClient, Text) {
  reply = anonymous().post("/join", "name={name}&password={name}+password", :form)
  (as_user(name).with_login(reply), reply.text_at("id"))
}

// Expects that a request worked.
pub fn ok(reply: Reply) {
  if reply.status() >= 300 { panic("refused with {reply.status()}: {reply.body}") }
}

// Returns a new member, whose name is their role.
pub fn hire(role: Str) -> TestClient {
  (member, id) = join(role)
  ok(log_in("admin").put("/people/{id}/role", "\{\"role\":\"{role}\"}"))
  member
}
