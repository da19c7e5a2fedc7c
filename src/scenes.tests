// What the scenes share. They run the real server on a simulated network, disk and clock, which
// starts on 2027-03-01.
import server/scenarios { TestClient, anonymous, as_user }
import ./main

pub fn with_server(scene: fn()) {
  scenarios.run(main.main, settings: ["ADMIN_NAME=admin", "ADMIN_PASSWORD=admin password"], scene)
}

pub fn log_in(name: Str) -> TestClient {
  as_user(name)
    .with_login(anonymous().post("/login", "name={name}&password={name}+password", :form))
}

// Returns the new member, who has no role yet, and their id.
pub fn join(name: Str) -> (TestClient, Text) {
  reply = anonymous().post("/join", "name={name}&password={name}+password", :form)
  (as_user(name).with_login(reply), reply.text_at("id"))
}
