import json
import server/scenarios { Reply, TestClient, served_routes, stored_rows }
import ./buying_factory
import ./examples { day }
import ./scenes {
  Team, answer_body, batch_body, delivery_body, ok, put_batch, submit_swap, swap_body,
}

with scenarios

// T0 is planned for today, and delivery PO is 1,000 NEW. The scene gets an open changeover's id.
fn with_delivery(scene: fn(Team, Str)) {
  buying_factory.with_stock(100, 0, team => {
    ok(put_batch(team, "T0", 0))
    ok(team.purchasing.put("/deliveries/PO", delivery_body("NEW", "{day(0)}", 1_000)))
    scene(team, submit_swap(team))
  })
}

test "a quantity or a batch that would be ignored is refused, and nothing is saved" {
  with_delivery((team, id) => {
    (buyer, before) = (team.purchasing, stored_rows())
    expect buyer.post("/deliveries/PO/receive", `{"quantity":400}`).status() == 400
    expect buyer.post("/deliveries/PO/place", `{"quantity":400}`).status() == 400
    expect buyer.call("DELETE", "/deliveries/PO", `{"quantity":400}`).status() == 400
    expect buyer.post("/deliveries/PO/receive?quantity=400", "").status() == 400
    expect team.planner.post("/batches/T0/build", `{"quantity":40}`).status() == 400
    expect team.planner.post("/changeovers/{id}/proposal?batch=T0", "\{}").status() == 400
    expect stored_rows() == before

    expect buyer.post("/deliveries/PO/receive", "\{}").int_at("stock") == 1_000
    expect team.planner.post("/batches/T0/build", "").status() == 200
  })
}

test "a field that isn't taken is refused before a wrong role is, and a proposal needs a body" {
  with_delivery((team, id) => {
    expect team.planner.post("/deliveries/PO/receive", "").status() == 403
    expect team.planner.post("/deliveries/PO/receive", `{"quantity":400}`).status() == 400
    expect team.planner.post("/deliveries/PO/receive?quantity=400", "").status() == 400
    expect team.planner.post("/changeovers/{id}/proposal", "").status() == 400
  })
}

test "a body is at most 64 KB" {
  with_delivery((team, _) => {
    for (size, status) in [(65_536, 200), (65_537, 413)] {
      expect team.purchasing.put("/parts/OLD/stock", `{"stock":1}`.pad_end(size)).status() == status
    }
  })
}

// `tried` has each route that a request has been sent to. `blank` is what's sent for no body.
data Sweep { blank: Text, tried: Set<Text> = Set() }

// Sends a valid request with something more in each place that could hold it, and then as it is.
fn Sweep.send(
  edit self,
  client: TestClient,
  route: Str,
  value: Str,
  body: Str = "",
  query: Str = "",
) -> Reply {
  (method, pattern) = route.cut(' ')
  path = scenarios.fill_in_path(pattern else panic("it has a path"), [value])[0]
    .replace("/samples/{value}", "/samples/ACME")
  (valid, before) = (if body.is_empty() { @blank[..] } else { body }, stored_rows())
  var bodies: List<Text> = [`{"extra":1}`, `{"extra":null}`, "extra=1", "[1]", "1"]
  for at, byte in body.bytes {
    if byte == '{' { bodies.push(body[..=at] + `"extra":1,` + body[at + 1..]) }
  }

  for wrong in bodies {
    expect client.call(method, "{path}?{query}", wrong).status() == 400
  }

  for extra in ["extra=1", "extra=", "extra", "=1", "limit=1", "Also={value}", "also[]={value}"] {
    expect client.call(method, "{path}?{query}&{extra}", valid).status() == 400
  }

  if query.is_empty() {
    expect client.call(method, "{path}?also={value}", valid).status() == 400
  }

  expect stored_rows() == before

  @tried.add(route)
  reply = client.call(method, "{path}?{query}", valid)
  ok(reply)
  reply
}

fn Sweep.edit_the_factory(edit self, team: Team) {
  Team { admin, engineer, planner, purchasing, .. } = team
  member = scenes.join("newcomer").1
  _ = @send(admin, "PUT /people/:id/role", member, `{"role":{"customer":"ACME"}}`)
  _ = @send(admin, "DELETE /people/:id/role", member)
  _ = @send(admin, "PUT /customers/:customer", "BOLT", `{"modules":{"TH":"notice"}}`)
  _ = @send(engineer, "PUT /modules/:module", "GAS", `{"parts":{"OLD":1}}`)
  _ = @send(purchasing, "PUT /parts/:part", "CHIP", `{"unit_cost":1,"lead_days":0}`)
  _ = @send(purchasing, "PUT /parts/:part/stock", "CHIP", `{"stock":1}`)
  _ = @send(purchasing, "PUT /deliveries/:delivery", "D1", delivery_body("CHIP", "{day(9)}", 1))
  _ = @send(purchasing, "DELETE /deliveries/:delivery", "D1")
  _ = @send(purchasing, "POST /deliveries/:delivery/place", "PO")
  _ = @send(purchasing, "POST /deliveries/:delivery/receive", "PO")
  _ = @send(planner, "PUT /batches/:batch", "T1", batch_body("{day(9)}", 1, "ACME"))
  _ = @send(planner, "DELETE /batches/:batch", "T1")
}

fn Sweep.edit_a_changeover(edit self, team: Team, id: Str) {
  Team { engineer, planner, quality, acme, .. } = team
  _ = @send(engineer, "POST /changeovers", "", swap_body("PR", "OLD", "NEW"))
  _ = @send(quality, "PUT /changeovers/:id/samples/:customer", id, `{"lot":"L1"}`)
  _ = @send(acme, "PUT /notices/:id/answer", id, answer_body(true, ["TH"]))
  proposed = @send(planner, "POST /changeovers/:id/proposal", id, `{"batch":"T0"}`)
  signature = json.object().put("proposal", proposed.text_at("proposal.id")).finish()
  _ = @send(quality, "POST /changeovers/:id/signatures", id, signature)
  _ = @send(planner, "POST /changeovers/:id/reopen", id, query: "also={id}")
  _ = @send(engineer, "POST /changeovers/:id/withdraw", id)
  _ = @send(planner, "POST /batches/:batch/build", "T0")
}

test "no edit of the factory's data is accepted with a field that its route doesn't take" {
  blank = each("", "\n", "\{}")
  with_delivery((team, id) => {
    var sweep = Sweep { blank }
    sweep.edit_the_factory(team)
    sweep.edit_a_changeover(team, id)

    // A new route has to be tried above.
    edits = served_routes().filter(((method, _)) => method != "GET" and method != "HEAD")
    untried = edits.map(((method, path)) => "{method} {path}").filter(it => not sweep.tried.has(it))
    expect untried.sorted() == ["POST /join", "POST /login", "POST /logout", "POST /password"]
  })
}

test "the accounts' routes and the lists still ignore what they don't take" {
  with_delivery((team, _) => {
    expect team.planner.get("/batches?extra=1").status() == 200
    login = "name=admin&password=admin+password"
    expect scenarios.anonymous().post("/login?extra=1", login, :form).status() == 200
    expect team.planner.post("/logout?extra=1", `{"extra":1}`).status() == 204
  })
}
