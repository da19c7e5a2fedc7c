import server/scenarios { kill, start }
import ./notice_factory { entries, with_approved }
import ./scenes { answer_body, approve, build, ok, put_batch, submit_swap }

with scenarios

test "a notice shows its first changed batches once it's approved, wherever it's shown" {
  scenes.with_server(() => {
    (team, id) = notice_factory.open_factory()
    expect team.acme.get("/notices/{id}").json_at("first_changed") == "[]"
    expect approve(team, id, "T2") == "proposed"
    expect team.acme.get("/notices/{id}").json_at("first_changed") == "[]"

    expected = `[{"module":"PR","batch":"P2","date":"2027-03-01","is_built":false},`
      + `{"module":"TH","batch":"T2","date":"2027-02-28","is_built":false}]`
    reply = team.acme.put("/notices/{id}/answer", answer_body(true, ["TH", "PR"]))
    expect reply.text_at("status") == "approved" and reply.json_at("first_changed") == expected
    expect team.acme.get("/notices").json_at("items.0.first_changed") == expected
    expect team.acme.get("/notices/{id}").json_at("first_changed") == expected
  })
}

test "an entry follows the plan as batches are put, moved and cancelled" {
  with_approved((team, id) => {
    ok(put_batch(team, "T2", 10))
    expect entries(team.acme, id) == "P3 on day 60, T2 on day 10"
    ok(team.planner.delete("/batches/P3"))
    expect entries(team.acme, id) == "T2 on day 10"
    ok(put_batch(team, "P4", 10))
    expect entries(team.acme, id) == "T2 on day 10"
    ok(put_batch(team, "P4", 11))
    expect entries(team.acme, id) == "P4 on day 11, T2 on day 10"
  })
}

test "a reopening empties the list, and the next approval fills it from its own start" {
  with_approved((team, id) => {
    ok(team.planner.post("/changeovers/{id}/reopen", ""))
    expect entries(team.acme, id) == ""
    expect approve(team, id, "P2") == "approved"
    expect entries(team.acme, id) == "P2 on day 0, T3 on day 30"
  })
}

test "a customer is shown only a batch that names them" {
  with_approved((team, id) => {
    expect entries(team.bolt, id) == ""
    ok(put_batch(team, "T2", -1, customers: ["BOLT"]))
    ok(put_batch(team, "P3", 60, customers: ["ACME", "BOLT"]))
    expect entries(team.acme, id) == "P2 on day 0, T3 on day 30"
    expect entries(team.bolt, id) == "P3 on day 60, T2 on day -1"
  })
}

test "an entry stays as it is once its batch is built, even over a restart" {
  with_approved((team, id) => {
    build(team, ["T1", "P1", "T2"])
    expect team.acme.get("/notices/{id}").text_at("status") == "begun"
    expect entries(team.acme, id) == "P2 on day 0, T2 on day -1 (built)"
    build(team, ["P2"])
    kill()
    start([])
    expect entries(team.acme, id) == "P2 on day 0 (built), T2 on day -1 (built)"
  })
}

test "built batches go by the order that they were built in, whatever their dates" {
  with_approved((team, id) => {
    build(team, ["T1", "P1", "T2"])
    ok(put_batch(team, "P0", -10))
    ok(put_batch(team, "T0", -9))
    expect entries(team.acme, id) == "P0 on day -10, T2 on day -1 (built)"
    build(team, ["P0", "T0"])
    expect entries(team.acme, id) == "P0 on day -10 (built), T2 on day -1 (built)"
  })
}

// Has a changeover that follows `first`, and swaps NEW for NEWER in TH, approved at T3.
fn approve_next(team: scenes.Team, first: Str) -> Text {
  id = submit_swap(team, "TH", "NEW", "NEWER", [first])
  ok(team.acme.put("/notices/{id}/answer", answer_body(true, ["TH"])))
  expect approve(team, id, "T3") == "approved"
  id
}

test "each changeover of a module has its own first batch" {
  with_approved((team, first) => {
    build(team, ["T1", "P1", "T2"])
    next = approve_next(team, first)
    expect entries(team.acme, next) == "T3 on day 30"
    expect entries(team.acme, first) == "P2 on day 0, T2 on day -1 (built)"

    // BOLT gets both changes in one batch.
    ok(put_batch(team, "T3", 0))
    ok(put_batch(team, "T4", 0, customers: ["BOLT"]))
    build(team, ["P2", "T3", "T4"])
    expect entries(team.acme, next) == "T3 on day 0 (built)"
    expect entries(team.acme, first) == "P2 on day 0 (built), T2 on day -1 (built)"
    for id in [first, next] { expect entries(team.bolt, id) == "T4 on day 0 (built)" }
  })
}

test "a built entry leaves the notice with its module, and comes back with it" {
  with_approved((team, id) => {
    ok(put_batch(team, "T2", -1, customers: ["BOLT"]))
    build(team, ["T1", "P1", "T2"])
    expect entries(team.acme, id) == "P2 on day 0, T3 on day 30"
    ok(team.admin.put("/customers/BOLT", `{"modules":{"PR":"notice"}}`))
    expect entries(team.bolt, id) == ""
    ok(team.admin.put("/customers/BOLT", `{"modules":{"TH":"notice"}}`))
    expect entries(team.bolt, id) == "T2 on day -1 (built)"
  })
}
