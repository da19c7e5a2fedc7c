import server/scenarios
import ./scenes { answer_body, approve, ok }
import ./two_modules { entries, put_batch, with_approved }

with scenarios

test "a notice shows its first changed batches once it's approved, wherever it's shown" {
  scenes.with_server(() => {
    (team, id) = two_modules.open_factory()
    expect team.acme.get("/notices/{id}").json_at("first_changed") == "[]"
    expect approve(team, id, "T2") == "proposed"
    expect team.acme.get("/notices/{id}").json_at("first_changed") == "[]"

    expected = `[{"module":"PR","batch":"P2","date":"2027-03-01","is_built":false},`
      + `{"module":"TH","batch":"T2","date":"2027-02-28","is_built":false}]`
    reply = team.acme.put("/notices/{id}/answer", answer_body(true, ["TH", "PR"]))
    expect reply.text_at("status") == "approved" and reply.json_at("first_changed") == expected
    expect team.acme.get("/notices").json_at("items.0.first_changed") == expected
    expect team.acme.get("/notices/{id}").json_at("first_changed") == expected
  })
}

test "an entry follows the plan as batches are put, moved and cancelled" {
  with_approved((team, id) => {
    ok(put_batch(team, "T2", 10))
    expect entries(team.acme, id) == "P3 on day 60, T2 on day 10"
    ok(team.planner.delete("/batches/P3"))
    expect entries(team.acme, id) == "T2 on day 10"
    ok(put_batch(team, "P4", 10))
    expect entries(team.acme, id) == "T2 on day 10"
    ok(put_batch(team, "P4", 11))
    expect entries(team.acme, id) == "P4 on day 11, T2 on day 10"
  })
}

test "a reopening empties the list, and the next approval fills it from its own start" {
  with_approved((team, id) => {
    ok(team.planner.post("/changeovers/{id}/reopen", ""))
    expect entries(team.acme, id) == ""
    expect approve(team, id, "P2") == "approved"
    expect entries(team.acme, id) == "P2 on day 0, T3 on day 30"
  })
}

test "a customer is shown only a batch that names them" {
  with_approved((team, id) => {
    expect entries(team.bolt, id) == ""
    ok(put_batch(team, "T2", -1, ["BOLT"]))
    ok(put_batch(team, "P3", 60, ["ACME", "BOLT"]))
    expect entries(team.acme, id) == "P2 on day 0, T3 on day 30"
    expect entries(team.bolt, id) == "P3 on day 60, T2 on day -1"
  })
}
