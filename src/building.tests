import server/scenarios { day, wait }
import ./scenes { approve, batch_body, in_factory, ok, submit_swap }

with scenarios

test "batches are built in turn, from their day on, and out of what's in stock" {
  in_factory(team => {
    planner = team.planner
    expect planner.post("/batches/B1/build", "").text_at("error") == "too_early"
    wait(day * 20)
    expect planner.post("/batches/B2/build", "").text_at("error") == "out_of_turn"
    expect team.engineer.post("/batches/B1/build", "").status() == 403
    ok(planner.post("/batches/B1/build", ""))
    expect planner.post("/batches/B1/build", "").status() == 404
    expect planner.get("/parts/OLD/projection").int_at("stock") == 150
    expect planner.get("/built").text_at("items.0.code") == "B1"
    expect planner.put("/batches/B1", batch_body("2027-05-01", 1, "CORE")).text_at("error")
      == "built"

    ok(team.purchasing.put("/parts/OLD/stock", `{"stock":99}`))
    expect planner.post("/batches/B2/build", "").text_at("field") == "parts.OLD"
  })
}

test "a changeover begins with its batch, and consent is still needed ever after" {
  in_factory(team => {
    planner = team.planner
    ok(planner.delete("/batches/B2"))
    id = submit_swap(team)
    ok(team.bolt.put("/notices/{id}/answer", `{"agrees":true,"modules":["TH"]}`))
    expect approve(team, id, "B1") == "approved"
    wait(day * 4)
    expect planner.post("/batches/B1/build", "").text_at("began.0") == id
    expect planner.get("/modules").json_at("items.1.parts") == `{"NEW":1}`
    expect planner.get("/parts/OLD/projection").int_at("after.1.stock") == 250
    expect planner.get("/parts/NEW/projection").int_at("after.1.stock") == 700
    expect planner.post("/changeovers/{id}/reopen", "").text_at("error") == "cannot_reopen"

    for_acme = batch_body("2027-05-01", 1, "ACME")
    expect planner.put("/batches/B5", for_acme).text_at("breach.kind") == "no_consent"
    ok(team.quality.put("/changeovers/{id}/samples/ACME", `{"lot":"L1"}`))
    ok(team.acme.put("/notices/{id}/answer", `{"agrees":true,"modules":["TH"],"samples":"L1"}`))
    ok(planner.put("/batches/B5", for_acme))

    // It can't be undone now, so a shortage is a fact to record.
    ok(team.purchasing.put("/parts/NEW/stock", `{"stock":0}`))
  })
}

test "changeovers that share a batch begin together, and those that follow stay approved" {
  in_factory(team => {
    for batch in ["B2", "B3"] { ok(team.planner.delete("/batches/{batch}")) }
    first = submit_swap(team)
    second = submit_swap(team, "TH", "NEW", "CHIP", [first])
    third = submit_swap(team, "TH", "CHIP", "OLD", [second])
    for (id, batch) in [(first, "B1"), (second, "B1"), (third, "B4")] {
      expect approve(team, id, batch) == "approved"
    }

    wait(day * 4)
    expect team.planner.post("/batches/B1/build", "").int_at("began.size") == 2
    expect team.planner.get("/modules").json_at("items.1.parts") == `{"CHIP":1}`
    expect team.planner.get("/parts/NEW/projection").int_at("stock") == 1_000
    expect team.planner.get("/instructions").text_at("items.0.changeover") == third
  })
}
