import server/scenarios
import ./scenes { batch_body, in_factory, ok }

with scenarios

test "batches are listed by date, and then by code" {
  in_factory(team => {
    ok(team.planner.put("/batches/Z", batch_body("2027-03-05", 10, "CORE")))
    ok(team.planner.put("/batches/A", batch_body("2027-04-05", 10, "CORE")))
    listed = team.engineer.get("/batches")
    expect [0, 1, 2, 3, 4, 5].map(at => listed.text_at("items.{at}.code"))
      == ["B1", "Z", "B2", "A", "B3", "B4"]

    ok(team.planner.delete("/batches/Z"))
    expect team.planner.delete("/batches/Z").status() == 404
    expect team.engineer.delete("/batches/A").status() == 403
    expect team.engineer.get("/batches").int_at("items.size") == 5
  })
}

test "a batch goes only to customers who have a contract for its module" {
  in_factory(team => {
    expect team.planner.put("/batches/P1", batch_body("2027-04-01", 10, "ACME", "PR")).status()
      == 400
    expect team.planner.put("/batches/P1", batch_body("2027-04-01", 10, "NOBODY")).status() == 400
    for_nobody = `{"module":"TH","date":"2027-04-01","quantity":1,"customers":[]}`
    expect team.planner.put("/batches/P1", for_nobody).status() == 400
    expect team.admin.put("/customers/ACME", `{"modules":{"PR":"notice"}}`).text_at("error")
      == "has_batches"
  })
}
