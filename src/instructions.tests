// Which final purchases an instruction shows, and for how long.
import server/scenarios
import ./scenes { Team, approve, batch_body, delivery_body, ok, submit_swap, with_family_swap }

with scenarios

// OLD has no stock, and BOLT's batch P1 of PR needs 100 in 60 days. The scene gets the id of a
// changeover of TH alone, which is approved at T1 with a final purchase of those.
fn with_final_purchase(scene: fn(Team, Str)) {
  with_family_swap((team, _) => {
    ok(team.purchasing.put("/parts/OLD/stock", `{"stock":0}`))
    ok(team.admin.put("/customers/ACME", `{"modules":{"TH":"notice"}}`))
    ok(team.admin.put("/customers/BOLT", `{"modules":{"PR":"notice"}}`))
    ok(team.planner.put("/batches/P1", batch_body("2027-04-30", 100, "BOLT", "PR")))
    id = submit_swap(team)
    expect approve(team, id, "T1") == "approved"
    scene(team, id)
  })
}

// Withdraws a changeover, and has the same change approved at T1. Returns the new one's id.
fn submit_again(team: Team, id: Str) -> Text {
  ok(team.engineer.post("/changeovers/{id}/reopen", ""))
  ok(team.engineer.post("/changeovers/{id}/withdraw", ""))
  again = submit_swap(team)
  expect approve(team, again, "T1") == "approved"
  again
}

test "an instruction shows the final purchase that a withdrawn changeover left behind" {
  with_final_purchase((team, first) => {
    second = submit_again(team, first)
    listed = team.planner.get("/instructions")
    expect listed.int_at("items.size") == 1 and listed.text_at("items.0.changeover") == second
    expect listed.json_at("items.0.final_purchases") == "[]"
    expect listed.int_at("items.0.still_to_arrive.size") == 1
    expect listed.text_at("items.0.still_to_arrive.0.part") == "OLD"
    expect listed.int_at("items.0.still_to_arrive.0.quantity") == 100
    expect listed.text_at("items.0.still_to_arrive.0.final_purchase_for") == first
  })
}

test "final purchases come by date and then by code, without the other deliveries" {
  with_final_purchase((team, first) => {
    ok(team.purchasing.put("/deliveries/D1", delivery_body("OLD", "2027-12-01", 5)))

    // Each of these batches takes another purchase, and codes go up with time.
    var id: Text = first
    for (batch, date) in [("P2", "2027-05-10"), ("P3", "2027-04-30")] {
      ok(team.engineer.post("/changeovers/{id}/reopen", ""))
      ok(team.planner.put("/batches/{batch}", batch_body(date, 10, "BOLT", "PR")))
      id = submit_swap(team)
      expect approve(team, id, "T1") == "approved"
    }

    (listed, by_code) = (team.planner.get("/instructions"), team.planner.get("/deliveries"))
    expect listed.int_at("items.0.still_to_arrive.size") == 3
    for at, position in [1, 3, 2] {
      expect listed.json_at("items.0.still_to_arrive.{at}") == by_code.json_at("items.{position}")
    }
  })
}
