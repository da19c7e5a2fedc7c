// Which final purchases an instruction shows, and for how long.
import json
import server/scenarios
import ./buying_factory
import ./examples { day }
import ./factory { Code }
import ./ordering { orders, place_all_orders }
import ./scenes {
  Team, approve, batch_body, delivery_body, ok, put_batch, submit_swap, with_family_swap,
}

with scenarios

// OLD has no stock, and BOLT's batch P1 of PR needs 100 in 60 days. The scene gets the id of a
// changeover of TH alone, which is approved at T1 with a final purchase of those.
fn with_final_purchase(scene: fn(Team, Str)) {
  with_family_swap((team, _) => {
    ok(team.purchasing.put("/parts/OLD/stock", `{"stock":0}`))
    ok(team.admin.put("/customers/ACME", `{"modules":{"TH":"notice"}}`))
    ok(team.admin.put("/customers/BOLT", `{"modules":{"PR":"notice"}}`))
    ok(team.planner.put("/batches/P1", batch_body("2027-04-30", 100, "BOLT", "PR")))
    id = submit_swap(team)
    expect approve(team, id, "T1") == "approved"
    scene(team, id)
  })
}

// Places a changeover's order, withdraws it, and has the same change approved at T1. Returns the
// new one's id.
fn submit_again(team: Team, id: Str) -> Text {
  place_all_orders(team)
  ok(team.engineer.post("/changeovers/{id}/reopen", ""))
  ok(team.engineer.post("/changeovers/{id}/withdraw", ""))
  again = submit_swap(team)
  expect approve(team, again, "T1") == "approved"
  again
}

test "an instruction shows the final purchase that a withdrawn changeover left behind" {
  with_final_purchase((team, first) => {
    second = submit_again(team, first)
    listed = team.planner.get("/instructions")
    expect listed.int_at("items.size") == 1 and listed.text_at("items.0.changeover") == second
    expect listed.json_at("items.0.final_purchases") == "[]"
    expect listed.int_at("items.0.still_to_arrive.size") == 1
    expect listed.text_at("items.0.still_to_arrive.0.part") == "OLD"
    expect listed.int_at("items.0.still_to_arrive.0.quantity") == 100
    expect listed.text_at("items.0.still_to_arrive.0.final_purchase_for") == first
  })
}

test "final purchases come by date and then by code, without the other deliveries" {
  with_final_purchase((team, first) => {
    ok(team.purchasing.put("/deliveries/D1", delivery_body("OLD", "2027-12-01", 5)))

    // Each of these batches takes another purchase, and codes go up with time.
    var id: Text = first
    for (batch, date) in [("P2", "2027-05-10"), ("P3", "2027-04-30")] {
      place_all_orders(team)
      ok(team.engineer.post("/changeovers/{id}/reopen", ""))
      ok(team.planner.put("/batches/{batch}", batch_body(date, 10, "BOLT", "PR")))
      id = submit_swap(team)
      expect approve(team, id, "T1") == "approved"
    }

    (listed, by_code) = (team.planner.get("/instructions"), team.planner.get("/deliveries"))
    expect listed.int_at("items.0.still_to_arrive.size") == 3
    for at, position in [1, 3, 2] {
      expect listed.json_at("items.0.still_to_arrive.{at}") == by_code.json_at("items.{position}")
    }
  })
}

test "a begun changeover's instruction stays until its final purchase is received or cancelled" {
  is_received = each(true, false)
  with_final_purchase((team, id) => {
    before = team.planner.get("/instructions")
    expect before.text_at("items.0.final_purchases.0.order_by") == "2027-04-20"
    ok(team.planner.post("/batches/T1/build", ""))

    after = team.planner.get("/instructions")
    expect after.int_at("items.size") == 1 and after.text_at("items.0.changeover") == id
    expect before.text_at("items.0.status") == "approved"
    expect after.text_at("items.0.status") == "begun"
    expect after.text_at("items.0.batch") == "T1"
      and after.json_at("items.0.first_batches") == "\{}"
    for field in ["final_purchases", "still_to_arrive"] {
      expect after.json_at("items.0.{field}") == before.json_at("items.0.{field}")
      expect after.int_at("items.0.{field}.0.quantity") == 100
    }

    path = "/deliveries/{after.text_at("items.0.still_to_arrive.0.code")}"
    ok(
      if is_received {
        team.purchasing.post("{path}/receive", "")
      } else {
        team.purchasing.delete(path)
      }
    )
    expect team.planner.get("/instructions").json_at("items") == "[]"
  })
}

test "a begun instruction has the day that its batch was built for, and stays only for its own" {
  with_final_purchase((team, first) => {
    place_all_orders(team)
    ok(team.engineer.post("/changeovers/{first}/reopen", ""))
    ok(team.planner.put("/batches/P2", batch_body("2027-05-10", 10, "BOLT", "PR")))
    expect approve(team, submit_swap(team), "T1") == "approved"
    ok(team.planner.put("/batches/T1", batch_body("2027-02-27", 100, "ACME")))
    ok(team.planner.put("/batches/T2", batch_body("2027-03-09", 100, "ACME")))
    ok(team.planner.post("/batches/T1/build", ""))

    listed = team.planner.get("/instructions")
    expect listed.int_at("items.size") == 1 and listed.text_at("items.0.date") == "2027-02-27"
    expect listed.json_at("items.0.first_batches") == "\{}"
    expect listed.text_at("items.0.still_to_arrive.0.final_purchase_for") == first
    ok(team.purchasing.delete("/deliveries/{listed.text_at("items.0.still_to_arrive.1.code")}"))
    expect team.planner.get("/instructions").json_at("items") == "[]"
  })
}

// Approves a changeover at a batch of a new module, with a final purchase for a later batch of
// another. The modules, their old part and their customer are named after the batch.
fn approve_with_purchase(team: Team, name: Code, date: Str) {
  ok(team.purchasing.put("/parts/{name}", `{"unit_cost":2,"lead_days":10}`))
  modules: List<Text> = [name, "{name}-later"]
  design = json.object().object("parts", json.object().put(name, 1)).finish()
  for module in modules { ok(team.engineer.put("/modules/{module}", design)) }
  terms = json.object().put("modules", Map.of(modules, module => (copy module, "notice")))
  ok(team.admin.put("/customers/{name}", terms.finish()))
  ok(team.planner.put("/batches/{name}", batch_body(date, 1, name, name)))
  ok(team.planner.put("/batches/{name}-later", batch_body("2027-04-30", 1, name, modules[1])))
  id = submit_swap(team, name, name, "NEW")
  expect approve(team, id, name) == "approved"
}

test "begun instructions come first, by date and then by batch" {
  with_final_purchase((team, _) => {
    approve_with_purchase(team, "B9", "2027-03-01")
    approve_with_purchase(team, "B10", "2027-03-01")
    approve_with_purchase(team, "C1", "2027-02-28")
    for batch in ["C1", "B10", "B9"] { ok(team.planner.post("/batches/{batch}/build", "")) }
    approve_with_purchase(team, "A1", "2027-02-01")

    listed = team.planner.get("/instructions")
    expect List.filled_by(listed.int_at("items.size"), at => listed.text_at("items.{at}.batch"))
      == ["C1", "B10", "B9", "A1", "T1"]
  })
}

test "a final purchase is never worked out afresh, whatever becomes of its batch" {
  buying_factory.with_stock(0, 1_000, team => {
    for (code, on) in [("T1", 30), ("P1", 60)] { ok(put_batch(team, code, on)) }
    expect approve(team, submit_swap(team), "T1") == "approved"
    [order] = orders(team) else panic("there's one final purchase")
    expect order.part == "OLD" and order.quantity == 100 and order.date == day(60)

    refusal = put_batch(team, "P1", 60, 110)
    expect refusal.status() == 409 and refusal.text_at("error") == "breaks_changeover"
    expect refusal.text_at("breach.kind") == "shortage" and refusal.int_at("breach.units") == 10
    expect refusal.text_at("breach.part") == "OLD" and refusal.text_at("breach.batch") == "P1"

    ok(team.planner.delete("/batches/P1"))
    expect orders(team) == [order]
    expect team.planner.get("/instructions").text_at("items.0.still_to_arrive.0.code") == order.code
  })
}
