import json
import server/scenarios { day, wait }
import ./scenes { Team, approve, delivery_body, in_factory, log_in, ok, submit_swap }

with scenarios

// The scene gets the code of a final purchase of 80 OLD, which is due on April 5.
fn with_order(scene: fn(Team, Str)) {
  in_factory(team => {
    ok(team.purchasing.put("/deliveries/D1", delivery_body("NEW", "2027-03-09", 30)))
    expect team.purchasing.get("/orders").body == `{"items":[]}`
    expect approve(team, submit_swap(team), "B4") == "approved"
    scene(team, team.purchasing.get("/deliveries").text_at("items.1.code"))
  })
}

test "the maker's people see each purchase until it's placed or received" {
  action = each("place", "receive")
  with_order((team, code) => {
    order = json.object()
      .put("code", code)
      .put("part", "OLD")
      .put("date", "2027-04-05")
      .put("quantity", 80)
      .put("final_purchase_for", team.planner.get("/changeovers").text_at("items.0.id"))
      .put("is_placed", false)
      .put("order_by", "2027-03-26")
      .put("is_late", false)
      .finish()
    for reader in [team.admin, team.engineer, team.planner, team.purchasing, team.quality] {
      expect reader.get("/orders").json_at("items") == "[{order}]"
    }

    expect team.acme.get("/orders").status() == 403
    ok(team.purchasing.post("/deliveries/{code}/{action}", ""))
    expect team.purchasing.get("/orders").json_at("items") == "[]"
  })
}

test "an order is late from midnight in Shenzhen, and still counts in the projection" {
  with_order((_, _) => {
    wait(day * 25 + 6h)  // to 23:00 on March 26
    expect log_in("planner").get("/orders").json_at("items.0.is_late") == "false"
    wait(2h)
    expect log_in("planner").get("/orders").json_at("items.0.is_late") == "true"
    expect log_in("planner").get("/parts/OLD/projection").int_at("after.3.stock") == 30
  })
}

test "the day to order follows the part's terms and the delivery's date, however early" {
  with_order((team, code) => {
    buyer = team.purchasing
    ok(buyer.put("/parts/OLD", `{"unit_cost":2,"lead_days":5,"last_order_date":"2027-03-30"}`))
    expect buyer.get("/orders").text_at("items.0.order_by") == "2027-03-30"
    for (date, order_by, is_late) in [
      ("2027-03-06", "2027-03-01", "false"),
      ("2027-03-05", "2027-02-28", "true"),
      ("0000-01-02", "0000-01-01", "true"),
    ] {
      ok(buyer.put("/deliveries/{code}", delivery_body("OLD", date, 80)))
      expect buyer.get("/orders").text_at("items.0.order_by") == order_by
      expect buyer.get("/orders").json_at("items.0.is_late") == is_late
    }
  })
}
