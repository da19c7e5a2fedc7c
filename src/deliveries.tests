import tasks
import server/scenarios
import ./scenes { approve, delivery_body, in_factory, ok, submit_swap }

with scenarios

test "when two people receive a delivery at once, it's counted once" {
  in_factory(team => {
    ok(team.purchasing.put("/deliveries/D1", delivery_body("OLD", "2027-03-09", 30)))
    statuses = simulate(only: [], () => {
      tasks.map_index(2, _ => team.purchasing.post("/deliveries/D1/receive", "").status())
    })

    expect statuses.sorted() == [200, 404]
    expect team.planner.get("/parts").int_at("items.2.stock") == 280
    expect team.planner.get("/deliveries").int_at("items.size") == 0
  })
}

test "a delivery needs a known part and room in stock, and can be canceled" {
  in_factory(team => {
    buyer = team.purchasing
    expect buyer.put("/deliveries/D1", delivery_body("XX", "2027-03-09", 30)).status() == 400
    ok(buyer.put("/deliveries/D1", delivery_body("OLD", "2027-03-09", 1_000_000_000)))
    expect buyer.post("/deliveries/D1/receive", "").text_at("error") == "too_much_stock"
    expect team.planner.delete("/deliveries/D1").status() == 403
    ok(buyer.delete("/deliveries/D1"))
    expect buyer.get("/deliveries").int_at("items.size") == 0
  })
}

test "a final purchase is unplaced until purchasing places it, however it's edited" {
  in_factory(team => {
    (buyer, id) = (team.purchasing, submit_swap(team))
    expect approve(team, id, "B4") == "approved"
    expect buyer.get("/deliveries").json_at("items.0.is_placed") == "false"
    path = "/deliveries/{buyer.get("/deliveries").text_at("items.0.code")}"
    more = delivery_body("OLD", "2027-04-05", 120)
    expect buyer.put(path, more).json_at("is_placed") == "false"
    for other in [team.admin, team.engineer, team.planner, team.quality, team.acme] {
      expect other.post("{path}/place", "").status() == 403
    }

    placed = buyer.post("{path}/place", "")
    expect placed.json_at("is_placed") == "true" and placed.text_at("final_purchase_for") == id
    expect placed.body == buyer.get("/deliveries").json_at("items.0")
    expect buyer.post("{path}/place", "").body == placed.body
    expect buyer.put(path, more).body == placed.body
    expect buyer.post("/deliveries/XX/place", "").status() == 404
  })
}

test "part of a final purchase is received as README.md says, and the rest is still to arrive" {
  in_factory(team => {
    buyer = team.purchasing
    expect approve(team, submit_swap(team), "B4") == "approved"
    path = "/deliveries/{buyer.get("/deliveries").text_at("items.0.code")}"
    ok(buyer.post("{path}/place", ""))
    ok(buyer.put("/deliveries/PART", delivery_body("OLD", "2027-03-01", 30)))
    ok(buyer.put(path, delivery_body("OLD", "2027-04-05", 50)))
    expect buyer.post("/deliveries/PART/receive", "").int_at("stock") == 280
    expect buyer.get("/instructions").int_at("items.0.still_to_arrive.0.quantity") == 50
  })
}

test "a delivery that purchasing enters is placed" {
  in_factory(team => {
    entered = team.purchasing.put("/deliveries/D1", delivery_body("OLD", "2027-03-09", 30))
    expect entered.json_at("is_placed") == "true"
  })
}
