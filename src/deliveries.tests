import tasks
import server/scenarios
import ./scenes { delivery_body, in_factory, ok }

with scenarios

test "when two people receive a delivery at once, it's counted once" {
  in_factory(team => {
    ok(team.purchasing.put("/deliveries/D1", delivery_body("OLD", "2027-03-09", 30)))
    statuses = simulate(only: [], () => {
      tasks.map_index(2, _ => team.purchasing.post("/deliveries/D1/receive", "").status())
    })

    expect statuses.sorted() == [200, 404]
    expect team.planner.get("/parts").int_at("items.2.stock") == 280
    expect team.planner.get("/deliveries").int_at("items.size") == 0
  })
}

test "a delivery needs a known part and room in stock, and can be canceled" {
  in_factory(team => {
    buyer = team.purchasing
    expect buyer.put("/deliveries/D1", delivery_body("XX", "2027-03-09", 30)).status() == 400
    ok(buyer.put("/deliveries/D1", delivery_body("OLD", "2027-03-09", 1_000_000_000)))
    expect buyer.post("/deliveries/D1/receive", "").text_at("error") == "too_much_stock"
    expect team.planner.delete("/deliveries/D1").status() == 403
    ok(buyer.delete("/deliveries/D1"))
    expect buyer.get("/deliveries").int_at("items.size") == 0
  })
}
