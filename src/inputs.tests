import server/scenarios { stored_rows }
import ./examples { day }
import ./scenes { Team, delivery_body, ok, submit_swap }
import ./twin_modules { plan_batch }

with scenarios

// T0 is planned for today, and delivery PO is 1,000 NEW. The scene gets an open changeover's id.
fn with_delivery(scene: fn(Team, Str)) {
  twin_modules.with_stock(100, 0, team => {
    plan_batch(team, "T0", 0)
    ok(team.purchasing.put("/deliveries/PO", delivery_body("NEW", "{day(0)}", 1_000)))
    scene(team, submit_swap(team))
  })
}

test "a quantity or a batch that would be ignored is refused, and nothing is saved" {
  with_delivery((team, id) => {
    (buyer, before) = (team.purchasing, stored_rows())
    expect buyer.post("/deliveries/PO/receive", `{"quantity":400}`).status() == 400
    expect buyer.post("/deliveries/PO/place", `{"quantity":400}`).status() == 400
    expect buyer.call("DELETE", "/deliveries/PO", `{"quantity":400}`).status() == 400
    expect buyer.post("/deliveries/PO/receive?quantity=400", "").status() == 400
    expect team.planner.post("/batches/T0/build", `{"quantity":40}`).status() == 400
    expect team.planner.post("/changeovers/{id}/proposal?batch=T0", "\{}").status() == 400
    expect stored_rows() == before

    expect buyer.post("/deliveries/PO/receive", "\{}").int_at("stock") == 1_000
    expect team.planner.post("/batches/T0/build", "").status() == 200
  })
}
