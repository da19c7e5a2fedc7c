// A start can't count on an order that it's too late to place.
import json
import server/scenarios
import ./buying_factory { daily_terms, with_stock }
import ./examples { day }
import ./factory { Terms }
import ./ordering { orders, orders_of_new, place, set_terms }
import ./scenes {
  Team, approve, delivery_body, ok, propose, put_batch, sign, start_at, submit_swap,
}

with scenarios

fn set_last_order_date(team: Team, on: Int?) {
  last_order_date = on.map(number => day(number))
  set_terms(team, "NEW", Terms { ..daily_terms, pack_size: 1_000, last_order_date })
}

// The swap in TH is approved, with one order of 1,000 NEW. The scene gets the ids of the swap in
// PR, which counts on that order, and of its proposal, which quality has signed.
fn with_shared_order(scene: fn(Team, Str, Str)) {
  with_stock(10_000, 0, team => {
    set_last_order_date(team, none)
    ok(put_batch(team, "T1", 30))
    ok(put_batch(team, "P1", 60))
    expect approve(team, submit_swap(team), "T1") == "approved"
    expect orders(team).map(order => order.quantity) == [1_000]
    id = submit_swap(team, "PR")
    proposal = propose(team, id, "P1")
    ok(sign(team.quality, id, proposal))
    scene(team, id, proposal)
  })
}

test "a start that needs a late order is impossible until purchasing places it" {
  with_shared_order((team, id, proposal) => {
    set_last_order_date(team, -1)
    expect sign(team.purchasing, id, proposal).status() == 409
    expect sign(team.purchasing, id, proposal).text_at("error") == "stale_proposal"
    (late, path) = (copy orders(team)[0], "/changeovers/{id}")
    starts = team.planner.get("{path}/starts")
    expect starts.json_at("starts.0.is_possible") == "false"
    expect starts.json_at("starts.0.late_orders") == json.encode([late.code])
    expect starts.json_at("starts.0.shortages") == "[]"
    expect team.planner.post("{path}/proposal", "\{}").text_at("error") == "no_start"
    expect team.planner.post("{path}/proposal", `{"batch":"P1"}`).text_at("start.late_orders.0")
      == late.code

    ok(put_batch(team, "T1", 30))
    ok(place(team, late))
    expect team.planner.get("{path}/starts").json_at("starts.0.late_orders") == "[]"
    expect sign(team.purchasing, id, proposal).text_at("status") == "approved"
  })
}

test "a customer's answer doesn't complete an approval that has come to need a late order" {
  with_shared_order((team, id, proposal) => {
    ok(team.admin.put("/customers/ACME", `{"modules":{"TH":"notice","PR":"signature"}}`))
    expect sign(team.purchasing, id, proposal).text_at("status") == "proposed"
    set_last_order_date(team, -1)
    yes = scenes.answer_body(true, ["PR"])
    expect team.acme.put("/notices/{id}/answer", yes).text_at("status") == "proposed"
    set_last_order_date(team, 0)
    expect team.acme.put("/notices/{id}/answer", yes).text_at("status") == "approved"
  })
}

test "a late final purchase rules out just the starts that need it, and is scrap for the others" {
  with_stock(0, 1_000, team => {
    for (code, on) in [("T1", 30), ("P1", 60), ("P2", 90)] { ok(put_batch(team, code, on)) }
    expect approve(team, submit_swap(team), "T1") == "approved"
    [late] = orders(team) else panic("there's one final purchase")
    expect late.quantity == 200 and late.date == day(60)
    ok(team.purchasing.put("/parts/OLD", `{"unit_cost":10,"lead_days":61}`))

    id = submit_swap(team, "PR")
    expect start_at(team, id, "P1").is_possible and not start_at(team, id, "P2").is_possible
    expect start_at(team, id, "P1").choice.value.scrap.map(scrap => scrap.quantity) == [200]
    starts = team.planner.get("/changeovers/{id}/starts")
    expect starts.json_at("starts.0.late_orders") == "[]"
    expect starts.json_at("starts.1.late_orders") == json.encode([late.code])
  })
}

test "a late order that another delivery covers can't be cancelled, but can be moved" {
  with_stock(0, 0, team => {
    for (code, on) in [("T1", 30), ("T2", 60), ("T3", 90)] { ok(put_batch(team, code, on)) }
    expect approve(team, submit_swap(team), "T1") == "approved"
    set_terms(team, "NEW", Terms { ..daily_terms, lead_days: 31 })
    ok(team.purchasing.put("/deliveries/PO", delivery_body("NEW", "{day(30)}", 100)))
    ok(put_batch(team, "T1", 30))
    expect orders_of_new(team) == [(30, 100), (90, 100)]
    expect orders(team).map(order => order.is_late) == [true, false]

    late = "/deliveries/{orders(team)[0].code}"
    refusal = team.purchasing.delete(late)
    expect refusal.status() == 409 and refusal.text_at("error") == "breaks_changeover"
    ok(team.purchasing.put(late, delivery_body("NEW", "{day(60)}", 100)))
    expect orders(team).map(order => order.is_late) == [false, false]
  })
}
