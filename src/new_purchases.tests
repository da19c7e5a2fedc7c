// The new parts that a start buys, and the orders that its approval leaves to place.
import server/scenarios { kill, start }
import ./changeover { Change }
import ./examples { day, days_from_today, swap }
import ./factory { Terms }
import ./ordering { orders, orders_of_new, place, set_terms }
import ./scenes { Team, delivery_body, ok, propose, sign, start_at, starts_of, submit }
import ./supply { Purchase, Shortfall }
import ./year_plan { new_terms, with_approved_year, with_year_plan }

with scenarios

fn days_and_quantities(purchases: [Purchase]) -> List<(Int, Int)> {
  purchases.map(purchase => (days_from_today(purchase.needed_by), Int(purchase.quantity)))
}

fn best_new_purchases(team: Team, id: Str) -> List<(Int, Int)> {
  days_and_quantities(starts_of(team, id)[0].choice.value.new_purchases)
}

test "the best start buys its new parts a quarter at a time, and their cost isn't counted" {
  with_year_plan((team, id) => {
    best = starts_of(team, id)[0].choice.value
    expect best.batch == "B04" and best.purchase_cost == 3_250
    expect days_and_quantities(best.final_purchases) == [(90, 500)]
    expect best.new_purchases.value == [(106, 120), (196, 210), (286, 300)].map(((order, due)) => {
      Purchase {
        part: "NEW",
        quantity: 3_000,
        cost: 15_000,
        order_by: day(order),
        needed_by: day(due),
      }
    })
  })
}

test "new purchases follow the days of cover, the packs and what's already on order" {
  with_year_plan((team, id) => {
    set_terms(team, "NEW", Terms { ..new_terms, cover_days: 91 })
    expect best_new_purchases(team, id) == [(120, 4_000), (240, 4_000), (360, 1_000)]
    set_terms(team, "NEW", Terms { ..new_terms, pack_size: 2_000 })
    ok(team.purchasing.put("/deliveries/D1", delivery_body("NEW", "{day(150)}", 1_000)))
    expect best_new_purchases(team, id) == [(120, 2_000), (210, 4_000), (330, 2_000)]
  })
}

test "a part without days of cover is never bought as new" {
  with_year_plan((team, id) => {
    ok(team.purchasing.put("/parts/NEW", `{"unit_cost":5,"lead_days":14,"pack_size":500}`))
    expect starts_of(team, id).count(found => not found.is_possible) == 12
    expect best_new_purchases(team, id) == []
  })
}

test "if the first purchase is too late to order, the whole shortage is reported" {
  with_year_plan((team, id) => {
    set_terms(team, "NEW", Terms { ..new_terms, lead_days: 120 })
    just_in_time = starts_of(team, id)[0].choice.value
    expect just_in_time.batch == "B04" and just_in_time.new_purchases[0].order_by == day(0)

    set_terms(team, "NEW", Terms { ..new_terms, lead_days: 121 })
    too_late = start_at(team, id, "B04")
    expect too_late.choice.value.new_purchases.is_empty()
    expect too_late.obstacles.value.shortages
      == [Shortfall { part: "NEW", batch: "B04", units: 9_000 }]
    best = starts_of(team, id)[0].choice.value
    expect best.batch == "B05" and days_and_quantities(best.final_purchases) == [(90, 1_500)]
    expect best_new_purchases(team, id) == [(150, 3_000), (240, 3_000), (330, 2_000)]
  })
}

test "the purchases of several parts come by date and then by part" {
  with_year_plan((team, _) => {
    ok(team.purchasing.put("/parts/CAP", `{"unit_cost":1,"lead_days":0,"cover_days":180}`))
    changes = [swap("TH", "OLD", "NEW"), Change { ..swap("TH", "OLD", "CAP"), remove: none }]
    best = starts_of(team, submit(team, changes))[0].choice.value
    expect best.new_purchases.map(found => "{found.part} {days_from_today(found.needed_by)}")
      == ["CAP 120", "NEW 120", "NEW 210", "CAP 300", "NEW 300"]
  })
}

test "a proposal goes stale if its new purchases change" {
  with_year_plan((team, id) => {
    proposal = propose(team, id, "B04")
    set_terms(team, "NEW", Terms { ..new_terms, cover_days: 91 })
    refusal = sign(team.quality, id, proposal)
    expect refusal.status() == 409 and refusal.text_at("error") == "stale_proposal"
  })
}

test "approval leaves orders to place, and placing one outlasts a restart" {
  with_approved_year((team, id) => {
    listed = orders(team)
    expect listed.map(order => "{order.quantity} {order.part} by {days_from_today(order.order_by)}")
      == ["500 OLD by 69", "3000 NEW by 106", "3000 NEW by 196", "3000 NEW by 286"]
    expect listed.all(order => not order.is_late)
    expect listed.map(order => order.new_purchase_for == id) == [false, true, true, true]
    expect team.planner.post("/deliveries/{listed[0].code}/place", "").status() == 403
    expect team.acme.get("/orders").status() == 403
    for _ in 0..2 { expect place(team, listed[0]).status() == 200 }

    kill()
    start([])
    expect orders(team) == listed[1..]
    instructions = team.planner.get("/instructions")
    expect instructions.int_at("items.0.still_to_arrive.size") == 1
    expect instructions.text_at("items.0.still_to_arrive.0.code") == listed[0].code
  })
}

test "reopening leaves just the placed order, which the next comparison counts on" {
  with_approved_year((team, id) => {
    expect orders_of_new(team)[0] == (120, 3_000)
    placed = place(team, orders(team)[1])
    ok(team.planner.post("/changeovers/{id}/reopen", ""))
    expect team.planner.get("/deliveries").json_at("items") == "[{placed.body}]"
    expect orders(team) == []
    again = start_at(team, id, "B04").choice.value
    expect days_and_quantities(again.final_purchases) == [(90, 500)]
    expect days_and_quantities(again.new_purchases) == [(210, 3_000), (300, 3_000)]
  })
}
