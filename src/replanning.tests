import tasks
import server/scenarios
import ./examples { day }
import ./factory { Terms }
import ./ordering { buyers, orders, orders_of_new, place, set_terms }
import ./scenes { Team, approve, delivery_body, ok, put_batch, submit_swap }
import ./year_plan { new_terms, with_approved_year }

with scenarios

test "a batch that's added or cancelled alters just the orders that it has to" {
  with_approved_year((team, _) => {
    before = orders(team)
    ok(put_batch(team, "B13", 390, 1_000))
    expect orders(team)[..4] == before and orders_of_new(team)[3..] == [(390, 1_000)]

    for code in ["B13", "B12"] { ok(team.planner.delete("/batches/{code}")) }
    expect orders_of_new(team) == [(120, 3_000), (210, 3_000), (300, 2_000)]
    expect orders(team)[..3] == before[..3] and place(team, before[3]).status() == 404
  })
}

test "an order follows a batch that's moved, unless it has been placed" {
  is_placed = each(false, true)
  with_approved_year((team, _) => {
    first = copy orders(team)[1]
    if is_placed { ok(place(team, first)) }
    ok(put_batch(team, "B04", 110, 1_000))
    expect team.planner.get("/deliveries").contains(first.code) == is_placed
    expect orders_of_new(team)
      == if is_placed {
        [(110, 1_000), (240, 3_000), (330, 2_000)]
      } else {
        [(110, 3_000), (210, 3_000), (300, 3_000)]
      }
  })
}

test "if the fresh purchases can't be made, the old ones stay and the edit is checked against them" {
  with_approved_year((team, _) => {
    set_terms(team, "NEW", Terms { ..new_terms, lead_days: 115 })
    before = team.planner.get("/deliveries").body
    refusal = put_batch(team, "B04", 110, 1_000)
    expect refusal.status() == 409 and refusal.text_at("error") == "breaks_changeover"
    expect refusal.text_at("breach.kind") == "shortage"
    expect team.planner.get("/deliveries").body == before
  })
}

test "an edit that's refused for another reason alters no order" {
  with_approved_year((team, _) => {
    before = orders(team)
    ok(team.admin.put("/customers/BOLT", `{"modules":{"TH":"signature"}}`))
    refusal = put_batch(team, "B13", 390, 1_000, ["BOLT"])
    expect refusal.text_at("breach.kind") == "no_consent" and orders(team) == before
  })
}

test "a late order stays as it was, and the rest are worked out around it" {
  with_approved_year((team, _) => {
    set_terms(team, "NEW", Terms { ..new_terms, lead_days: 130 })
    late = copy orders(team)[0]
    expect late.date == day(120) and late.is_late and late.order_by == day(-10)
    ok(team.planner.delete("/batches/B05"))
    expect orders(team)[0] == late
    expect orders_of_new(team) == [(120, 3_000), (240, 3_000), (330, 2_000)]
  })
}

// Has a swap of X for NEW in PR approved at P1, which is 500 of them, and returns its id.
fn approve_second(team: Team, on: Int = 200) -> Text {
  ok(team.purchasing.put("/parts/X", `{"unit_cost":1,"lead_days":0}`))
  ok(team.engineer.put("/modules/PR", `{"parts":{"X":1}}`))
  ok(team.admin.put("/customers/ACME", `{"modules":{"TH":"notice","PR":"notice"}}`))
  ok(put_batch(team, "P1", on, 500))
  id = submit_swap(team, "PR", "X", "NEW")
  expect approve(team, id, "P1") == "approved"
  id
}

test "two changeovers' purchases of a part are pooled, and pass on when the first is reopened" {
  with_approved_year((team, first) => {
    second = approve_second(team)
    expect orders_of_new(team)[1] == (200, 500) and buyers(team)[1] == second
    signed = team.planner.get("/changeovers/{second}").body
    ok(put_batch(team, "B13", 390, 1_000))
    expect orders_of_new(team) == [(120, 3_500), (210, 3_000), (300, 3_000), (390, 1_000)]
    expect buyers(team).count(buyer => buyer == first) == 4
    expect team.planner.get("/changeovers/{second}").body == signed

    ok(team.planner.post("/changeovers/{first}/reopen", ""))
    expect orders(team).size == 1 and orders_of_new(team) == [(200, 500)]
    expect buyers(team) == [second]
  })
}

test "fresh purchases are for the changeover that starts first, and then for the lowest id" {
  with_approved_year((team, first) => {
    second = approve_second(team, on: 15)
    ok(team.planner.delete("/batches/B12"))
    expect orders_of_new(team) == [(15, 500), (120, 3_000), (210, 3_000), (300, 2_000)]
    expect buyers(team) == [second, first, first, second]

    ok(team.purchasing.put("/parts/CAP", `{"unit_cost":1,"lead_days":0,"cover_days":999}`))
    ids = List
      .filled_by(2, _ => {
        addition = `{"title":"Cap","changes":[{"module":"TH","add":{"part":"CAP","quantity":1}}]}`
        team.engineer.post("/changeovers", addition).text_at("id")
      })
      .sorted()
    for id in ids.reversed() { expect approve(team, id, "B11") == "approved" }
    ok(put_batch(team, "B12", 360, 1_000))
    expect orders(team).filter(order => order.part == "CAP").map(order => order.new_purchase_for)
      == [ids[0]]
  })
}

test "a begun changeover's order is pooled with another's, even if purchasing has edited it" {
  with_approved_year((team, first) => {
    second = approve_second(team, on: 15)
    ok(team.purchasing.put("/parts/NEW/stock", `{"stock":500}`))
    path = "/deliveries/{orders(team)[0].code}"
    ok(team.purchasing.put(path, delivery_body("NEW", "{day(100)}", 1_000)))
    scenarios.wait(24h * 15)
    ok(team.planner.post("/batches/P1/build", ""))
    ok(team.planner.delete("/batches/B12"))
    expect orders_of_new(team) == [(120, 3_000), (210, 3_000), (300, 2_000)]
    expect buyers(team) == [first, first, second]
  })
}

test "of two orders that match one fresh purchase, just one is kept" {
  with_approved_year((team, _) => {
    before = orders(team)
    ok(
      team.purchasing.put("/deliveries/{before[3].code}", delivery_body("NEW", "{day(210)}", 3_000))
    )
    ok(put_batch(team, "B12", 360, 1_000))
    expect orders_of_new(team) == [(120, 3_000), (210, 3_000), (300, 3_000)]
    expect orders(team)[..3] == before[..3]
  })
}

test "an order that's placed as its batch is moved is either kept or refused" {
  with_approved_year((team, _) => {
    first = copy orders(team)[1]
    statuses = simulate(only: [], () => tasks.map_index(2, at => {
      if at == 0 {
        place(team, first).status()
      } else {
        put_batch(team, "B04", 110, 1_000).status()
      }
    }))

    expect (statuses[0], statuses[1], orders_of_new(team)[0]) is (200, 200, (110, 1_000))
      | (404, 200, (110, 3_000))
    expect team.planner.get("/deliveries").contains(first.code) == (statuses[0] == 200)
  })
}

test "whatever fails as a batch is added, it's saved with its order or not at all" {
  with_approved_year((team, _) => {
    reply = simulate(() => put_batch(team, "B13", 390, 1_000))
    is_planned = team.planner.get("/batches").int_at("items.size") == 13
    expect is_planned or reply.end is not :status(200)
    expect orders_of_new(team).size == 3 + Int(is_planned)
  })
}
