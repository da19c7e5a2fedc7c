// What happens when the plan changes under an approved changeover.
import json
import tasks
import server/scenarios { Reply }
import ./ordering { place_all_orders }
import ./scenes { approve, batch_body, delivery_body, in_factory, ok, propose, sign, submit_swap }

with scenarios

fn breach_in(reply: Reply) -> Text {
  expect reply.status() == 409
  reply.text_at("breach.kind")
}

test "an edit that would break an approved changeover is refused, and says why" {
  in_factory(team => {
    id = submit_swap(team)
    expect approve(team, id, "B4") == "approved"
    (planner, buyer) = (team.planner, team.purchasing)
    final_purchase = "/deliveries/{buyer.get("/deliveries").text_at("items.0.code")}"

    expect buyer.put("/parts/NEW/stock", `{"stock":99}`).json_at("breach")
      == json.object()
        .put("kind", "shortage")
        .put("changeover", id)
        .put("part", "NEW")
        .put("batch", "B4")
        .put("units", 1)
        .finish()
    expect breach_in(buyer.delete(final_purchase)) == "shortage"
    expect breach_in(buyer.put(final_purchase, delivery_body("OLD", "2027-04-06", 80)))
      == "shortage"
    expect breach_in(planner.put("/batches/B0", batch_body("2027-03-02", 31, "CORE"))) == "shortage"
    expect breach_in(planner.put("/batches/B5", batch_body("2027-05-01", 1, "ACME")))
      == "no_consent"
    expect breach_in(planner.put("/batches/B4", batch_body("2027-04-01", 100, "CORE")))
      == "no_consent"
    expect breach_in(planner.delete("/batches/B4")) == "no_start"
    expect breach_in(team.admin.put("/customers/CORE", `{"modules":{"TH":"signature"}}`))
      == "no_consent"

    // Edits that keep the promises go through.
    ok(planner.put("/batches/B0", batch_body("2027-03-02", 30, "CORE")))
    ok(planner.put("/batches/B4", batch_body("2027-04-25", 100, "CORE")))
    expect planner.get("/instructions").text_at("items.0.date") == "2027-04-25"
  })
}

test "a customer can consent after the approval, but can't take back consent that's relied on" {
  in_factory(team => {
    id = submit_swap(team)
    expect approve(team, id, "B4") == "approved"
    ok(team.bolt.put("/notices/{id}/answer", `{"agrees":true,"modules":["TH"]}`))
    ok(team.planner.put("/batches/B5", batch_body("2027-05-01", 1, "BOLT")))

    refusal = team.bolt.put("/notices/{id}/answer", `{"agrees":false,"modules":["TH"]}`)
    expect refusal.text_at("error") == "consent_relied_on" and not refusal.contains("B5")
    ok(team.planner.delete("/batches/B5"))
    ok(team.bolt.put("/notices/{id}/answer", `{"agrees":false,"modules":["TH"]}`))
  })
}

test "reopening drops the signatures, and keeps the consent and what has been ordered" {
  in_factory(team => {
    id = submit_swap(team)
    ok(team.bolt.put("/notices/{id}/answer", `{"agrees":true,"modules":["TH"]}`))
    expect approve(team, id, "B4") == "approved"
    place_all_orders(team)
    expect team.bolt.post("/changeovers/{id}/reopen", "").status() == 403
    expect team.purchasing.post("/changeovers/{id}/reopen", "").text_at("status") == "open"
    expect team.purchasing.post("/changeovers/{id}/reopen", "").status() == 409
    expect team.planner.get("/instructions").int_at("items.size") == 0

    ok(team.planner.delete("/batches/B4"))
    expect approve(team, id, "B3") == "approved"
    instructions = team.planner.get("/instructions")
    expect instructions.int_at("items.0.final_purchases.size") == 0
    expect instructions.int_at("items.0.still_to_arrive.0.quantity") == 80
  })
}

test "reopening removes a purchase that hasn't been placed, even if it's late" {
  lead_days = each(10, 99)
  in_factory(team => {
    id = submit_swap(team)
    expect approve(team, id, "B4") == "approved"
    terms = json.object().put("unit_cost", 2).put("lead_days", lead_days).finish()
    ok(team.purchasing.put("/parts/OLD", terms))
    ok(team.planner.post("/changeovers/{id}/reopen", ""))
    expect team.planner.get("/deliveries").json_at("items") == "[]"
  })
}

test "an unplaced purchase that another changeover counts on holds up a reopening" {
  is_placed = each(true, false)
  in_factory(team => {
    first = submit_swap(team)
    expect approve(team, first, "B4") == "approved"
    ok(team.planner.put("/batches/P1", batch_body("2027-04-21", 10, "CORE", "PR")))
    second = submit_swap(team, "PR", "CHIP", "OLD")
    expect approve(team, second, "P1") == "approved"
    ok(team.planner.put("/batches/B4", batch_body("2027-04-20", 10, "CORE")))

    before = team.planner.get("/orders").body
    expect breach_in(team.planner.post("/changeovers/{first}/reopen", "")) == "shortage"
    expect team.planner.get("/orders").body == before
    if is_placed {
      place_all_orders(team)
      ok(team.planner.post("/changeovers/{first}/reopen", ""))
    } else {
      ok(team.planner.post("/changeovers/{second}/reopen?also={first}", ""))
    }

    expect team.planner.get("/deliveries").int_at("items.size") == Int(is_placed)
  })
}

test "a changeover that another relies on is reopened with it, or not at all" {
  in_factory(team => {
    first = submit_swap(team)
    expect approve(team, first, "B4") == "approved"
    second = submit_swap(team, "TH", "NEW", "CHIP", [first])
    expect approve(team, second, "B4") == "approved"

    expect breach_in(team.planner.post("/changeovers/{first}/reopen", "")) == "out_of_order"
    ok(team.planner.post("/changeovers/{first}/reopen?also={second}", ""))
    expect team.planner.get("/changeovers/{second}").text_at("status") == "open"
  })
}

test "of two changeovers that need the same stock and are signed at once, one is approved" {
  in_factory(team => {
    ok(team.planner.put("/batches/P1", batch_body("2027-04-21", 950, "CORE", "PR")))
    other = submit_swap(team, "PR", "CHIP", "NEW")
    rivals = [(submit_swap(team), "B4"), (other, "P1")].map(
      ((id, batch)) => (copy id, propose(team, id, batch))
    )
    for (id, proposal) in rivals { ok(sign(team.quality, id, proposal)) }
    statuses = simulate(only: [], () => {
      tasks.map_index(2, at => sign(team.purchasing, rivals[at].0, rivals[at].1).status())
    })

    expect statuses.sorted() == [200, 409]
    expect team.planner.get("/instructions").int_at("items.size") == 1
  })
}

test "a last signature races with a batch for a customer who hasn't consented, and one wins" {
  in_factory(team => {
    id = submit_swap(team)
    proposal = propose(team, id, "B4")
    ok(sign(team.quality, id, proposal))
    replies = simulate(only: [], () => tasks.map_index(2, at => {
      if at == 0 {
        sign(team.purchasing, id, proposal)
      } else {
        team.planner.put("/batches/B5", batch_body("2027-05-01", 1, "ACME"))
      }
    }))

    expect (replies[0].text_at("status"), replies[1].status()) is ("approved", 409)
      | ("proposed", 200)
  })
}
