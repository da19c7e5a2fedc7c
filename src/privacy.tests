// Each scene is played in two worlds, which differ only in something that BOLT mustn't learn. All
// that BOLT is sent has to be the same in both, byte for byte, on every route.
import json
import server/scenarios { Reply, TestClient }
import server/two_worlds
import ./notice_factory { entries }
import ./scenes {
  Team, approve, batch_body, build, delivery_body, ok, open_factory, put_batch, submit_swap,
  swap_body,
}

with scenarios

fn answer(customer: TestClient, id: Str, agrees: Bool, module: Str = "TH") -> Reply {
  customer.put("/notices/{id}/answer", scenes.answer_body(agrees, [module]))
}

fn set_old_part(team: Team, unit_cost: Int, stock: Int) -> Reply {
  terms = json.object().put("unit_cost", unit_cost).put("lead_days", 10).finish()
  ok(team.purchasing.put("/parts/OLD", terms))
  team.purchasing.put("/parts/OLD/stock", json.object().put("stock", stock).finish())
}

test "an answer that sets off an approval doesn't tell of the stock, or of a final purchase" {
  set_time_limit(5m)
  two_worlds.run(scenes.with_server, worlds => {
    team = open_factory()
    _ = worlds.secretly_either(
      owner: team.purchasing,
      outsiders: [team.bolt],
      () => set_old_part(team, unit_cost: 2, stock: 150),
      () => set_old_part(team, unit_cost: 7, stock: 900),
    )

    id = submit_swap(team)
    expect approve(team, id, "B3") == "proposed"
    expect answer(team.bolt, id, true).text_at("status") == "approved"
    expect answer(team.bolt, id, false).text_at("error") == "consent_relied_on"

    // The final purchase of one world took an id, which the next changeover's mustn't show.
    _ = submit_swap(team)
  })
}

test "an answer is taken even if the leftover stock has become too valuable to add up" {
  set_time_limit(5m)
  two_worlds.run(scenes.with_server, worlds => {
    team = open_factory()
    id = submit_swap(team)
    expect approve(team, id, "B3") == "proposed"
    _ = worlds.secretly_either(
      owner: team.purchasing,
      outsiders: [team.bolt],
      () => set_old_part(team, unit_cost: 1_000_000, stock: 1_000_000_000),
      () => set_old_part(team, unit_cost: 2, stock: 900),
    )

    for agrees in [false, true] {
      expect answer(team.bolt, id, agrees).text_at("status") == "proposed"
    }

    expect team.planner.get("/changeovers/{id}").json_at("waiting_for.is_stale") == "true"
  })
}

// ACME comes to buy PR too, has it changed and planned, and answers the notice that BOLT shares.
fn do_business_with_acme(team: Team, shared_id: Str) -> Reply {
  ok(team.admin.put("/customers/ACME", `{"modules":{"TH":"samples","PR":"signature"}}`))
  ok(team.planner.put("/batches/P1", batch_body("2027-04-01", 10, "ACME", "PR")))
  ok(team.purchasing.put("/deliveries/D1", delivery_body("NEW", "2027-03-09", 30)))
  ok(team.quality.put("/changeovers/{shared_id}/samples/ACME", `{"lot":"L1"}`))
  ok(answer(team.acme, shared_id, false))

  submitted = team.engineer.post("/changeovers", swap_body("PR", "CHIP", "NEW"))
  ok(answer(team.acme, submitted.text_at("id"), true, "PR"))
  expect approve(team, submitted.text_at("id"), "P1") == "approved"
  submitted
}

test "a customer can't tell that another has a contract, batches, samples, answers or a changeover" {
  set_time_limit(5m)
  two_worlds.run(scenes.with_server, worlds => {
    team = open_factory()
    id = submit_swap(team)
    expect approve(team, id, "B3") == "proposed"
    hidden = worlds.secretly(
      owner: team.acme,
      outsiders: [team.bolt],
      () => do_business_with_acme(team, id),
    )

    expect answer(team.bolt, hidden.text_at("id"), true, "PR").status() == 404
    expect answer(team.bolt, id, true).text_at("status") == "approved"

    // Their pages pass over the hidden changeover.
    _ = submit_swap(team)
    next = team.bolt.get("/notices?limit=1").text_at("next")
    expect team.bolt.get("/notices?limit=1&from={next}").text_at("items.0.id") == id
  })
}

test "a customer can't tell that another has an earlier batch with the change" {
  set_time_limit(5m)
  two_worlds.run(scenes.with_server, worlds => {
    (team, id) = notice_factory.open_approved()
    ok(put_batch(team, "P9", 90, customers: ["BOLT"]))
    _ = worlds.secretly(owner: team.acme, outsiders: [team.bolt], () => {
      ok(put_batch(team, "T2", -2))
      put_batch(team, "P0", -1)
    })

    expect entries(team.bolt, id) == "P9 on day 90"
  })
}

test "a customer can't tell that an earlier batch with the change was built for another" {
  set_time_limit(5m)
  two_worlds.run(scenes.with_server, worlds => {
    (team, id) = notice_factory.open_approved()
    build(team, ["T1", "P1", "T2"])
    _ = worlds.secretly(owner: team.acme, outsiders: [team.bolt], () => {
      team.planner.post("/batches/P2/build", "")
    })

    ok(put_batch(team, "P0", -10, customers: ["BOLT"]))
    build(team, ["P0"])
    expect entries(team.bolt, id) == "P0 on day -10 (built)"
  })
}
