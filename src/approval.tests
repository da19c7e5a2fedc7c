import server/scenarios
import ./buying_factory
import ./scenes {
  answer_body, approve, batch_body, in_factory, ok, propose, put_batch, submit_swap, swap_body,
}

with scenarios

test "the last signature approves it, and the planner gets the batch and the final purchase" {
  in_factory(team => {
    id = submit_swap(team)
    proposal = propose(team, id, "B4")
    expect scenes.sign(team.quality, id, proposal).text_at("status") == "proposed"
    expect team.planner.get("/instructions").int_at("items.size") == 0
    expect scenes.sign(team.purchasing, id, proposal).text_at("status") == "approved"

    instructions = team.planner.get("/instructions")
    expect instructions.text_at("items.0.batch") == "B4"
    expect instructions.int_at("items.0.final_purchases.0.quantity") == 80
    expect team.purchasing.get("/deliveries").text_at("items.0.final_purchase_for") == id
    expect team.planner.get("/parts/OLD/projection").int_at("after.3.stock") == 30
    expect team.planner.post("/changeovers/{id}/proposal", "\{}").text_at("error") == "decided"
    expect team.engineer.post("/changeovers/{id}/withdraw", "").text_at("error") == "decided"
  })
}

test "it waits for each customer who would get a changed batch" {
  in_factory(team => {
    id = submit_swap(team)
    expect approve(team, id, "B2") == "proposed"
    answer = "/notices/{id}/answer"
    expect team.bolt.put(answer, `{"agrees":true,"modules":["TH"]}`).text_at("status") == "proposed"
    ok(team.quality.put("/changeovers/{id}/samples/ACME", `{"lot":"L1"}`))
    too_late = `{"agrees":true,"modules":["TH"],"samples":"L1","from":"2027-03-21"}`
    expect team.acme.put(answer, too_late).text_at("status") == "proposed"
    expect team.acme.put(answer, `{"agrees":true,"modules":["TH"],"samples":"L1"}`)
        .text_at("status")
      == "approved"
  })
}

test "a customer's answer doesn't approve a proposal that has gone stale" {
  in_factory(team => {
    id = submit_swap(team)
    expect approve(team, id, "B3") == "proposed"
    ok(team.purchasing.put("/parts/OLD/stock", `{"stock":900}`))
    expect team.bolt.put("/notices/{id}/answer", `{"agrees":true,"modules":["TH"]}`)
        .text_at("status")
      == "proposed"
  })
}

test "a changeover waits for the one that it depends on, and can't start before it" {
  in_factory(team => {
    ok(team.planner.put("/batches/P1", batch_body("2027-04-19", 10, "CORE", "PR")))
    ok(team.planner.put("/batches/P2", batch_body("2027-04-21", 10, "CORE", "PR")))
    first = submit_swap(team)
    second = submit_swap(team, "PR", "CHIP", "NEW", [first])
    path = "/changeovers/{second}/proposal"
    expect team.planner.post(path, `{"batch":"P2"}`).text_at("start.must_follow.0") == first

    expect approve(team, first, "B4") == "approved"
    expect team.planner.post(path, `{"batch":"P1"}`).text_at("start.must_follow.0") == first
    expect approve(team, second, "P2") == "approved"
  })
}

test "changes that accompany one another each begin with their module's next batch" {
  in_factory(team => {
    ok(team.planner.put("/batches/P1", batch_body("2027-04-19", 10, "CORE", "PR")))
    ok(team.planner.put("/batches/P2", batch_body("2027-04-21", 10, "CORE", "PR")))
    both = swap_body("TH", "OLD", "NEW")
      .replace(`"changes":[`, `"changes":[{"module":"PR","add":{"part":"NEW","quantity":2}},`)
    expect approve(team, team.engineer.post("/changeovers", both).text_at("id"), "B4") == "approved"
    expect team.planner.get("/instructions").json_at("items.0.first_batches")
      == `{"TH":"B4","PR":"P2"}`
    expect team.planner.get("/parts/NEW/projection").int_at("after.5.stock") == 880
  })
}

test "a customer's no makes a proposal stale, and their yes then approves it as it was signed" {
  buying_factory.with_stock(0, 0, team => {
    ok(team.admin.put("/customers/ACME", `{"modules":{"TH":"signature","PR":"signature"}}`))
    ok(put_batch(team, "T1", 30, customers: ["ACME", "ACME"]))
    id = submit_swap(team)
    expect approve(team, id, "T1") == "proposed"
    (path, answer) = ("/changeovers/{id}", "/notices/{id}/answer")
    expect team.planner.get(path).json_at("waiting_for.customers") == `["ACME"]`

    ok(team.acme.put(answer, answer_body(false, ["TH"])))
    stale = team.planner.get(path)
    expect stale.json_at("waiting_for") == `{"departments":[],"customers":[],"is_stale":true}`
    refusal = scenes.sign(team.quality, id, stale.text_at("proposal.id"))
    expect refusal.status() == 409 and refusal.text_at("error") == "stale_proposal"
    expect team.acme.put(answer, answer_body(true, ["TH"])).text_at("status") == "approved"
  })
}
