import server/scenarios { anonymous, day, wait }
import ./buying_factory
import ./comparison { Place }
import ./scenes { in_factory, log_in, ok, propose, put_batch, sign, starts_of, submit_swap }

with scenarios

test "a proposal takes the best start unless it names one, and says who has yet to sign" {
  in_factory(team => {
    id = submit_swap(team)
    best = team.planner.post("/changeovers/{id}/proposal", "\{}")
    expect best.text_at("proposal.choice.batch") == "B4"

    proposal = propose(team, id, "B2")
    expect sign(team.quality, id, proposal).json_at("waiting_for")
      == `{"departments":["purchasing"],"customers":["ACME","BOLT"],"is_stale":false}`
    for other in [team.admin, team.engineer, team.planner, team.acme] {
      expect sign(other, id, proposal).status() == 403
    }
  })
}

test "an impossible start can't be proposed" {
  in_factory(team => {
    id = submit_swap(team)
    path = "/changeovers/{id}/proposal"
    expect team.planner.post(path, `{"batch":"XX"}`).status() == 400
    ok(team.purchasing.put("/parts/NEW/stock", `{"stock":99}`))
    expect team.planner.post(path, `{"batch":"B4"}`).int_at("start.shortages.0.units") == 1
    expect team.planner.post(path, "\{}").text_at("error") == "no_start"

    unplanned = submit_swap(team, "PR", "CHIP", "NEW")
    expect team.planner.post("/changeovers/{unplanned}/proposal", `{"batch":"B4"}`).status() == 400
  })
}

test "a new proposal has to be signed afresh" {
  in_factory(team => {
    id = submit_swap(team)
    first = propose(team, id, "B4")
    ok(sign(team.quality, id, first))
    second = propose(team, id, "B3")
    expect sign(team.purchasing, id, first).text_at("error") == "wrong_proposal"
    expect sign(team.purchasing, id, second).json_at("waiting_for.departments") == `["quality"]`
  })
}

test "a proposal can't be signed once its figures change, or it's too late to order" {
  in_factory(team => {
    id = submit_swap(team)
    proposal = propose(team, id, "B4")
    ok(team.purchasing.put("/parts/OLD/stock", `{"stock":210}`))
    expect sign(team.purchasing, id, proposal).text_at("error") == "stale_proposal"
    expect team.planner.get("/changeovers/{id}").json_at("waiting_for.is_stale") == "true"

    ok(team.purchasing.put("/parts/OLD/stock", `{"stock":250}`))
    ok(sign(team.purchasing, id, proposal))
    wait(day * 26)
    expect sign(log_in("quality"), id, proposal).text_at("error") == "stale_proposal"
  })
}

test "one person can't sign for both departments by changing roles" {
  in_factory(team => {
    id = submit_swap(team)
    proposal = propose(team, id, "B4")
    signer = sign(team.quality, id, proposal).text_at("proposal.quality.by")
    ok(team.admin.put("/people/{signer}/role", `{"role":"purchasing"}`))
    expect sign(team.quality, id, proposal).text_at("error") == "same_signer"
  })
}

test "a changeover has no start once the one that it follows is withdrawn" {
  buying_factory.with_stock(0, 0, team => {
    ok(put_batch(team, "T1", 30))
    first = submit_swap(team)
    id = submit_swap(team, "TH", "NEW", "NEWER", [first])
    ok(team.engineer.post("/changeovers/{first}/withdraw", ""))
    [start] = starts_of(team, id) else panic("there's one batch")
    expect not start.is_possible and start.obstacles.value.must_follow == [first]
    expect start.obstacles.value.misfits == [Place { module: "TH", part: "NEW" }]
    for (body, code) in [("\{}", "no_start"), (`{"batch":"T1"}`, "impossible_start")] {
      refusal = team.planner.post("/changeovers/{id}/proposal", body)
      expect refusal.status() == 409 and refusal.text_at("error") == code
    }
  })
}
