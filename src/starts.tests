import server/scenarios { day, wait }
import ./examples { swap }
import ./scenes { in_factory, log_in, ok, submit, submit_swap }

with scenarios

test "starts are listed best first, with what each needs" {
  in_factory(team => {
    id = submit_swap(team)
    starts = team.engineer.get("/changeovers/{id}/starts")
    expect starts.text_at("starts.0.batch") == "B4"
    expect starts.json_at("starts.0.final_purchases.0")
      == `{"part":"OLD","quantity":80,"cost":160.0000,"order_by":"2027-03-26","needed_by":"2027-04-05"}`
    expect starts.json_at("starts.1.awaits") == `["BOLT"]`

    ok(team.bolt.put("/notices/{id}/answer", `{"agrees":false,"modules":["TH"]}`))
    second = team.engineer.get("/changeovers/{id}/starts?skip=1&limit=1")
    expect second.int_at("total") == 4 and second.int_at("starts.size") == 1
    expect second.json_at("starts.0.refused_by") == `["BOLT"]`
    expect team.engineer.get("/changeovers/{id}/starts?skip=9").int_at("starts.size") == 0
  })
}

test "the last day to order ends at midnight in Shenzhen" {
  in_factory(team => {
    path = "/changeovers/{submit_swap(team)}/starts"
    wait(day * 25 + 6h)  // to 23:00 on March 26
    expect log_in("planner").get(path).text_at("starts.0.batch") == "B4"
    wait(2h)
    expect log_in("planner").get(path).text_at("starts.0.batch") == "B3"
  })
}

test "a part that one module gains isn't bought as an old one, though another module loses it" {
  in_factory(team => {
    ok(team.purchasing.put("/parts/CHIP/stock", `{"stock":0}`))
    id = submit(team, [swap("TH", "OLD", "CHIP"), swap("PR", "CHIP", "NEW")])

    // No PR is planned, so each CHIP would go into the new TH.
    reply = team.planner.post("/changeovers/{id}/proposal", `{"batch":"B3"}`)
    expect reply.status() == 409
    expect reply.json_at("start.shortages") == `[{"part":"CHIP","batch":"B3","units":200}]`
    expect reply.json_at("start.final_purchases") == "[]"
  })
}
