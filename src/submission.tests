import server/scenarios
import ./scenes { in_factory, ok, submit_swap, swap_body }

with scenarios

test "an engineer submits a change with the one that accompanies it" {
  in_factory(team => {
    swap = `{"module":"TH","remove":{"part":"OLD","quantity":1},"add":{"part":"NEW","quantity":1}}`
    extra = `{"module":"TH","add":{"part":"CHIP","quantity":2}}`
    body = `{"title":"New sensor","changes":[` + "{swap},{extra}]}"
    expect team.planner.post("/changeovers", body).status() == 403
    id = team.engineer.post("/changeovers", body).text_at("id")
    expect team.quality.get("/changeovers/{id}").json_at("changes") == "[{swap},{extra}]"
    expect team.quality.get("/changeovers").text_at("items.0.status") == "open"
    expect team.acme.get("/changeovers/{id}").status() == 403
  })
}

test "a change has to change something, in a known module, with known parts" {
  in_factory(team => {
    for body in [
      swap_body("XX", "OLD", "NEW"),
      swap_body("TH", "XX", "NEW"),
      swap_body("TH", "OLD", "XX"),
      swap_body("TH", "OLD", "NEW").replace("NEW", "OLD"),
      `{"title":"Nothing","changes":[{"module":"TH"}]}`,
      `{"title":"Nothing","changes":[]}`,
    ] {
      expect team.engineer.post("/changeovers", body).status() == 400
    }
  })
}

test "a changeover can depend only on an earlier one that hasn't been withdrawn" {
  in_factory(team => {
    first = submit_swap(team)
    ok(team.engineer.post("/changeovers", swap_body("TH", "NEW", "CHIP", [first])))
    expect team.engineer.post("/changeovers/{first}/withdraw", "").text_at("status") == "withdrawn"
    for earlier in [first, "unknown"] {
      refusal = team.engineer.post("/changeovers", swap_body("TH", "NEW", "CHIP", [earlier]))
      expect refusal.text_at("field") == "after[0]"
    }
  })
}
