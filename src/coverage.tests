// Which modules a customer's answer covers, as their contract changes.
import server/scenarios { Reply }
import ./scenes { Team, approve, batch_body, ok, with_family_swap }

with scenarios

fn agree(team: Team, id: Str) -> Reply { team.acme.put("/notices/{id}/answer", `{"agrees":true}`) }

fn add_pr(team: Team, requirement: Str = "signature") -> Reply {
  team.admin.put("/customers/ACME", `{"modules":{"TH":"signature","PR":"` + requirement + `"}}`)
}

fn plan_p1(team: Team) -> Reply {
  team.planner.put("/batches/P1", batch_body("2027-03-31", 100, "ACME", "PR"))
}

fn agree_and_approve(team: Team, id: Str) {
  ok(agree(team, id))
  expect approve(team, id, "T1") == "approved"
}

fn expect_no_consent_to_p1(reply: Reply, id: Str) {
  expect reply.status() == 409 and reply.text_at("error") == "breaks_changeover"
  expect reply.json_at("breach")
    == `{"kind":"no_consent","changeover":"` + id + `","customer":"ACME","batch":"P1"}`
}

test "consent doesn't cover a module that joins the contract later, and still covers the first" {
  with_family_swap((team, id) => {
    agree_and_approve(team, id)
    ok(add_pr(team))
    expect_no_consent_to_p1(plan_p1(team), id)
    ok(team.planner.put("/batches/T2", batch_body("2027-04-10", 100, "ACME")))
  })
}
