// Which modules a customer's answer covers, as their contract changes.
import json
import server/scenarios { Reply }
import ./examples { swap }
import ./scenes { Team, approve, batch_body, ok, with_family_swap }

with scenarios

fn agree(team: Team, id: Str) -> Reply { team.acme.put("/notices/{id}/answer", `{"agrees":true}`) }

fn add_pr(team: Team, requirement: Str = "signature") -> Reply {
  team.admin.put("/customers/ACME", `{"modules":{"TH":"signature","PR":"` + requirement + `"}}`)
}

fn plan_p1(team: Team) -> Reply {
  team.planner.put("/batches/P1", batch_body("2027-03-31", 100, "ACME", "PR"))
}

fn agree_and_approve(team: Team, id: Str) {
  ok(agree(team, id))
  expect approve(team, id, "T1") == "approved"
}

fn expect_no_consent_to_p1(reply: Reply, id: Str) {
  expect reply.status() == 409 and reply.text_at("error") == "breaks_changeover"
  expect reply.json_at("breach")
    == `{"kind":"no_consent","changeover":"` + id + `","customer":"ACME","batch":"P1"}`
}

test "consent doesn't cover a module that joins the contract later, and still covers the first" {
  with_family_swap((team, id) => {
    agree_and_approve(team, id)
    ok(add_pr(team))
    expect_no_consent_to_p1(plan_p1(team), id)
    ok(team.planner.put("/batches/T2", batch_body("2027-04-10", 100, "ACME")))
  })
}

test "an answer shows its modules, which only a new answer alters" {
  with_family_swap((team, id) => {
    agree_and_approve(team, id)
    ok(add_pr(team))
    notice = team.acme.get("/notices/{id}")
    expect notice.int_at("changes.size") == 2 and notice.json_at("answer.modules") == `["TH"]`

    expect agree(team, id).json_at("answer.modules") == `["PR","TH"]`
    expect team.acme.get("/notices").json_at("items.0.answer.modules") == `["PR","TH"]`
    expect team.planner.get("/changeovers/{id}").json_at("answers.ACME.modules") == `["PR","TH"]`
    ok(plan_p1(team))
  })
}

test "an answer lists a module once however many changes it has, and no unchanged one" {
  with_family_swap((team, _) => {
    ok(add_pr(team))
    changes = [swap("TH", "OLD", "NEW"), swap("TH", "NEW", "OLD")]
    body = json.object().put("title", "Twice").put("changes", changes).finish()
    id = team.engineer.post("/changeovers", body).text_at("id")
    expect agree(team, id).json_at("answer.modules") == `["TH"]`
  })
}
