// Which modules a customer's answer covers, as their contract changes.
import json
import server/scenarios { Reply, kill, start }
import ./examples { swap }
import ./scenes { Team, answer_body, approve, batch_body, ok, with_family_swap }

with scenarios

fn agree(team: Team, id: Str, modules: [Str] = ["TH"]) -> Reply {
  team.acme.put("/notices/{id}/answer", answer_body(true, modules))
}

fn add_pr(team: Team, requirement: Str = "signature") -> Reply {
  team.admin.put("/customers/ACME", `{"modules":{"TH":"signature","PR":"` + requirement + `"}}`)
}

fn plan_p1(team: Team) -> Reply {
  team.planner.put("/batches/P1", batch_body("2027-03-31", 100, "ACME", "PR"))
}

fn agree_and_approve(team: Team, id: Str) {
  ok(agree(team, id))
  expect approve(team, id, "T1") == "approved"
}

fn expect_no_consent_to_p1(reply: Reply, id: Str) {
  expect reply.status() == 409 and reply.text_at("error") == "breaks_changeover"
  expect reply.json_at("breach")
    == `{"kind":"no_consent","changeover":"` + id + `","customer":"ACME","batch":"P1"}`
}

test "consent doesn't cover a module that joins the contract later, and still covers the first" {
  with_family_swap((team, id) => {
    agree_and_approve(team, id)
    ok(add_pr(team))
    expect_no_consent_to_p1(plan_p1(team), id)
    ok(team.planner.put("/batches/T2", batch_body("2027-04-10", 100, "ACME")))
  })
}

test "an answer shows its modules, which only a new answer alters" {
  with_family_swap((team, id) => {
    agree_and_approve(team, id)
    ok(add_pr(team))
    notice = team.acme.get("/notices/{id}")
    expect notice.int_at("changes.size") == 2 and notice.json_at("answer.modules") == `["TH"]`

    expect agree(team, id, ["TH", "PR"]).json_at("answer.modules") == `["PR","TH"]`
    expect team.acme.get("/notices").json_at("items.0.answer.modules") == `["PR","TH"]`
    expect team.planner.get("/changeovers/{id}").json_at("answers.ACME.modules") == `["PR","TH"]`
    ok(plan_p1(team))
  })
}

test "an answer lists a module once however many changes it has, and no unchanged one" {
  with_family_swap((team, _) => {
    ok(add_pr(team))
    changes = [swap("TH", "OLD", "NEW"), swap("TH", "NEW", "OLD")]
    body = json.object().put("title", "Twice").put("changes", changes).finish()
    id = team.engineer.post("/changeovers", body).text_at("id")
    expect agree(team, id).json_at("answer.modules") == `["TH"]`
  })
}

test "consent doesn't cover a module that joins once the changeover has begun" {
  with_family_swap((team, id) => {
    agree_and_approve(team, id)
    ok(team.planner.post("/batches/T1/build", ""))
    ok(add_pr(team))
    kill()
    start([])
    expect_no_consent_to_p1(plan_p1(team), id)
  })
}

test "a customer is awaited for a module that joins before the approval" {
  with_family_swap((team, id) => {
    ok(agree(team, id))
    ok(add_pr(team))
    ok(plan_p1(team))
    compared = team.planner.get("/changeovers/{id}/starts")
    for at in 0..2 {
      expect compared.json_at("starts.{at}.is_possible") == "true"
      expect compared.json_at("starts.{at}.awaits") == `["ACME"]`
    }

    expect approve(team, id, "T1") == "proposed"
    expect team.planner.get("/changeovers/{id}").json_at("waiting_for.customers") == `["ACME"]`
    expect agree(team, id, ["TH", "PR"]).text_at("status") == "approved"
  })
}

test "a module that joined for notice alone can't then come to need a signature that it lacks" {
  with_family_swap((team, id) => {
    agree_and_approve(team, id)
    ok(add_pr(team, "notice"))
    ok(plan_p1(team))
    expect_no_consent_to_p1(add_pr(team, "signature"), id)

    // An answer covers a module whatever the contract then required for it.
    ok(agree(team, id, ["TH", "PR"]))
    ok(add_pr(team, "signature"))
  })
}

test "a no, or a not so soon, doesn't cover a module that joins later" {
  answer = each(
    `{"agrees":false,"modules":["TH"]}`,
    `{"agrees":true,"modules":["TH"],"from":"2028-01-01"}`,
  )
  with_family_swap((team, id) => {
    ok(team.acme.put("/notices/{id}/answer", answer))
    ok(add_pr(team))
    ok(plan_p1(team))
    compared = team.planner.get("/changeovers/{id}/starts")
    expect compared.text_at("starts.0.batch") == "P1"
    expect compared.json_at("starts.0.is_possible") == "true"
    expect compared.json_at("starts.0.refused_by") == "[]"
    expect compared.json_at("starts.0.awaits") == `["ACME"]`
    expect compared.json_at("starts.1.is_possible") == "false"
    expect compared.json_at("starts.1.refused_by") == `["ACME"]`
  })
}

test "consent outlasts a module's absence from the contract, unless a new answer replaces it" {
  answers_meanwhile = each(false, true)
  with_family_swap((team, id) => {
    agree_and_approve(team, id)
    ok(add_pr(team))
    ok(agree(team, id, ["TH", "PR"]))
    ok(team.admin.put("/customers/ACME", `{"modules":{"TH":"signature"}}`))
    if answers_meanwhile { ok(agree(team, id)) }
    ok(add_pr(team))
    if answers_meanwhile { expect_no_consent_to_p1(plan_p1(team), id) } else { ok(plan_p1(team)) }
  })
}

test "an answer has to name its modules" {
  with_family_swap((team, id) => {
    for body in [`{"agrees":true}`, `{"agrees":false}`, `{"agrees":true,"modules":null}`] {
      expect team.acme.put("/notices/{id}/answer", body).status() == 400
    }
  })
}

test "a yes to a notice that has since gained a module is refused" {
  with_family_swap((team, id) => {
    expect approve(team, id, "T1") == "proposed"
    expect team.acme.get("/notices/{id}").int_at("changes.size") == 1
    ok(add_pr(team))
    refusal = agree(team, id, ["TH"])
    expect refusal.status() == 409 and refusal.text_at("error") == "notice_changed"
    report = team.planner.get("/changeovers/{id}")
    expect report.text_at("status") == "proposed" and report.json_at("answers") == "\{}"

    notice = agree(team, id, ["TH", "PR"])
    expect notice.text_at("status") == "approved"
    expect notice.json_at("answer.modules") == `["PR","TH"]`
    ok(plan_p1(team))
  })
}

test "a yes or a no names just the notice's modules, and its refusal tells of no others" {
  agrees = each(true, false)
  with_family_swap((team, id) => {
    path = "/notices/{id}/answer"
    wrong: List<List<Str>> = [[], ["PR"], ["TH", "PR"], ["TH", "XX"]]
    refusals = wrong.map(modules => team.acme.put(path, answer_body(agrees, modules)))
    for refusal in refusals {
      expect refusal.status() == 409 and refusal.text_at("error") == "notice_changed"
      expect refusal.body == refusals[0].body
    }

    repeated = team.acme.put(path, answer_body(agrees, ["TH", "TH"]))
    expect repeated.json_at("answer.modules") == `["TH"]`
  })
}

test "a changed notice is reported after a withdrawal, and before any fault with samples" {
  body = each(`{"agrees":true,"modules":["TH"]}`, `{"agrees":true,"modules":["TH"],"samples":"L9"}`)
  with_family_swap((team, id) => {
    ok(add_pr(team, "samples"))
    expect team.acme.put("/notices/{id}/answer", body).text_at("error") == "notice_changed"
    ok(team.engineer.post("/changeovers/{id}/withdraw", ""))
    expect team.acme.put("/notices/{id}/answer", body).text_at("error") == "withdrawn"
  })
}
