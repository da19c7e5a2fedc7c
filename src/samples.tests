// Which lot of samples a customer's yes has to name, as quality sends others.
import json
import tasks
import server/scenarios { Reply, kill, start }
import ./scenes { Team, approve, batch_body, ok, propose, sign, with_family_swap }

with scenarios

fn send(team: Team, id: Str, lot: Str) -> Reply {
  team.quality.put("/changeovers/{id}/samples/ACME", json.object().put("lot", lot).finish())
}

fn approve_lot(team: Team, id: Str, lot: Str) -> Reply {
  body = json.object().put("agrees", true).put("modules", ["TH"]).put("samples", lot)
  team.acme.put("/notices/{id}/answer", body.finish())
}

// ACME's contract asks for samples of TH, and they've approved L1.
fn with_l1_approved(scene: fn(Team, Str)) {
  with_family_swap((team, id) => {
    ok(team.admin.put("/customers/ACME", `{"modules":{"TH":"samples"}}`))
    ok(send(team, id, "L1"))
    ok(approve_lot(team, id, "L1"))
    scene(team, id)
  })
}

fn first_start(team: Team, id: Str, field: Str) -> Text {
  team.planner.get("/changeovers/{id}/starts").json_at("starts.0.{field}")
}

fn expect_no_consent(reply: Reply, id: Str, batch: Str) {
  expect reply.status() == 409 and reply.text_at("error") == "breaks_changeover"
  expect reply.json_at("breach")
    == json.object()
      .put("kind", "no_consent")
      .put("changeover", id)
      .put("customer", "ACME")
      .put("batch", batch)
      .finish()
}

test "a customer who is sent another lot is awaited until they approve it" {
  with_l1_approved((team, id) => {
    ok(send(team, id, "L2"))
    expect first_start(team, id, "is_possible") == "true"
    expect first_start(team, id, "awaits") == `["ACME"]`
    expect approve(team, id, "T1") == "proposed"
    expect team.planner.get("/changeovers/{id}").text_at("answers.ACME.samples") == "L1"
    expect approve_lot(team, id, "L2").text_at("status") == "approved"
  })
}

test "another lot is refused while a planned batch relies on the yes to the last" {
  with_l1_approved((team, id) => {
    expect approve(team, id, "T1") == "approved"
    expect send(team, id, "L1").status() == 200
    expect_no_consent(send(team, id, "L2"), id, "T1")
    expect team.acme.get("/notices/{id}").text_at("samples_sent") == "L1"

    ok(team.quality.post("/changeovers/{id}/reopen", ""))
    ok(send(team, id, "L2"))
    expect first_start(team, id, "awaits") == `["ACME"]`
  })
}

test "a lot that's sent once the changeover has begun has to be approved too" {
  with_l1_approved((team, id) => {
    expect approve(team, id, "T1") == "approved"
    ok(team.planner.post("/batches/T1/build", ""))
    expect send(team, id, "L2").status() == 200
    kill()
    start([])

    later = batch_body("2027-03-31", 100, "ACME")
    expect_no_consent(team.planner.put("/batches/T2", later), id, "T2")
    ok(approve_lot(team, id, "L2"))
    ok(team.planner.put("/batches/T2", later))
    expect_no_consent(send(team, id, "L3"), id, "T2")
  })
}

test "a yes counts again if its lot is recorded again" {
  with_l1_approved((team, id) => {
    for lot in ["L2", "L1"] { ok(send(team, id, lot)) }
    expect approve(team, id, "T1") == "approved"
  })
}

test "a no, or a not so soon, outlasts its lot" {
  answer = each(
    `{"agrees":false,"modules":["TH"],"samples":"L1"}`,
    `{"agrees":true,"modules":["TH"],"samples":"L1","from":"2028-01-01"}`,
  )
  with_l1_approved((team, id) => {
    ok(team.acme.put("/notices/{id}/answer", answer))
    ok(send(team, id, "L2"))
    expect first_start(team, id, "refused_by") == `["ACME"]`
  })
}

test "a yes to an earlier lot is still a signature" {
  with_l1_approved((team, id) => {
    ok(team.admin.put("/customers/ACME", `{"modules":{"TH":"signature"}}`))
    expect approve(team, id, "T1") == "approved"
    ok(send(team, id, "L2"))
    expect_no_consent(team.admin.put("/customers/ACME", `{"modules":{"TH":"samples"}}`), id, "T1")
  })
}

test "a last signature races with another lot, and one wins" {
  with_l1_approved((team, id) => {
    proposal = propose(team, id, "T1")
    ok(sign(team.quality, id, proposal))
    replies = simulate(only: [], () => tasks.map_index(2, at => {
      if at == 0 { sign(team.purchasing, id, proposal) } else { send(team, id, "L2") }
    }))

    expect (replies[0].text_at("status"), replies[1].status()) is ("approved", 409)
      | ("proposed", 200)
  })
}
