// old_data/ was saved by the release whose answers had no modules. It has one approved changeover,
// which swaps OLD for NEW in TH and PR. Three customers agreed to it while they bought only TH.
// - ACME has batch T1. PR then joined their contract, and batch P1 of it was planned.
// - BOLT has batch T2. They approved the samples L1, and were then sent L2.
// - CORE's contract was then emptied.
// Its people can't log in here, since tests hash passwords in another way.
import json
import time { Date }
import server/saved_state
import server/scenarios { TestClient, anonymous, kill, start, wait_for }
import ./buying_factory
import ./main
import ./notice_factory { entries }
import ./ordering
import ./scenes { Team, batch_body, build, hire, hire_team, log_in, ok, submit_swap }

with scenarios

const old_data: [(Str, [u8])] = embed "old_data/"

fn expect_upgraded() {
  admin = log_in("admin")
  report = admin.get("/changeovers/{admin.get("/changeovers").text_at("items.0.id")}")
  expect report.json_at("answers.ACME.modules") == `["PR","TH"]`
  expect report.json_at("answers.BOLT.modules") == `["TH"]`
  expect report.text_at("answers.BOLT.samples") == "L1"
  expect report.json_at("answers.CORE.modules") == "[]"
  ok(hire("purchasing").put("/parts/OLD/stock", `{"stock":900}`))
}

test "an old answer covers the changed modules in the contract at the upgrade, and no later ones" {
  scenarios.run(main.main, settings: scenes.settings, files: old_data, () => {
    both = `{"modules":{"TH":"signature","PR":"signature"}}`
    for customer in ["BOLT", "CORE"] { ok(log_in("admin").put("/customers/{customer}", both)) }
    kill()
    start([])

    expect_upgraded()
    planner = hire("planner")
    for customer in ["BOLT", "CORE"] {
      reply = planner.put("/batches/P2", batch_body("2027-04-10", 100, customer, "PR"))
      expect reply.text_at("breach.kind") == "no_consent"
    }
  })
}

fn fill_in_one_by_one() {
  with saved_state.Store = database.open() {
    fill_in_answers(per_change: 1)
    database.close()
  }
}

fn main_in_small_steps() -> u8 {
  fill_in_one_by_one() catch e {
    Log.line("the upgrade failed: {e}")
    return 1
  }

  main.main()
}

test "an upgrade that's cut short is finished by the next start" {
  scenarios.run(
    main_in_small_steps,
    autostart: false,
    settings: scenes.settings,
    files: old_data,
    () => {
      simulate(() => start([]))

      // A simulation resumes tasks late, so the server may still be opening its data.
      wait_for(1m, () => anonymous().get("/healthz").end is :status(200))

      // If the disk was full as this scene's administrator was added, it serves without them.
      login = anonymous().post("/login", "name=admin&password=admin+password", :form)
      if login.status() == 401 { start([]) }
      expect_upgraded()
    },
  )
}

// This was saved by the release in which a yes outlasted its lot. ACME, whose contract asks for
// samples, approved L1. They were sent L2, and the changeover was then approved at their batch T1.
const old_samples: [(Str, [u8])] = embed "old_samples/"

// The scene gets the changeover's path, and someone in quality.
fn with_old_samples(scene: fn(Str, TestClient)) {
  scenarios.run(main.main, settings: scenes.settings, files: old_samples, () => {
    quality = hire("quality")
    scene("/changeovers/{quality.get("/changeovers").text_at("items.0.id")}", quality)
  })
}

test "an old yes to an earlier lot keeps a saved plan valid, and holds back any other lot" {
  with_old_samples((path, quality) => {
    ok(hire("purchasing").put("/parts/OLD/stock", `{"stock":900}`))
    ok(quality.put("{path}/samples/ACME", `{"lot":"L2"}`))
    refusal = quality.put("{path}/samples/ACME", `{"lot":"L3"}`)
    expect refusal.status() == 409 and refusal.text_at("error") == "breaks_changeover"
    expect quality.get(path).json_at("samples_sent") == `{"ACME":"L2"}`
  })
}

test "an old yes to an earlier lot stands until another is recorded, and no restart revives it" {
  with_old_samples((path, quality) => {
    ok(quality.post("{path}/reopen", ""))
    for (lot, awaits) in [("L2", "[]"), ("L3", `["ACME"]`), ("L2", `["ACME"]`), ("L1", "[]")] {
      ok(quality.put("{path}/samples/ACME", json.object().put("lot", lot).finish()))
      kill()
      start([])
      expect quality.get("{path}/starts").json_at("starts.0.awaits") == awaits
    }
  })
}

// This was saved by the release that had no `is_placed`. It has one approved changeover, with a
// final purchase of 500 OLD, and purchasing had entered the delivery PO-1 of its new part.
const old_purchase: [(Str, [u8])] = embed "old_purchase/"

test "the deliveries that an earlier release saved are placed, and outlast a reopening" {
  scenarios.run(main.main, settings: scenes.settings, files: old_purchase, () => {
    planner = hire("planner")
    id = planner.get("/changeovers").text_at("items.0.id")
    saved = planner.get("/deliveries")
    expect saved.text_at("items.1.final_purchase_for") == id
    for at in 0..2 { expect saved.json_at("items.{at}.is_placed") == "true" }
    expect planner.get("/orders").json_at("items") == "[]"
    ok(planner.post("/changeovers/{id}/reopen", ""))
    expect planner.get("/deliveries").body == saved.body
  })
}

// These were saved by the release whose notices had no `first_changed`. They have the factory of
// notice_factory.tests, with its changeover approved at T2. In the second, T1, P1 and T2 are built.
const old_approved: [(Str, [u8])] = embed "old_approved/"
const old_begun: [(Str, [u8])] = embed "old_begun/"
const saved_on = Date { year: 2027, month: 1, day: 9 }

fn with_old_notice(files: [(Str, [u8])], scene: fn(Team, Str)) {
  scenarios.run(main.main, settings: scenes.settings, files: files, () => {
    team = hire_team(new_customers: ["BOLT", "CORE"])
    scene(team, team.acme.get("/notices").text_at("items.0.id"))
  })
}

test "a changeover that an earlier release approved shows its first changed batches" {
  with_old_notice(old_approved, (team, id) => {
    expect entries(team.acme, id, saved_on) == "P2 on day 0, T2 on day -1"
    build(team, ["T1", "P1", "T2"])
    expect team.acme.get("/notices/{id}").text_at("status") == "begun"
    expect entries(team.acme, id, saved_on) == "P2 on day 0, T2 on day -1 (built)"
    build(team, ["P2"])
    kill()
    start([])
    expect entries(team.acme, id, saved_on) == "P2 on day 0 (built), T2 on day -1 (built)"
  })
}

test "a changeover that an earlier release began never shows any, though a later one does" {
  with_old_notice(old_begun, (team, id) => {
    expect team.acme.get("/notices/{id}").text_at("status") == "begun"
    expect entries(team.acme, id) == ""
    build(team, ["P2"])
    expect entries(team.acme, id) == ""

    next = submit_swap(team, "TH", "NEW", "NEWER", [id])
    ok(team.acme.put("/notices/{next}/answer", scenes.answer_body(true, ["TH"])))
    expect scenes.approve(team, next, "T3") == "approved"
    build(team, ["T3"])
    expect entries(team.acme, next, saved_on) == "T3 on day 30 (built)"
    expect entries(team.acme, id) == ""
  })
}

test "a changeover that an earlier release began buys its new part" {
  with_old_notice(old_begun, (team, id) => {
    ok(team.purchasing.put("/parts/NEW", `{"unit_cost":2,"lead_days":0,"cover_days":1}`))
    ok(team.planner.put("/batches/T9", batch_body("2040-01-01", 20_000, "ACME")))
    expect ordering.orders(team).map(order => order.new_purchase_for) == [id]
  })
}

// This was saved by the first release in which begun changeovers went on buying. It has the factory
// of buying_factory.tests. One changeover swapped OLD for NEW in PR, and a second swapped that for
// NEWER. Both have begun, and no part is in stock.
const old_replaced: [(Str, [u8])] = embed "old_replaced/"

test "a changeover that an earlier release began buys a part that it has seen replaced" {
  scenarios.run(main.main, settings: scenes.settings, files: old_replaced, () => {
    team = hire_team(new_customers: ["BOLT", "CORE"])
    first = team.planner.get("/built").text_at("items.0.began.0")
    buying_factory.expect_begun_to_take_over(team, first)
  })
}
