// Tests of the whole server. The sweeps find each route by themselves.
import json
import server/access_test { Customer }
import server/request_search
import server/scenarios { kill, start }
import ./factory { Code }
import ./scenes {
  answer_body, batch_body, delivery_body, in_factory, log_in, ok, propose, sign, submit_swap,
  swap_body,
}

test "whatever fails at the last signature, a retry approves it with one final purchase"
    with scenarios {
  in_factory(team => {
    id = submit_swap(team)
    proposal = propose(team, id, "B4")
    ok(sign(team.quality, id, proposal))
    buyer = team.purchasing.with_header("idempotency-key", "last-signature")
    reply = simulate(() => sign(buyer, id, proposal))

    is_approved = team.planner.get("/changeovers/{id}").text_at("status") == "approved"
    expect is_approved or reply.end is not :status(200)
    expect team.planner.get("/deliveries").int_at("items.size") == Int(is_approved)

    expect sign(buyer, id, proposal).text_at("status") == "approved"
    kill()
    start([])
    expect team.planner.get("/instructions").int_at("items.0.still_to_arrive.size") == 1
  })
}

// A customer with a module of their own, which has one changeover begun and another approved.
fn set_up_customer(name: Str) -> Customer {
  passwords = json.object()
    .put("old_password", "visitor-{name} password")
    .put("new_password", "a better secret")
  ok(scenes.join("visitor-{name}").0.post("/password", passwords.finish()))

  (admin, engineer, planner) =
    (log_in("admin"), scenes.hire("engineer", name), scenes.hire("planner", name))
  (purchasing, quality) = (scenes.hire("purchasing", name), scenes.hire("quality", name))
  (module, old_part, new_part) = (code("module-{name}"), code("old-{name}"), code("new-{name}"))
  for part in [old_part, new_part] {
    ok(purchasing.put("/parts/{part}", `{"unit_cost":2,"lead_days":0}`))
    ok(purchasing.put("/parts/{part}/stock", `{"stock":2}`))
  }

  ok(
    engineer.put(
      "/modules/{module}",
      json.object().object("parts", json.object().put(old_part, 1)).finish(),
    )
  )
  ok(
    admin.put(
      "/customers/{name}",
      json.object().object("modules", json.object().put(module, "signature")).finish(),
    )
  )
  (buyer, spare) = (scenes.representative(name, name), scenes.representative("spare-{name}", name))
  ok(purchasing.put("/deliveries/{name}", delivery_body(new_part, "2027-03-02", 2)))
  for (batch, date, from, to) in [
    ("first", "2027-03-01", old_part, new_part),
    ("second", "2027-03-09", new_part, old_part),
  ] {
    ok(planner.put("/batches/{batch}-{name}", batch_body(date, 1, name, module)))
    id = engineer.post("/changeovers", swap_body(module, from, to).replace("sensor", name))
      .text_at("id")
    ok(quality.put("/changeovers/{id}/samples/{name}", json.object().put("lot", name).finish()))
    ok(buyer.put("/notices/{id}/answer", answer_body(false, [module])))
    ok(buyer.put("/notices/{id}/answer", answer_body(true, [module])))
    proposal = planner.post("/changeovers/{id}/proposal", "\{}").text_at("proposal.id")
    for signer in [quality, purchasing] { ok(sign(signer, id, proposal)) }
    if batch == "first" { ok(planner.post("/batches/first-{name}/build", "")) }
  }

  spare_id =
    admin.get("/people").text_at("items.{admin.get("/people").int_at("items.size") - 1}.id")
  Customer {
    people: [buyer],
    staff: [admin, engineer, planner, purchasing, quality],
    staff_only: ["/* except /notices/* /join /login /logout /password /healthz"],
    refused: [
      (
        admin,
        "POST PUT DELETE /parts/* /modules/* /batches/* /deliveries/* /changeovers/* /notices/*",
      ),
      (
        engineer,
        "POST PUT DELETE /people/* /customers/* /parts/* /batches/* /deliveries/* /notices/*",
      ),
      (
        planner,
        "POST PUT DELETE /people/* /customers/* /parts/* /modules/* /deliveries/* /notices/*",
      ),
      (purchasing, "POST PUT DELETE /people/* /customers/* /modules/* /batches/* /notices/*"),
      (
        quality,
        "POST PUT DELETE /people/* /customers/* /parts/* /modules/* /batches/* /deliveries/*",
      ),
    ],
    leavers: [(spare, admin.new_request("DELETE", "/people/{spare_id}/role", ""))],
  }
}

fn code(text: Str) -> Code { Code.of(text) else panic("that's a code") }

test "no customer sees or changes another's business, or the maker's" with scenarios {
  set_time_limit(5m)
  access_test.run(scenes.with_server, set_up_customer)
}

// The search sends its requests as `people`, and here it's the staff who could do most harm. It
// learns from the requests that it sees work, so they take back one of each thing. They leave a
// third changeover, which lacks one signature.
fn set_up_everyone(name: Str) -> Customer {
  customer = set_up_customer(name)
  [_, engineer, planner, purchasing, quality] = customer.staff else panic("there are five")
  (module, old_part, new_part) = (code("module-{name}"), code("old-{name}"), code("new-{name}"))
  for delivery in ["received", "canceled"] {
    ok(purchasing.put("/deliveries/{delivery}-{name}", delivery_body(old_part, "2027-03-02", 1)))
  }

  ok(purchasing.post("/deliveries/received-{name}/place", ""))
  ok(purchasing.post("/deliveries/received-{name}/receive", ""))
  ok(purchasing.delete("/deliveries/canceled-{name}"))

  for batch in ["third", "canceled"] {
    ok(planner.put("/batches/{batch}-{name}", batch_body("2027-03-20", 1, name, module)))
  }

  ok(planner.delete("/batches/canceled-{name}"))

  swap = swap_body(module, old_part, new_part).replace("sensor", name)
  ok(engineer.post("/changeovers/{engineer.post("/changeovers", swap).text_at("id")}/withdraw", ""))
  id = engineer.post("/changeovers", swap).text_at("id")
  later = json.object().put("agrees", true).put("modules", [module]).put("from", "2027-03-20")
  ok(customer.people[0].put("/notices/{id}/answer", later.finish()))
  ok(planner.post("/changeovers/{id}/proposal", "\{}"))
  ok(quality.post("/changeovers/{id}/reopen", ""))
  at_third = json.object().put("batch", "third-{name}").finish()
  ok(sign(quality, id, planner.post("/changeovers/{id}/proposal", at_third).text_at("proposal.id")))
  Customer { people: customer.staff + customer.people }
}

// A search of this server takes 20 s however few requests it sends, so there are 16 long ones in
// place of the usual 128 short ones.
type FewSeeds = request_search.Seed where it < 16

test "no sequence of requests breaks a rule" (seed: FewSeeds) with scenarios {
  set_time_limit(10m)
  request_search.run(scenes.with_server, seed, set_up_everyone, requests: 5_000)
}
