// A changeover goes on buying its new parts once it has begun.
import server/scenarios { kill, start }
import ./buying_factory { daily_terms, with_stock }
import ./changeover { Change, Fitting }
import ./factory { Terms }
import ./ordering { buyers, orders, orders_of_new, set_terms }
import ./scenes { approve, build, ok, put_batch, submit, submit_swap }

with scenarios

test "a begun changeover's orders follow the plan while its part has days of cover" {
  with_stock(0, 100, team => {
    for (code, on) in [("T0", 0), ("T1", 30), ("T2", 60)] { ok(put_batch(team, code, on)) }
    id = submit_swap(team)
    expect approve(team, id, "T0") == "approved"
    build(team, ["T0"])
    last = copy orders(team)[1]
    ok(put_batch(team, "T1", 10, 500))
    expect orders_of_new(team) == [(10, 500), (60, 100)] and orders(team)[1] == last
    for code in ["T1", "T2"] { ok(team.planner.delete("/batches/{code}")) }
    expect orders(team) == []

    kill()
    start([])
    ok(put_batch(team, "T3", 90))
    expect orders_of_new(team) == [(90, 100)] and buyers(team) == [id]

    set_terms(team, "NEW", Terms { ..daily_terms, lead_days: 20 })
    before = orders(team)
    ok(put_batch(team, "T4", 5))
    expect orders(team) == before
    ok(team.planner.delete("/batches/T4"))
    set_terms(team, "NEW", Terms { ..daily_terms, lead_days: 20, cover_days: none })
    ok(team.planner.delete("/batches/T3"))
    expect orders(team) == before
  })
}

test "fresh purchases are for a begun changeover, and outlast the reopening of another" {
  with_stock(1_000, 100, team => {
    set_terms(team, "NEW", Terms { ..daily_terms, cover_days: 90 })
    ok(put_batch(team, "P1", 0))
    (later, begun) = (submit_swap(team), submit_swap(team, "PR"))
    expect approve(team, begun, "P1") == "approved"
    build(team, ["P1"])
    ok(put_batch(team, "P2", 30))
    ok(put_batch(team, "T1", 40))
    expect orders_of_new(team) == [(30, 100)] and buyers(team) == [begun]

    expect approve(team, later, "T1") == "approved"
    expect orders_of_new(team) == [(30, 100), (40, 100)] and buyers(team) == [begun, later]
    ok(put_batch(team, "T1", 40))
    expect orders_of_new(team) == [(30, 200)] and buyers(team) == [begun]
    ok(team.planner.post("/changeovers/{later}/reopen", ""))
    expect orders_of_new(team) == [(30, 100)] and buyers(team) == [begun]
  })
}

test "of two begun changeovers, the one with the lowest id buys, whichever began first" {
  with_stock(0, 200, team => {
    (first, second) = (submit_swap(team), submit_swap(team, "PR"))
    for (id, code) in [(second, "P0"), (first, "T0")] {
      ok(put_batch(team, code, 0))
      expect approve(team, id, code) == "approved"
      build(team, [code])
    }

    ok(put_batch(team, "P1", 30))
    expect first < second and buyers(team) == [first]
  })
}

test "a begun changeover doesn't buy a part that it moved from one module to another" {
  with_stock(200, 0, team => {
    set_terms(team, "OLD", daily_terms)
    ok(put_batch(team, "T0", 0))
    one_old = Fitting { part: "OLD", quantity: 1 }
    changes = [Change { module: "PR", remove: one_old }, Change { module: "TH", add: one_old }]
    expect approve(team, submit(team, changes), "T0") == "approved"
    build(team, ["T0"])
    ok(put_batch(team, "T1", 30))
    expect orders(team) == []
    expect team.planner.get("/parts/OLD/projection").int_at("after.0.stock") == -200

    expect team.planner.get("/modules").json_at("items.0") == `{"code":"PR","parts":{}}`
    ok(put_batch(team, "P1", 0))
    build(team, ["P1"])
  })
}

test "a begun changeover buys its part for another module, though a later one has replaced it" {
  with_stock(0, 100, team => {
    ok(team.purchasing.put("/parts/NEWER/stock", `{"stock":100}`))
    (begun, later) = (submit_swap(team, "PR"), submit_swap(team, "PR", "NEW", "NEWER"))
    for (id, code) in [(begun, "P0"), (later, "P1")] {
      ok(put_batch(team, code, 0))
      expect approve(team, id, code) == "approved"
      build(team, [code])
    }

    kill()
    start([])
    buying_factory.expect_begun_to_take_over(team, begun)
  })
}
