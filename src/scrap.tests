// What a start counts as scrap, and the orders that its approval leaves.
import server/scenarios
import ./buying_factory { daily_terms, with_stock }
import ./examples { days_from_today }
import ./factory { Terms, Units }
import ./ordering { orders, orders_of_new, place, set_terms }
import ./scenes {
  Team, answer_body, approve, build, ok, put_batch, start_at, starts_of, submit_swap,
}

with scenarios

// Each start's batch and the parts that it scraps, best first.
fn ranked_scrap(team: Team, id: Str) -> List<(Text, Int)> {
  starts_of(team, id).map(start => {
    (copy start.choice.value.batch, start.choice.value.scrap.sum(scrap => scrap.quantity))
  })
}

test "a module that keeps the old part spares only what its batches would use once more" {
  with_stock(1_000, 10_000, team => {
    for (code, on) in [("T1", 30), ("T2", 60), ("T3", 90)] { ok(put_batch(team, code, on, 400)) }
    id = submit_swap(team)
    ok(put_batch(team, "P1", 10, 1))
    expect ranked_scrap(team, id) == [("T3", 198), ("T2", 598), ("T1", 998)]
    expect start_at(team, id, "T3").choice.value.scrap_value == 1_980

    ok(put_batch(team, "P1", 10, 300))
    expect ranked_scrap(team, id) == [("T2", 0), ("T3", 0), ("T1", 400)]
    expect start_at(team, id, "T3").choice.value.final_purchases.map(it => it.quantity) == [100]

    ok(put_batch(team, "P1", 10, 500))
    expect ranked_scrap(team, id) == [("T1", 0), ("T2", 0), ("T3", 0)]
  })
}

test "so does a changed module that keeps one of its two" {
  with_stock(1_000, 10_000, old_per_th: 2, team => {
    for (code, on) in [("T1", 30), ("T2", 60)] { ok(put_batch(team, code, on)) }
    expect ranked_scrap(team, submit_swap(team)) == [("T2", 500), ("T1", 600)]
  })
}

// The swap for NEW is approved at T1, of three batches a month apart. The scene gets the id of one
// that follows it, and swaps NEW for NEWER.
fn with_second_swap(pack_size: Units = 1, scene: fn(Team, Str)) {
  with_stock(0, 0, team => {
    set_terms(team, "NEW", Terms { ..daily_terms, pack_size })
    for (code, on) in [("T1", 30), ("T2", 60), ("T3", 90)] { ok(put_batch(team, code, on)) }
    first = submit_swap(team)
    expect approve(team, first, "T1") == "approved"
    scene(team, submit_swap(team, "TH", "NEW", "NEWER", [first]))
  })
}

test "orders that a second changeover makes needless aren't scrap, and go as it's approved" {
  needs_answer = each(false, true)
  with_second_swap((team, id) => {
    expect orders_of_new(team) == [(30, 100), (60, 100), (90, 100)]
    first = copy orders(team)[0]
    if needs_answer {
      earlier = team.acme.get("/notices").text_at("items.1.id")
      ok(team.acme.put("/notices/{earlier}/answer", answer_body(true, ["TH"])))
      ok(team.admin.put("/customers/ACME", `{"modules":{"TH":"signature"}}`))
      expect approve(team, id, "T2") == "proposed" and orders(team).size == 3
      ok(team.acme.put("/notices/{id}/answer", answer_body(true, ["TH"])))
    } else {
      expect ranked_scrap(team, id) == [("T1", 0), ("T2", 0), ("T3", 0)]
      expect approve(team, id, "T2") == "approved"
    }

    expect orders(team).map(it => "{it.quantity} {it.part} {days_from_today(it.date)}")
      == ["100 NEW 30", "100 NEWER 60", "100 NEWER 90"]
    expect orders(team)[0] == first
  })
}

test "a placed order is scrap, whichever batch the second changeover starts with" {
  with_second_swap((team, id) => {
    ok(place(team, orders(team)[2]))
    expect ranked_scrap(team, id) == [("T1", 100), ("T2", 100), ("T3", 100)]
  })
}

test "so is the rest of a pack that has still to be bought" {
  with_second_swap(pack_size: 250, (team, id) => {
    expect ranked_scrap(team, id) == [("T1", 0), ("T3", 50), ("T2", 150)]
  })
}

test "a begun changeover's needless orders go too, and a late one stays and is scrap" {
  with_stock(0, 100, team => {
    for (code, on) in [("T0", 0), ("T1", 30), ("T2", 60)] { ok(put_batch(team, code, on)) }
    expect approve(team, submit_swap(team), "T0") == "approved"
    build(team, ["T0"])
    set_terms(team, "NEW", Terms { ..daily_terms, lead_days: 31 })
    id = submit_swap(team, "TH", "NEW", "NEWER")
    expect ranked_scrap(team, id)[0] == ("T1", 100) and not start_at(team, id, "T2").is_possible
    expect approve(team, id, "T1") == "approved"
    expect orders_of_new(team) == [(30, 100)]
  })
}

test "the orders stay, and count as they are, if nothing may buy the part any longer" {
  with_second_swap((team, id) => {
    ok(team.purchasing.put("/parts/NEW", `{"unit_cost":10,"lead_days":0}`))
    expect ranked_scrap(team, id) == [("T3", 100), ("T2", 200), ("T1", 300)]
    expect approve(team, id, "T1") == "approved" and orders_of_new(team).size == 3
  })
}

test "an approval doesn't redo the orders of a part that it only adds" {
  with_second_swap((team, _) => {
    ok(team.purchasing.put("/parts/OLD/stock", `{"stock":100}`))
    ok(put_batch(team, "P1", 10))
    ok(team.purchasing.put("/parts/NEW/stock", `{"stock":400}`))
    before = orders(team)
    expect approve(team, submit_swap(team, "PR"), "P1") == "approved"
    expect before.size == 3 and orders(team) == before
  })
}

test "the purchases that an approval redoes count on a late order, unless it's cancelled" {
  is_canceled = each(false, true)
  with_second_swap((team, id) => {
    set_terms(team, "NEW", Terms { ..daily_terms, lead_days: 31 })
    ok(team.purchasing.put("/parts/NEW/stock", `{"stock":100}`))
    if is_canceled {
      ok(team.purchasing.delete("/deliveries/{orders(team)[0].code}"))
    }

    expect approve(team, id, "T3") == "approved"
    expect orders_of_new(team) == [(if is_canceled { 60 } else { 30 }, 100)]
  })
}
