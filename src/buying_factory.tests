// A factory whose two modules share an old part, for the scenes about orders and scrap.
import json
import ./factory { Terms }
import ./ordering { buyers, orders, orders_of_new, set_terms }
import ./scenes { Team, approve, hire_team, ok, put_batch, submit_swap }

pub const daily_terms = Terms { unit_cost: 10, lead_days: 0, cover_days: 1 }

// TH and PR each take one OLD, and ACME needs only a notice for both. OLD, NEW and NEWER cost 10
// and have no lead time, and the last two are bought a day at a time. Nothing is planned.
pub fn with_stock(old_stock: Int, new_stock: Int, old_per_th: Int = 1, scene: fn(Team)) {
  scenes.with_server(() => {
    team = hire_team()
    Team { admin, engineer, purchasing, .. } = team
    ok(purchasing.put("/parts/OLD", `{"unit_cost":10,"lead_days":0}`))
    for part in ["NEW", "NEWER"] { set_terms(team, part, daily_terms) }
    for (part, stock) in [("OLD", old_stock), ("NEW", new_stock)] {
      ok(purchasing.put("/parts/{part}/stock", json.object().put("stock", stock).finish()))
    }

    for (module, count) in [("TH", old_per_th), ("PR", 1)] {
      design = json.object().object("parts", json.object().put("OLD", count))
      ok(engineer.put("/modules/{module}", design.finish()))
    }

    ok(admin.put("/customers/ACME", `{"modules":{"TH":"notice","PR":"notice"}}`))
    scene(team)
  })
}

// Approves a swap of OLD for NEW in TH, when there's no NEW. Its order has to pass to the `begun`
// changeover as soon as it's worked out afresh.
pub fn expect_begun_to_take_over(team: Team, begun: Str) {
  ok(put_batch(team, "T1", 30))
  id = submit_swap(team)
  expect approve(team, id, "T1") == "approved"
  expect orders(team).size == 1 and orders_of_new(team) == [(30, 100)] and buyers(team) == [id]
  ok(put_batch(team, "T1", 30, 200))
  expect orders(team).size == 1 and orders_of_new(team) == [(30, 200)] and buyers(team) == [begun]
}
