// A factory whose two modules share an old part, for the scenes about orders and scrap.
import json
import ./factory { Terms }
import ./ordering { set_terms }
import ./scenes { Team, hire_team, ok }

pub const daily_terms = Terms { unit_cost: 10, lead_days: 0, cover_days: 1 }

// TH and PR each take one OLD, and ACME needs only a notice for both. OLD, NEW and NEWER cost 10
// and have no lead time, and the last two are bought a day at a time. Nothing is planned.
pub fn with_stock(old_stock: Int, new_stock: Int, old_per_th: Int = 1, scene: fn(Team)) {
  scenes.with_server(() => {
    team = hire_team()
    Team { admin, engineer, purchasing, .. } = team
    ok(purchasing.put("/parts/OLD", `{"unit_cost":10,"lead_days":0}`))
    for part in ["NEW", "NEWER"] { set_terms(team, part, daily_terms) }
    for (part, stock) in [("OLD", old_stock), ("NEW", new_stock)] {
      ok(purchasing.put("/parts/{part}/stock", json.object().put("stock", stock).finish()))
    }

    for (module, count) in [("TH", old_per_th), ("PR", 1)] {
      design = json.object().object("parts", json.object().put("OLD", count))
      ok(engineer.put("/modules/{module}", design.finish()))
    }

    ok(admin.put("/customers/ACME", `{"modules":{"TH":"notice","PR":"notice"}}`))
    scene(team)
  })
}
