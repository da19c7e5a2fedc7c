// A factory whose two modules share an old part, for the scenes about orders and scrap.
import json
import ./examples { day }
import ./factory { Code }
import ./scenes { Team, batch_body, hire, log_in, ok, representative, swap_body }

// TH and PR each take one OLD, and ACME needs only a notice for both. OLD, NEW and NEWER cost 10
// and have no lead time, and the last two are bought a day at a time. Nothing is planned.
pub fn with_stock(old_stock: Int, new_stock: Int, old_per_th: Int = 1, scene: fn(Team)) {
  scenes.with_server(() => {
    admin = log_in("admin")
    (engineer, purchasing) = (hire("engineer"), hire("purchasing"))
    ok(purchasing.put("/parts/OLD", `{"unit_cost":10,"lead_days":0}`))
    for part in ["NEW", "NEWER"] {
      ok(purchasing.put("/parts/{part}", `{"unit_cost":10,"lead_days":0,"cover_days":1}`))
    }

    for (part, stock) in [("OLD", old_stock), ("NEW", new_stock)] {
      ok(purchasing.put("/parts/{part}/stock", json.object().put("stock", stock).finish()))
    }

    for (module, count) in [("TH", old_per_th), ("PR", 1)] {
      design = json.object().object("parts", json.object().put("OLD", count))
      ok(engineer.put("/modules/{module}", design.finish()))
    }

    ok(admin.put("/customers/ACME", `{"modules":{"TH":"notice","PR":"notice"}}`))
    for other in ["BOLT", "CORE"] { ok(admin.put("/customers/{other}", `{"modules":{}}`)) }
    scene(Team {
      admin,
      engineer,
      planner: hire("planner"),
      purchasing,
      quality: hire("quality"),
      acme: representative("acme", "ACME"),
      bolt: representative("bolt", "BOLT"),
      core: representative("core", "CORE"),
    })
  })
}

// Plans a batch for ACME, of TH if its code begins with T, and otherwise of PR.
pub fn plan_batch(team: Team, code: Str, on: Int, quantity: Int = 100) {
  module = if code.starts_with("T") { "TH" } else { "PR" }
  ok(team.planner.put("/batches/{code}", batch_body("{day(on)}", quantity, "ACME", module)))
}

// Submits a swap of OLD for NEW in a module, and returns its id.
pub fn submit_swap_in(team: Team, module: Code) -> Text {
  team.engineer.post("/changeovers", swap_body(module, "OLD", "NEW")).text_at("id")
}
