// A factory that makes two modules in turn, for the scenes about a notice's first changed batches.
import json
import time { Date }
import server/scenarios { TestClient }
import ./examples { day, swap }
import ./first_changed { FirstChanged }
import ./scenes { Team, answer_body, approve, hire_team, ok, put_batch, submit }

// TH and PR each take one OLD, and every part has 10,000 in stock. ACME has to sign for both, and
// has all of the batches. BOLT only has to be told, and CORE buys nothing. It returns the id of a
// changeover that swaps OLD for NEW in both modules.
pub fn open_factory() -> (Team, Text) {
  team = hire_team()
  for part in ["OLD", "NEW", "NEWER"] {
    ok(team.purchasing.put("/parts/{part}", `{"unit_cost":2,"lead_days":10}`))
    ok(team.purchasing.put("/parts/{part}/stock", `{"stock":10000}`))
  }

  for module in ["TH", "PR"] {
    ok(team.engineer.put("/modules/{module}", `{"parts":{"OLD":1}}`))
  }

  ok(team.admin.put("/customers/ACME", `{"modules":{"TH":"signature","PR":"signature"}}`))
  ok(team.admin.put("/customers/BOLT", `{"modules":{"TH":"notice","PR":"notice"}}`))
  for (code, on) in [("T1", -3), ("P1", -2), ("T2", -1), ("P2", 0), ("T3", 30), ("P3", 60)] {
    ok(put_batch(team, code, on))
  }

  (team, submit(team, [swap("TH", "OLD", "NEW"), swap("PR", "OLD", "NEW")]))
}

// The same, with the changeover approved at T2.
pub fn open_approved() -> (Team, Text) {
  (team, id) = open_factory()
  ok(team.acme.put("/notices/{id}/answer", answer_body(true, ["TH", "PR"])))
  expect approve(team, id, "T2") == "approved"
  (team, id)
}

pub fn with_approved(scene: fn(Team, Str)) {
  scenes.with_server(() => {
    (team, id) = open_approved()
    scene(team, id)
  })
}

// The entries of a customer's notice, as in "P2 on day 0, T2 on day -1 (built)".
pub fn entries(customer: TestClient, id: Str, today: Date = day(0)) -> Text {
  shown = json.decode<List<FirstChanged>>(customer.get("/notices/{id}").json_at("first_changed"))
  shown
    .map(entry => {
      expect entry.module == if entry.batch.starts_with("T") { "TH" } else { "PR" }
      on = entry.date.day_number() - today.day_number()
      "{entry.batch} on day {on}{if entry.is_built { " (built)" } else { "" }}"
    })
    .join(", ")
}
