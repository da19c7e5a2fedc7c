// A factory with a year of batches, for the scenes about buying new parts.
import json { Json }
import time { Date }
import server/scenarios { Reply }
import ./examples { day }
import ./scenes { Team, hire_team, ok, put_batch, submit_swap }

pub fn days_from_today(date: Date) -> Int { date.day_number() - day(0).day_number() }

pub fn set_new_terms(team: Team, lead_days: Int = 14, pack_size: Int = 500, cover_days: Int = 90) {
  terms = json.object()
    .put("unit_cost", 5)
    .put("lead_days", lead_days)
    .put("pack_size", pack_size)
    .put("cover_days", cover_days)
  ok(team.purchasing.put("/parts/NEW", terms.finish()))
}

// TH takes one OLD, of which there are 2,500, and there's no NEW. Batches B01 to B12 are 1,000
// each, on days 30, 60 and so on. The scene gets the id of a changeover that swaps OLD for NEW.
pub fn with_year_plan(scene: fn(Team, Str)) {
  scenes.with_server(() => {
    team = hire_team()
    Team { admin, engineer, purchasing, .. } = team
    ok(purchasing.put("/parts/OLD", `{"unit_cost":6.5,"lead_days":21}`))
    ok(purchasing.put("/parts/OLD/stock", `{"stock":2500}`))
    ok(engineer.put("/modules/TH", `{"parts":{"OLD":1}}`))
    ok(admin.put("/customers/ACME", `{"modules":{"TH":"notice"}}`))
    set_new_terms(team)
    for month in 1..=12 {
      ok(put_batch(team, "B{month.zero_pad(2)}", 30 * month, 1_000))
    }

    scene(team, submit_swap(team))
  })
}

// The same, with the changeover approved at its best start.
pub fn with_approved_year(scene: fn(Team, Str)) {
  with_year_plan((team, id) => {
    proposal = team.planner.post("/changeovers/{id}/proposal", "\{}").text_at("proposal.id")
    for signer in [team.quality, team.purchasing] { ok(scenes.sign(signer, id, proposal)) }
    scene(team, id)
  })
}

pub data SeenOrder is Json {
  code: Text,
  part: Text,
  date: Date,
  quantity: Int,
  new_purchase_for: Text?,
  order_by: Date,
  is_late: Bool,
}

pub fn orders(team: Team) -> List<SeenOrder> {
  json.decode<List<SeenOrder>>(team.purchasing.get("/orders").json_at("items"))
}

// The day and quantity of each order of NEW.
pub fn orders_of_new(team: Team) -> List<(Int, Int)> {
  orders(team)
    .filter(order => order.part == "NEW")
    .map(order => (days_from_today(order.date), order.quantity))
}

pub fn place(team: Team, order: SeenOrder) -> Reply {
  team.purchasing.post("/deliveries/{order.code}/place", "")
}
