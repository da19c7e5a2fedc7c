// A factory with a year of batches, for the scenes about buying new parts.
import ./factory { Terms }
import ./ordering { set_terms }
import ./scenes { Team, hire_team, ok, put_batch, submit_swap }

pub const new_terms = Terms { unit_cost: 5, lead_days: 14, pack_size: 500, cover_days: 90 }

// TH takes one OLD, of which there are 2,500, and there's no NEW. Batches B01 to B12 are 1,000
// each, on days 30, 60 and so on. The scene gets the id of a changeover that swaps OLD for NEW.
pub fn with_year_plan(scene: fn(Team, Str)) {
  scenes.with_server(() => {
    team = hire_team()
    Team { admin, engineer, purchasing, .. } = team
    ok(purchasing.put("/parts/OLD", `{"unit_cost":6.5,"lead_days":21}`))
    ok(purchasing.put("/parts/OLD/stock", `{"stock":2500}`))
    ok(engineer.put("/modules/TH", `{"parts":{"OLD":1}}`))
    ok(admin.put("/customers/ACME", `{"modules":{"TH":"notice"}}`))
    set_terms(team, "NEW", new_terms)
    for month in 1..=12 {
      ok(put_batch(team, "B{month.zero_pad(2)}", 30 * month, 1_000))
    }

    scene(team, submit_swap(team))
  })
}

// The same, with the changeover approved at its best start.
pub fn with_approved_year(scene: fn(Team, Str)) {
  with_year_plan((team, id) => {
    proposal = team.planner.post("/changeovers/{id}/proposal", "\{}").text_at("proposal.id")
    for signer in [team.quality, team.purchasing] { ok(scenes.sign(signer, id, proposal)) }
    scene(team, id)
  })
}
