// What a start counts as scrap.
import server/scenarios
import ./scenes { Team, start_at, starts_of }
import ./twin_modules { plan_batch, submit_swap_in, with_stock }

with scenarios

// Each start's batch and the parts that it scraps, best first.
fn ranked_scrap(team: Team, id: Str) -> List<(Text, Int)> {
  starts_of(team, id).map(start => {
    (copy start.choice.value.batch, start.choice.value.scrap.sum(scrap => scrap.quantity))
  })
}

test "a module that keeps the old part spares only what its batches would use once more" {
  with_stock(1_000, 10_000, team => {
    for (code, on) in [("T1", 30), ("T2", 60), ("T3", 90)] { plan_batch(team, code, on, 400) }
    id = submit_swap_in(team, "TH")
    plan_batch(team, "P1", 10, 1)
    expect ranked_scrap(team, id) == [("T3", 198), ("T2", 598), ("T1", 998)]
    expect start_at(team, id, "T3").choice.value.scrap_value == 1_980

    plan_batch(team, "P1", 10, 300)
    expect ranked_scrap(team, id) == [("T2", 0), ("T3", 0), ("T1", 400)]
    expect start_at(team, id, "T3").choice.value.final_purchases.map(it => it.quantity) == [100]

    plan_batch(team, "P1", 10, 500)
    expect ranked_scrap(team, id) == [("T1", 0), ("T2", 0), ("T3", 0)]
  })
}

test "so does a changed module that keeps one of its two" {
  with_stock(1_000, 10_000, old_per_th: 2, team => {
    for (code, on) in [("T1", 30), ("T2", 60)] { plan_batch(team, code, on) }
    expect ranked_scrap(team, submit_swap_in(team, "TH")) == [("T2", 500), ("T1", 600)]
  })
}
