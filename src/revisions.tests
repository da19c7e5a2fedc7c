import ./changeover { Changeover }
import ./examples { day, swap }

test "only each customer's first batch of each revision is kept" {
  var state = State {}
  changes = [swap("TH", "OLD", "NEW"), swap("TH", "CHIP", "NEW"), swap("PR", "OLD", "NEW")]
  state.changeovers.put("swap", Changeover { title: "Any", engineer: "eve", changes, after: [] })
  batch = Batch { module: "TH", date: day(0), quantity: 1, customers: ["ACME", "ACME"] }
  record_build(edit state, "T1", batch, [])
  record_build(edit state, "T2", batch, ["swap"])
  record_build(edit state, "T3", batch, [])
  record_build(edit state, "T4", Batch { ..batch, customers: ["ACME", "BOLT"] }, [])

  expect current(state, "TH") == 1 and current(state, "PR") == 1
  kept = state.first_built.all().to_list()
  expect kept.map((((owner, revision), first)) => "{owner} {revision} {first.batch}")
    == ["TH/ACME 0 T1", "TH/ACME 1 T2", "TH/BOLT 1 T4"]
}
