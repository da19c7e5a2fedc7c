import ./examples { batch, day, expected, scheduled, signed, small_plan, swap }
import ./consent { Answer }

// The swap of OLD for NEW from B3, which BOLT has signed for. 50 of OLD are left over.
fn sound_plan() -> Plan {
  var plan = small_plan()
  plan.approved = [
    Scheduled { ..scheduled("swap", 2), answers: Map.of_pairs([("BOLT", signed())]) },
  ]
  plan
}

test "a plan with no approved changeover has no breach, even if it runs short" {
  expect find_breach(small_plan()) is none and find_breach(sound_plan()) is none
}

test "a changed batch needs the consent of each of its customers" {
  var plan = sound_plan()
  plan.batches[3].batch.customers = ["CORE", "ACME"]
  missing: Breach = :no_consent(NoConsent { changeover: "swap", customer: "ACME", batch: "B4" })
  expect find_breach(plan) == missing
  plan.approved[0].lots["ACME"] = examples.lot("LOT")
  plan.approved[0].answers["ACME"] = signed()
  expect find_breach(plan) == missing
  plan.approved[0].answers["ACME"] = Answer { ..signed(), samples: "LOT", from: day(51) }
  expect find_breach(plan) == missing
  plan.approved[0].answers["ACME"] = Answer { ..signed(), samples: "LOT", from: day(50) }
  expect find_breach(plan) is none

  plan.contracts["ACME"] = examples.contract_for([])
  expect find_breach(plan) == missing
}

test "a changeover starts with a batch of a module that it changes" {
  var plan = sound_plan()
  plan.batches[2].batch.module = "PR"
  expect find_breach(plan) is some(:no_start(_))
  plan.batches = []
  expect find_breach(plan) is some(:no_start(_))
}

test "a changeover may start with one that it depends on, but not before" {
  var plan = sound_plan()
  plan.batches.insert(1, batch("P1", "PR", 10, 5, "CORE"))
  plan.approved[0].start = 3
  plan.approved.push(Scheduled {
    ..scheduled("later", 1, swap("PR", "CHIP", "NEW")),
    after: ["swap"],
  })

  expect find_breach(plan) == :out_of_order(OutOfOrder { changeover: "later", depends_on: "swap" })

  plan.approved[1] = Scheduled {
    ..plan.approved[0],
    id: "later",
    changes: [swap("TH", "NEW", "CHIP")],
    after: ["swap"],
  }

  expect find_breach(plan) is none
}

test "a part can't be removed twice, or before it's added, even if nobody declared the dependency" {
  var plan = sound_plan()
  plan.approved.push(scheduled("again", 3, swap("TH", "OLD", "CHIP")))
  expect find_breach(plan) == :misfit(Misfit { changeover: "again", module: "TH", part: "OLD" })
  plan.approved[1] = scheduled("early", 0, swap("TH", "NEW", "CHIP"))
  expect find_breach(plan) == :misfit(Misfit { changeover: "early", module: "TH", part: "NEW" })
}

test "neither the old part nor the new may run short, even if a later delivery makes it up" {
  var plan = sound_plan()
  plan.parts["OLD"].stock = 200
  expect find_breach(plan) is none
  plan.parts["OLD"].stock = 199
  expect find_breach(plan)
    == :shortage(Shortage { changeover: "swap", part: "OLD", batch: "B2", units: 1 })

  plan.parts["OLD"].stock = 200
  plan.parts["NEW"].stock = 0
  plan.deliveries = [expected("D1", "NEW", 36, 1_000)]
  expect find_breach(plan)
    == :shortage(Shortage { changeover: "swap", part: "NEW", batch: "B3", units: 100 })
}
