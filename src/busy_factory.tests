// Everyone edits the plan at random through the real server, and after each request an auditor
// checks SPEC.md's three promises from the lists alone. whole_factory.tests has a wider model.
import json { Json }
import random
import server/scenarios { Reply, TestClient, wait }
import ./scenes { Team, batch_body, delivery_body, in_factory, ok, sign, submit_swap }

data Page<T> { items: List<T> }
Page<T: Json> is Json

data SeenBatch is Json {
  code: Text,
  module: Text,
  date: Text,
  quantity: Int,
  customers: List<Text>,
}

data SeenDelivery is Json { part: Text, date: Text, quantity: Int }
data SeenPart is Json { code: Text, stock: Int }

fn items<T: Json + Owned>(team: Team, path: Str) -> List<T> {
  json.decode<Page<T>>(team.planner.get(path).body).items
}

// The position of the first batch that has a changeover, or none if it isn't approved. It's -1 once
// it has begun.
fn start_of(team: Team, id: Str, batches: [SeenBatch]) -> Int? {
  report = team.planner.get("/changeovers/{id}")
  match report.text_at("status") {
    "begun" => -1
    "approved" => {
      code = report.text_at("proposal.choice.batch")
      some(batches.find_where(batch => batch.code == code) else panic("its batch is gone"))
    }
    else => none
  }
}

// `sensor` swaps OLD for NEW in TH. `chip` swaps CHIP for NEW in PR, and depends on it. Returns how
// many of them are approved or begun.
fn audit(team: Team, sensor: Str, chip: Str, bolt_agrees: Bool) -> Int {
  batches = items<SeenBatch>(team, "/batches")
  (sensor_start, chip_start) = (start_of(team, sensor, batches), start_of(team, chip, batches))
  if chip_start is some(later) { expect sensor_start is some(earlier) and earlier <= later }

  var guarded = List<Text>()
  if sensor_start is some(at) and at >= 0 { guarded += ["OLD", "NEW"] }
  if chip_start is some(at) and at >= 0 { guarded += ["CHIP", "NEW"] }
  var stock = Map.of(items<SeenPart>(team, "/parts"), part => (part.code, part.stock))
  deliveries = items<SeenDelivery>(team, "/deliveries")
  for at, batch in batches {
    start = if batch.module == "TH" { sensor_start } else { chip_start }
    is_changed = start is some(first) and first <= at
    if is_changed {
      expect batch.customers == ["CORE"] or (batch.customers == ["BOLT"] and bolt_agrees)
    }

    stock[
      if is_changed { "NEW" } else if batch.module == "TH" { "OLD" } else { "CHIP" }
    ] -= batch.quantity
    for part in guarded {
      arrived = deliveries.filter(delivery => delivery.part == part and delivery.date <= batch.date)
      expect stock[part] + arrived.sum(delivery => delivery.quantity) >= 0
    }
  }

  Int(sensor_start is not none) + Int(chip_start is not none)
}

fn try_to_approve(team: Team, id: Str, body: Str) -> Reply {
  proposed = team.planner.post("/changeovers/{id}/proposal", body)
  if proposed.status() != 200 { return proposed }
  ok(sign(team.quality, id, proposed.text_at("proposal.id")))
  sign(team.purchasing, id, proposed.text_at("proposal.id"))
}

test "the promises hold whatever people do" with scenarios {
  set_time_limit(5m)
  var both_approved = 0, refusals = 0
  for seed in 0..10 {
    in_factory(team => {
      ok(team.planner.put("/batches/B5", batch_body("2027-04-25", 100, "CORE", "PR")))
      sensor = submit_swap(team)
      chip = submit_swap(team, "PR", "CHIP", "NEW", [sensor])
      wait(24h * 20)
      var rng = random.new(seed), bolt_agrees = false
      for _ in 0..120 {
        (id, batch) = ([sensor, chip][rng.below(2)], "B{1 + rng.below(7)}")
        (part, units) = (["OLD", "NEW", "CHIP"][rng.below(3)], 50 * (1 + rng.below(4)))
        date = ["2027-03-10", "2027-03-20", "2027-04-05", "2027-04-25"][rng.below(4)]
        (customer, module) =
          [("ACME", "TH"), ("BOLT", "TH"), ("CORE", "TH"), ("CORE", "PR")][rng.below(4)]
        reply = match rng.below(14) {
          0..=2 => team.planner.put("/batches/{batch}", batch_body(date, units, customer, module))
          3 => team.planner.delete("/batches/{batch}")
          4 => team.planner.post("/batches/{batch}/build", "")
          5 => team.purchasing.put(
            "/parts/{part}/stock",
            json.object().put("stock", units * 3).finish(),
          )
          6 => team.purchasing.put("/deliveries/{part}", delivery_body(part, date, units))
          7 => team.purchasing.post("/deliveries/{part}/receive", "")
          8 => team.quality.post("/changeovers/{id}/reopen", "")
          9 => {
            agrees = rng.below(3) > 0
            answered = team.bolt.put("/notices/{sensor}/answer", scenes.answer_body(agrees, ["TH"]))
            if answered.status() == 200 { bolt_agrees = agrees }
            answered
          }
          10..=11 => try_to_approve(team, id, json.object().put("batch", batch).finish())
          else => try_to_approve(team, id, "\{}")
        }

        expect reply.status() < 500
        if reply.contains("breaks_changeover") { refusals += 1 }
        if audit(team, sensor, chip, bolt_agrees) == 2 { both_approved += 1 }
      }
    })
  }

  // The factory was busy enough to put the promises at risk.
  expect both_approved > 100 and refusals > 50
}
