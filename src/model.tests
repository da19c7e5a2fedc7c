// Tries the comparison on many small factories, against a slow model that lives through each day,
// and against the proved check in safety.stet.
import random
import time { Date }
import ./changeover { Change, Fitting }
import ./comparison { Comparison, Start }
import ./consent { Answer, Lot }
import ./examples { batch, day, delivery, signed }
import ./factory { Code, Contract, CoverDays, Delivery, Module, Part, Requirement, Terms, Yuan }
import ./forecast { Forecast }
import ./plan { Candidate, Plan, Scheduled }
import ./safety
import ./supply { Purchase }

const parts: List<Code> = ["A", "B", "C"]
const modules: List<Code> = ["M", "N"]
const customers: List<Code> = ["X", "Y"]
const days = 10
const today = 1

fn pick<T: Copy>(edit rng: random.Rng, choices: [T]) -> T { choices[rng.below(choices.size)] }

fn add_delivery(edit plan: Plan, added: Delivery) {
  plan.deliveries.push(("D{plan.deliveries.size.zero_pad(2)}", added))
}

fn draw_plan(edit rng: random.Rng) -> Plan {
  var plan = Plan {
    parts: Map(),
    modules: Map(),
    contracts: Map(),
    batches: [],
    deliveries: [],
    approved: [],
  }

  for part in parts {
    terms = Terms {
      unit_cost: Yuan.units(rng.below(4)),
      lead_days: rng.below(4),
      pack_size: 1 + rng.below(4),
      last_order_date: if rng.below(3) == 0 { day(rng.below(4)) } else { none },
      cover_days: if rng.below(2) == 0 { CoverDays.of(1 + rng.below(5)) } else { none },
    }

    plan.parts[part] = Part { terms, stock: rng.below(16) }
  }

  for module in modules {
    plan.modules[module] = examples.made_of([("A", 1 + rng.below(2)), (pick(edit rng, parts), 1)])
  }

  for customer in customers {
    var required = List<(Code, Requirement)>()
    for module in modules { required.push((module, pick(edit rng, Requirement.all))) }
    plan.contracts[customer] = examples.contract_for(required)
  }

  for number in 0..rng.below(7) {
    plan.batches.push(
      batch(
        "{number}",
        pick(edit rng, modules),
        rng.below(days),
        1 + rng.below(3),
        pick(edit rng, customers),
      )
    )
  }

  plan.batches.sort_by(planned => planned.batch.date)
  for _ in 0..rng.below(6) {
    drawn = delivery(pick(edit rng, parts), rng.below(days), 1 + rng.below(6))
    add_delivery(edit plan, Delivery {
      ..drawn,
      is_placed: rng.below(2) == 0,
      new_purchase_for: if rng.below(2) == 0 { "begun" } else { none },
    })
  }

  plan
}

fn only_adds(changes: [Change], part: Code) -> Bool {
  changes_part(changes, part) and changes.all(change => change.remove?.part != part)
}

fn draw_changeover(edit rng: random.Rng, plan: Plan, earlier: [Text]) -> Candidate {
  var candidate = Candidate { changes: [], after: [], answers: Map(), lots: Map() }
  for _ in 0..=rng.below(2) {
    old_part = pick(edit rng, parts + ["A"])
    new_part = pick(edit rng, parts.filter(part => part != old_part))
    kind = rng.below(8)
    candidate.changes.push(Change {
      module: pick(edit rng, modules),
      remove: if kind == 0 { none } else { Fitting { part: old_part, quantity: 1 } },
      add: if kind == 1 { none } else { Fitting { part: new_part, quantity: 1 + rng.below(2) } },
    })
  }

  // One in three of its old parts was added by a changeover that has begun.
  old_parts = candidate.changes.filter_map(change => change.remove?.part)
  candidate.old_parts_with_buyer = old_parts.filter(part => {
    (rng.below(3) == 0 or plan.approved.any(other => only_adds(other.changes, part)))
      and plan.parts[part].terms.cover_days is not none
  })

  if not earlier.is_empty() and rng.below(3) == 0 { candidate.after.push(pick(edit rng, earlier)) }
  for customer in customers {
    if rng.below(5) == 0 { continue }
    candidate.lots[customer] = Lot {
      code: if rng.below(5) > 0 { "LOT" } else { "LATER" },
      is_from_earlier_release: rng.below(3) == 0,
    }

    candidate.answers[customer] = Answer {
      ..signed(),
      agrees: rng.below(5) > 0,
      samples: if rng.below(5) > 0 { "LOT" } else { none },
      from: if rng.below(4) == 0 { day(rng.below(days)) } else { none },
      modules: Frozen.of(if rng.below(4) == 0 { [pick(edit rng, modules)] } else { modules }),
    }
  }

  candidate
}

// `used_again` is what the same batches would take, if they were then built a second time.
data Lived { lowest: Int = 0, first_short: Text? = none, left: Int, used_again: Int = 0 }

// Receives each day's deliveries, and then builds its batches, changing the designs on the way.
fn live_through(plan: Plan, part: Code) -> Lived {
  var fitted = Map.of(modules, module => (module, Int(plan.modules[module].parts.get(part) else 0)))
  var lived = Lived { left: plan.parts[part].stock }
  for number in 0..days {
    for (_, arrival) in plan.deliveries {
      if arrival.part == part and arrival.date == day(number) { lived.left += arrival.quantity }
    }

    for at, planned in plan.batches {
      if planned.batch.date != day(number) { continue }
      for change in plan.approved
          .filter(other => other.start == at)
          .flat_map(other => copy other.changes) {
        if change.remove is some(out) and out.part == part { fitted[change.module] -= out.quantity }
        if change.add is some(into) and into.part == part { fitted[change.module] += into.quantity }
      }

      lived.left -= planned.batch.quantity * fitted[planned.batch.module]
      lived.lowest = min(lived.lowest, lived.left)
      if lived.left < 0 and lived.first_short is none { lived.first_short = planned.code }
    }
  }

  for planned in plan.batches {
    lived.used_again += planned.batch.quantity * fitted[planned.batch.module]
  }

  lived
}

fn with_start(plan: Plan, candidate: Candidate, start: Size, id: Str = "tried") -> Plan {
  Candidate { changes, after, answers, lots, .. } = candidate
  Plan {
    ..plan,
    approved: plan.approved + [Scheduled { id, start, changes, after, answers, lots }],
  }
}

fn add_order(edit plan: Plan, purchase: Purchase, new_purchase_for: Text?) {
  Purchase { part, needed_by, quantity, .. } = purchase
  add_delivery(edit plan, Delivery {
    part,
    date: needed_by,
    quantity,
    new_purchase_for,
    is_placed: false,
  })
}

fn with_purchases(take plan: Plan, start: Start) -> Plan {
  for purchase in start.choice.final_purchases { add_order(edit plan, purchase, none) }
  for purchase in start.choice.new_purchases.value { add_order(edit plan, purchase, "any") }
  plan
}

// Whether any one of the batches, built alone, leaves less of a part with the changeover than
// without.
fn takes_more(plan: Plan, candidate: Candidate, part: Code) -> Bool {
  plan.batches.any(planned => {
    alone = Plan { ..plan, batches: [planned], approved: [] }
    live_through(with_start(alone, candidate, 0), part).left < live_through(alone, part).left
  })
}

// The last day from today on that would bring an order by `due`.
fn last_day_to_order(terms: Terms, due: Date) -> Date? {
  day(today).through(day(days)).last_where(date => {
    date.day_number() + terms.lead_days <= due.day_number()
      and date <= (terms.last_order_date else date)
  })
}

fn will_come(plan: Plan, arrival: Delivery) -> Bool {
  arrival.is_placed or last_day_to_order(plan.parts[arrival.part].terms, arrival.date) is not none
}

fn changes_part(changes: [Change], part: Code) -> Bool {
  changes.any(change => change.remove?.part == part or change.add?.part == part)
}

// Whether a batch would lack one of a changeover's parts, with just the deliveries that will come.
fn really_runs_out(plan: Plan, candidate: Candidate, part: Code) -> Bool {
  coming = plan.deliveries.filter(((_, arrival)) => will_come(plan, arrival))
  changes_part(candidate.changes, part)
    and live_through(Plan { ..plan, deliveries: coming }, part).lowest < 0
}

fn late_orders_of(plan: Plan, candidate: Candidate, at: Size) -> List<Text> {
  changed = with_start(plan, candidate, at)
  late = plan.deliveries.filter(((_, arrival)) => {
    not will_come(plan, arrival) and really_runs_out(changed, candidate, arrival.part)
  })

  late.map(((code, _)) => code).sorted()
}

// Adds a pack at a time on the day of the first short batch, until none is short in the days of
// cover, and then goes on to the next.
fn new_purchases_of(take plan: Plan, part: Code) -> List<Purchase> {
  terms = copy plan.parts[part].terms
  cover_days = terms.cover_days else return []
  var bought = List<Purchase>()
  while live_through(plan, part).first_short is some(code) {
    due = plan.batches.first_where(planned => planned.code == code)?.batch.date
      else panic("it's planned")
    if not (bought.last() is some(last)
        and due.day_number() < last.needed_by.day_number() + cover_days) {
      order_by = last_day_to_order(terms, due) else return []
      bought.push(Purchase { part, quantity: terms.pack_size, cost: 0, order_by, needed_by: due })
    } else {
      bought[bought.size - 1].quantity += terms.pack_size
    }

    edit latest = bought[bought.size - 1]
    latest.cost = Yuan.units(latest.quantity * terms.unit_cost.units)
    add_delivery(edit plan, Delivery { part, date: latest.needed_by, quantity: terms.pack_size })
  }

  bought
}

// The plan once a part's new purchases have been worked out afresh. It's none if they stay.
fn afresh(plan: Plan, candidate: Candidate, part: Code) -> Plan? {
  if not candidate.old_parts_with_buyer.has(part) { return none }
  var fresh = copy plan
  fresh.deliveries.retain(((_, order)) => {
    order.part != part
      or order.is_placed
      or order.new_purchase_for is none
      or not will_come(plan, order)
  })

  for purchase in new_purchases_of(copy fresh, part) { add_order(edit fresh, purchase, "any") }
  if live_through(fresh, part).lowest < 0 { none } else { fresh }
}

// Returns how many parts would be left with more or fewer, once their orders were redone.
fn check_stock(plan: Plan, candidate: Candidate, at: Size, start: Start) -> Int {
  changed = with_start(plan, candidate, at)
  var scrap_value = 0, redone = 0, new_purchases = List<Purchase>()
  for part in parts {
    is_old = candidate.changes.any(change => change.remove?.part == part)
    if not is_old and not candidate.changes.any(change => change.add?.part == part) { continue }

    if not is_old { new_purchases += new_purchases_of(changed, part) }
    (unbought, bought) =
      (live_through(changed, part), live_through(with_purchases(changed, start), part))
    terms = plan.parts[part].terms
    can_order = is_old
      and not takes_more(plan, candidate, part)
      and day(today) <= (terms.last_order_date else day(today))
      and plan.batches.any(planned => {
        unbought.first_short == planned.code and day(today + terms.lead_days) <= planned.batch.date
      })

    purchase = start.choice.final_purchases.first_where(found => found.part == part)
    expect (purchase is not none) == can_order
    if purchase is some(order) {
      expect order.quantity % terms.pack_size == 0
      expect 0 <= order.quantity + unbought.lowest < terms.pack_size
      expect bought.lowest == 0
    }

    shortfall = start.obstacles.shortages.first_where(found => found.part == part)
    expect (shortfall?.units else 0) == -bought.lowest and shortfall?.batch == bought.first_short
    if not is_old { continue }
    var left = bought.left
    if purchase is none and afresh(changed, candidate, part) is some(fresh) {
      left = live_through(fresh, part).left
    }

    redone += Int(left != bought.left)
    scrap_value += max(left - bought.used_again, 0) * terms.unit_cost.units
  }

  expect start.choice.scrap_value.units == scrap_value
  expect start.choice.new_purchases.value == new_purchases.sorted_by(found => found.needed_by)
  redone
}

test "every start agrees with the model, and is offered exactly when it's safe" {
  var rng = random.new(1), approvals = 0, purchases = 0, dependents = 0, repeat_orders = 0
  var held_up = 0, redone = 0
  for _ in 0..4_000 {
    var plan = draw_plan(edit rng), earlier = List<Text>()
    for id in ["first", "second", "third", "fourth"] {
      candidate = draw_changeover(edit rng, plan, earlier)
      earlier.push(id)
      for part in parts {
        expect Forecast(plan, parts).project(part) == plan.project(part)
      }

      comparison = Comparison(plan, candidate, day(today))
      var sound_plans = List<Plan>()
      for at in comparison.ranking() {
        start = comparison.start_at(at)
        if start.obstacles.misfits.is_empty() { redone += check_stock(plan, candidate, at, start) }
        approved = with_purchases(with_start(plan, candidate, at, id), start)
        if start.is_possible() {
          expect parts.all(part => not really_runs_out(approved, candidate, part))
        }

        late_orders = late_orders_of(plan, candidate, at)
        keeps_promises = safety.find_breach(approved) is none
        is_ready = start.is_possible() and start.awaits.is_empty()
        expect start.obstacles.late_orders == late_orders
        expect is_ready == (keeps_promises and late_orders.is_empty())
        held_up += Int(keeps_promises and not is_ready)
        if not is_ready { continue }
        sound_plans.push(approved)
        approvals += 1
        purchases += start.choice.final_purchases.size
        repeat_orders += Int(start.choice.new_purchases.size > 1)
        dependents += candidate.after.size
      }

      if not sound_plans.is_empty() { plan = pick(edit rng, sound_plans) }
    }
  }

  // The factories aren't so hopeless that nothing was tried.
  expect approvals > 1_000 and purchases > 100 and dependents > 100 and repeat_orders > 100
  expect held_up > 100 and redone > 100
}
