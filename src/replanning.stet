// Keeps the new purchases that haven't been placed in step with the plan.
import time { Date }
import server/saved_state { Tx }
import ./approval
import ./buying { Need }
import ./changeover { Change }
import ./factory { Code, Delivery }
import ./forecast { Forecast }
import ./plan { Plan }
import ./shortcut
import ./state { State }

// What has to change in one part's purchases. `dropped` has the codes of deliveries, and `buyer` is
// the changeover that the `added` ones are for.
data Revision { part: Code, buyer: Text, dropped: List<Text>, added: List<Need> }

// Works out afresh the purchases of each part that an approved or begun changeover may buy as new.
// A part keeps its old ones if the fresh ones can't all be made, or there's no room for them.
pub fn follow_plan(edit state: State, edit tx: Tx) {
  claim shortcut.is_edit_of(state, old state) and state.has_same_placed(old state)

  for revision in revisions_in(state, factory.date_at(tx.now)) {
    for code in revision.dropped { state.deliveries.remove(code) }
    for need in revision.added {
      approval.add_new_purchase(edit state, edit tx, revision.buyer, revision.part, need)
    }
  }
}

spec fn are_unplaced(codes: [Text], state: State) -> Bool {
  every code in codes { state.deliveries.row(code)?.is_placed == false }
}

fn revisions_in(state: State, today: Date) -> List<Revision> {
  claim every revision in result { are_unplaced(revision.dropped, state) }

  // Gathering a large plan takes time, so that's skipped if there's nothing to buy.
  if state.begun_buyers().is_empty()
      and state.with_status(:approved).all(((_, row)) => new_parts(state, row.changes).is_empty()) {
    return []
  }

  replaceable =
    state.deliveries.all().to_list().filter(((_, delivery)) => may_replace(state, delivery, today))
  var plan = state.plan()
  plan.deliveries.retain(((_, delivery)) => not may_replace(state, delivery, today))
  prove every (code, _) in replaceable { state.deliveries.row(code)?.is_placed == false }
  buyers = buyers_in(state, plan)
  forecast = Forecast(plan, buyers.keys())
  var old_counts = Map<Code, Int>()
  for (_, delivery) in replaceable { old_counts.increment(delivery.part) }

  // There can be millions of needs, so they're only counted until it's known which have room.
  var growths = List<(Int, Code)>()
  for part, _ in buyers {
    count = needs_of(part, forecast, plan, today)?.size else continue
    old_count = old_counts.get(part) else 0
    if count > 0 or old_count > 0 { growths.push((count - old_count, part)) }
  }

  // Those that free some room go first, since another part may need it.
  var revisions = List<Revision>(), grown = 0
  for (growth, part) in growths.sorted() {
    grown += growth
    if growth > 0 and not state.has_room_for_deliveries(grown) { break }
    needs = needs_of(part, forecast, plan, today) else panic("they were counted")
    revisions.push(revise(part, buyers[part], replaceable, needs))
  }

  revisions
}

fn needs_of(part: Str, forecast: Forecast, plan: Plan, today: Date) -> List<Need>? {
  buying.needs(forecast.project(part), plan.batches, plan.parts[part].terms, today)
}

fn new_parts(state: State, changes: [Change]) -> List<Code> {
  added = changes.filter_map(change => change.add?.part)
  added.filter(part => buying.may_buy_as_new(changes, part, state.terms_of(part)))
}

// For each part, the first to start of the changeovers that may buy it, and then the lowest id. All
// of those that have begun count as starting first.
fn buyers_in(state: State, plan: Plan) -> Map<Code, Text> {
  var buyers = state.begun_buyers()
  for scheduled in plan.approved.sorted_by(scheduled => (scheduled.start, scheduled.id[..])) {
    for part in new_parts(state, scheduled.changes) {
      if not buyers.has(part) { buyers[part] = scheduled.id }
    }
  }

  buyers
}

fn may_replace(state: State, delivery: Delivery, today: Date) -> Bool {
  delivery.new_purchase_for is not none
    and not delivery.is_placed
    and not state.terms_of(delivery.part).is_late(delivery.date, today)
}

// For each need, it keeps the first of the part's purchases that has the same date and quantity.
fn revise(part: Code, buyer: Str, replaceable: [(Text, Delivery)], needs: [Need]) -> Revision {
  claim every code in result.dropped {
    any (found, _) in replaceable { found == code }
  }

  var unmet = Set.of(needs), dropped = List<Text>()
  for (code, delivery) in replaceable {
    if delivery.part != part { continue }
    is_kept = unmet.swap_remove(Need { date: delivery.date, quantity: delivery.quantity })
    if not is_kept { dropped.push(code) }
  }

  Revision { part, buyer, dropped, added: needs.filter(need => unmet.has(need)) }
}
