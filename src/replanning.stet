// Keeps the new purchases that haven't been placed in step with the plan.
import time { Date }
import server/saved_state { Tx }
import ./buyers
import ./buying { Need }
import ./factory { Code, Delivery }
import ./forecast { Forecast }
import ./orders
import ./plan { Plan }
import ./quotas
import ./shortcut
import ./state { State }

// What has to change in one part's purchases. `dropped` has the codes of deliveries, and `buyer` is
// the changeover that the `added` ones are for.
data Reorder { part: Code, buyer: Text, dropped: List<Text>, added: List<Need> }

// Works out afresh the purchases of each part that an approved or begun changeover may buy as new,
// or of `only` some of those. A part keeps its old ones if the fresh ones can't all be made, or
// there's no room for them.
pub fn follow_plan(edit state: State, edit tx: Tx, only: [Code]? = none) {
  claim shortcut.is_edit_of(state, old state) and state.has_same_placed(old state)

  for reorder in reorders_in(state, factory.date_at(tx.now), only) {
    for code in reorder.dropped { state.deliveries.remove(code) }
    for need in reorder.added {
      orders.add(edit state, edit tx, :new, reorder.buyer, reorder.part, need.date, need.quantity)
    }
  }
}

// How many fewer deliveries there would be for the parts whose fresh purchases take less room.
pub fn room_freed(state: State, today: Date, parts: [Code]) -> Int {
  reorders_in(state, today, parts).sum(it => max(it.dropped.size - it.added.size, 0))
}

spec fn are_unplaced(codes: [Text], state: State) -> Bool {
  every code in codes { state.deliveries.row(code)?.is_placed == false }
}

fn reorders_in(state: State, today: Date, only: [Code]?) -> List<Reorder> {
  claim every reorder in result { are_unplaced(reorder.dropped, state) }

  buyer_of = if only is some(parts) { buyers.of(state, parts) } else { buyers.of_all_parts(state) }

  // Gathering a large plan takes time, so that's skipped if there's nothing to buy.
  if buyer_of.is_empty() { return [] }

  replaceable =
    state.deliveries.all().to_list().filter(((_, delivery)) => may_replace(state, delivery, today))
  var plan = state.plan()
  plan.deliveries.retain(((_, delivery)) => not may_replace(state, delivery, today))
  prove every (code, _) in replaceable { state.deliveries.row(code)?.is_placed == false }
  forecast = Forecast(plan, buyer_of.keys())
  var old_counts = Map<Code, Int>()
  for (_, delivery) in replaceable { old_counts.increment(delivery.part) }

  // There can be millions of needs, so they're only counted until it's known which have room.
  var growths = List<(Int, Code)>()
  for part, _ in buyer_of {
    count = needs_of(part, forecast, plan, today)?.size else continue
    old_count = old_counts.get(part) else 0
    if count > 0 or old_count > 0 { growths.push((count - old_count, part)) }
  }

  // Those that free some room go first, since another part may need it.
  var reorders = List<Reorder>(), grown = 0
  for (growth, part) in growths.sorted() {
    grown += growth
    if growth > 0 and not quotas.allow_more_deliveries(state, grown) { break }
    needs = needs_of(part, forecast, plan, today) else panic("they were counted")
    reorders.push(reorder_for(part, buyer_of[part], replaceable, needs))
  }

  reorders
}

fn needs_of(part: Str, forecast: Forecast, plan: Plan, today: Date) -> List<Need>? {
  buying.needs(forecast.project(part), plan.batches, plan.parts[part].terms, today)
}

fn may_replace(state: State, delivery: Delivery, today: Date) -> Bool {
  delivery.is_replaceable(state.terms_of(delivery.part), today)
}

// For each need, it keeps the first of the part's purchases that has the same date and quantity.
fn reorder_for(part: Code, buyer: Str, replaceable: [(Text, Delivery)], needs: [Need]) -> Reorder {
  claim every code in result.dropped {
    any (found, _) in replaceable { found == code }
  }

  var unmet = Set.of(needs), dropped = List<Text>()
  for (code, delivery) in replaceable {
    if delivery.part != part { continue }
    is_kept = unmet.swap_remove(Need { date: delivery.date, quantity: delivery.quantity })
    if not is_kept { dropped.push(code) }
  }

  Reorder { part, buyer, dropped, added: needs.filter(need => unmet.has(need)) }
}
