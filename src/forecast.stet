// Projects the stock of many parts at once. `Plan.project` looks a part up for every batch, which
// takes seconds if it's done for each of 20,000.
import ./factory { Code, Delivery }
import ./plan { Plan }

// From the batch at `start`, each `module` takes `count` more of some part.
data Use { start: Size, module: Text, count: Int }

pub type Forecast {
  plan: read Plan,
  positions: Map<Text, List<Size>>,  // of each module's batches
  uses_of: Map<Code, List<Use>>,
  deliveries_of: Map<Code, List<Delivery>>,
}

pub fn Forecast.new(plan: Plan, parts: [Code]) -> Forecast {
  var positions = Map<Text, List<Size>>()
  for at, planned in plan.batches { positions.get_or_insert(planned.batch.module, []).push(at) }

  var uses_of = Map.of(parts, part => (part, List<Use>()))
  for module, design in plan.modules {
    if not positions.has(module) { continue }
    for part, count in design.parts {
      if edit uses_of.get(part) is some(found) { found.push(Use { start: 0, module, count }) }
    }
  }

  for scheduled in plan.approved {
    for change in scheduled.changes {
      if not positions.has(change.module) { continue }
      for part in change.parts() {
        edit found = uses_of.get(part) else continue
        found.push(Use { start: scheduled.start, module: change.module, count: change.extra(part) })
      }
    }
  }

  var deliveries_of = Map.of(parts, part => (part, List<Delivery>()))
  for (_, delivery) in plan.deliveries {
    if edit deliveries_of.get(delivery.part) is some(found) { found.push(delivery) }
  }

  Forecast { plan, positions, uses_of, deliveries_of }
}

// The stock just after each batch, of one of the parts that it was made for.
pub fn Forecast.project(self, part: Str) -> List<Int> {
  // This has how each batch alters the stock, until it's added up.
  var levels = List.filled(@plan.batches.size, 0)
  for used in @uses_of[part] {
    for at in @positions[used.module] {
      if at >= used.start { levels[at] -= @plan.batches[at].batch.quantity * used.count }
    }
  }

  for delivery in @deliveries_of[part] {
    first = @plan.batches.partition_point(planned => planned.batch.date < delivery.date)
    if first < levels.size { levels[first] += delivery.quantity }
  }

  var stock = Int(@plan.parts[part].stock)
  for edit level in levels {
    stock += level
    level = stock
  }

  levels
}
