// A plain model of the factory, written from SPEC.md and NOTES.md. It shares no logic with the
// server, and finds a broken promise by building the batches one by one. whole_factory.tests drives
// it.
import time { Date }
import ./changeover { Change }
import ./examples { day, swap }
import ./factory { Batch, Code, Delivery, Requirement, Units }
import ./first_changed { FirstChanged }

pub data Said { agrees: Bool, samples: Text?, from: Date?, modules: List<Text> }
pub type Stage = undecided | approved(Text) | begun  // An approved one has its first batch.

pub data Submitted {
  changes: List<Change>,
  after: List<Text> = [],
  stage: Stage = :undecided,
  said: Map<Text, Said> = Map(),      // by customer
  last_lot: Map<Text, Text> = Map(),  // the same
}

pub data Supplier { lead_days: Int, pack_size: Units, cover_days: Int? }

pub data World {
  stock: Map<Text, Int> = Map(),
  suppliers: Map<Code, Supplier> = Map(),            // by part
  fitted: Map<(Text, Text), Int> = Map(),            // by module and part
  required: Map<(Text, Text), Requirement> = Map(),  // by customer and module
  batches: Map<Text, Batch> = Map(),
  deliveries: Map<Text, Delivery> = Map(),
  changeovers: Map<Text, Submitted> = Map(),
}

pub type Harm = no_start | out_of_order | misfit | no_consent | old_samples | too_soon | shortage

pub fn World.in_order(self) -> List<Text> {
  @batches.keys().sorted().sorted_by(code => @batches[code].date)
}

// Begins the changeovers that start with this batch, and takes its parts from stock.
pub fn World.build(edit self, code: Str) {
  batch = @batches.swap_remove(code) else panic("it's planned")
  for id in @changeovers.keys() {
    if @changeovers[id].stage != :approved(code) { continue }
    @changeovers[id].stage = :begun
    for change in copy @changeovers[id].changes {
      if change.remove is some(out) {
        @fitted.get_or_insert((change.module, out.part), 0) -= out.quantity
      }

      if change.add is some(into) {
        @fitted.get_or_insert((change.module, into.part), 0) += into.quantity
      }
    }
  }

  for (module, part), count in @fitted {
    if module == batch.module { @stock[part] -= batch.quantity * count }
  }
}

pub fn World.reopen(edit self, id: Str) {
  @changeovers[id].stage = :undecided
  @deliveries.retain((_, delivery) => {
    delivery.is_placed or (delivery.final_purchase_for != id and delivery.new_purchase_for != id)
  })
}

pub fn World.order_by(self, delivery: Delivery) -> Date {
  delivery.date.plus_days(-@suppliers[delivery.part].lead_days) else panic("that's a date")
}

// The codes of the unplaced deliveries, in order.
pub fn World.orders(self) -> List<Text> {
  codes = @deliveries.keys().filter(code => not @deliveries[code].is_placed)
  codes.sorted().sorted_by(code => @order_by(@deliveries[code]))
}

pub fn World.is_for_begun(self, delivery: Delivery) -> Bool {
  delivery.new_purchase_for is some(id) and @changeovers[id].stage is :begun
}

// The date of the first batch that's short of a part.
fn World.first_short(self, part: Str) -> Date? {
  var future = copy self
  for code in @in_order() {
    future.build(code)
    date = @batches[code].date
    arrived =
      @deliveries.values().filter(delivery => delivery.part == part and delivery.date <= date)
    if future.stock[part] + arrived.sum(delivery => Int(delivery.quantity)) < 0 { return date }
  }

  none
}

// Whether a changeover that started with this batch would count on an order that's too late to
// place, for a part that it removes or adds.
pub fn World.needs_late_order(self, id: Str, batch: Str, today: Date) -> Bool {
  var future = copy self
  future.changeovers[id].stage = :approved(batch)
  future.deliveries.retain((_, delivery) => delivery.is_placed or @order_by(delivery) >= today)
  @deliveries.any((code, late) => {
    not future.deliveries.has(code)
      and @changeovers[id].changes.any(change => {
        change.remove?.part == late.part or change.add?.part == late.part
      })
      and future.first_short(late.part) is not none
  })
}

// The changeover that a part's fresh purchases are for.
fn World.buyer_of(self, part: Str) -> Text? {
  for stage in [Stage.begun] + @in_order().map(code => Stage.approved(code)) {
    for id in @changeovers.keys().sorted() {
      changes = @changeovers[id].changes
      if @changeovers[id].stage == stage
          and changes.any(change => change.add?.part == part)
          and changes.all(change => change.remove?.part != part) {
        return id
      }
    }
  }

  none
}

// The world with a part's new purchases made afresh, a pack at a time, unless that can't be done.
fn World.with_fresh_purchases(self, part: Code, today: Date) -> World? {
  (buyer, supplier) = (try @buyer_of(part), @suppliers[part])
  cover_days = try supplier.cover_days
  replaced = @deliveries.keys().sorted().filter(code => {
    delivery = @deliveries[code]
    delivery.new_purchase_for is not none
      and delivery.part == part
      and not delivery.is_placed
      and @order_by(delivery) >= today
  })

  var fresh = copy self, names = List<Text>()
  for code in replaced { _ = fresh.deliveries.swap_remove(code) }
  while fresh.first_short(part) is some(date) {
    if names.last() is some(name)
        and date.day_number() < fresh.deliveries[name].date.day_number() + cover_days {
      fresh.deliveries[name].quantity += supplier.pack_size
      continue
    }

    quantity = supplier.pack_size
    order = Delivery { part, date, quantity, new_purchase_for: buyer, is_placed: false }
    if @order_by(order) < today { return none }
    names.push("unnamed-{part}-{date}")
    fresh.deliveries["unnamed-{part}-{date}"] = order
  }

  for name in names {
    Delivery { date, quantity, .. } = copy fresh.deliveries[name]
    kept = replaced.first_where(code => {
      @deliveries[code].date == date and @deliveries[code].quantity == quantity
    }) else continue

    _ = fresh.deliveries.swap_remove(name)
    fresh.deliveries[kept] = @deliveries[kept]
  }

  fresh
}

// A purchase that's added has a made-up code, which starts with "unnamed".
pub fn World.follow_plan(edit self, today: Date) {
  for part in @suppliers.keys() {
    if @with_fresh_purchases(part, today) is some(fresh) { self = fresh }
  }
}

// An approval does the same for each part that it removes and makes no final purchase of.
pub fn World.follow_approval(edit self, id: Str, today: Date) {
  for part in Set.of(@changeovers[id].changes.filter_map(change => change.remove?.part)) {
    if @deliveries.has("unnamed-{part}") { continue }
    if @with_fresh_purchases(part, today) is some(fresh) { self = fresh }
  }
}

// What would be left of a part if every batch were built, and then built again.
pub fn World.left_after_twice(self, part: Str) -> Int {
  var future = copy self
  for code in @in_order() { future.build(code) }
  for _, batch in @batches {
    future.stock[part] -= batch.quantity * (future.fitted.get((batch.module, part)) else 0)
  }

  arriving = @deliveries.values().filter(delivery => delivery.part == part)
  future.stock[part] + arriving.sum(delivery => Int(delivery.quantity))
}

fn World.harm_to(self, customer: Str, batch: Batch, changeover: Submitted) -> Harm? {
  requirement = @required[(customer, batch.module)]
  if requirement is :notice { return none }
  said = changeover.said.get(customer) else return :no_consent
  if not said.agrees or not said.modules.has(batch.module) { return :no_consent }
  if requirement is :samples {
    approved = said.samples else return :no_consent
    if approved != changeover.last_lot[customer] { return :old_samples }
  }

  if said.from is some(first_day) and batch.date < first_day { :too_soon } else { none }
}

// The first harm that would come of building the plan as it stands.
pub fn World.harm(self) -> Harm? {
  var guarded = Set<Text>()
  for _, changeover in @changeovers {
    :approved(code) = changeover.stage else continue
    first = @batches.get(code) else return :no_start
    if not changeover.changes.any(change => change.module == first.module) { return :no_start }
    for change in changeover.changes {
      for fitting in [change.remove, change.add] { guarded.add(fitting?.part else continue) }
    }
  }

  var future = copy self
  for code in @in_order() {
    batch = @batches[code]
    future.build(code)
    if future.fitted.any((_, count) => count < 0) { return :misfit }
    for _, changeover in future.changeovers {
      if changeover.stage is not :begun { continue }
      if changeover.after.any(id => future.changeovers[id].stage is not :begun) {
        return :out_of_order
      }

      if not changeover.changes.any(change => change.module == batch.module) { continue }
      for customer in batch.customers {
        if @harm_to(customer, batch, changeover) is some(harm) { return harm }
      }
    }

    for part in guarded {
      arrived = @deliveries.values()
        .filter(delivery => delivery.part == part and delivery.date <= batch.date)
      if future.stock[part] + arrived.sum(delivery => Int(delivery.quantity)) < 0 {
        return :shortage
      }
    }
  }

  none
}

pub fn World.has_instruction(self, id: Str) -> Bool {
  match @changeovers[id].stage {
    :undecided => false
    :approved(_) => true
    :begun => @deliveries.any((_, delivery) => delivery.final_purchase_for == id)
  }
}

// The codes of the deliveries that a changeover's instruction has to show, in order.
pub fn World.still_to_arrive(self, id: Str) -> List<Text> {
  old_parts = @changeovers[id].changes.filter_map(change => change.remove?.part)
  codes = @deliveries.keys().filter(code => {
    buyer = @deliveries[code].final_purchase_for else return false
    buyer == id or old_parts.has(@deliveries[code].part)
  })

  codes.sorted().sorted_by(code => @deliveries[code].date)
}

// `changeovers` has the ids of those that have begun by the time that the batch is made.
pub data Made { code: Text, batch: Batch, changeovers: List<Text> }

pub fn World.make(edit self, code: Str) -> Made {
  batch = copy @batches[code]
  @build(code)
  Made {
    code,
    batch,
    changeovers: @changeovers.keys().filter(id => @changeovers[id].stage is :begun),
  }
}

// The planned batches as they'd be made.
pub fn World.still_to_make(self) -> List<Made> {
  var future = copy self, made = List<Made>()
  for code in @in_order() { made.push(future.make(code)) }
  made
}

// The entry for a module in a customer's notice. `made` has the built batches in the order that
// they were built, and then the planned ones.
pub fn World.first_changed(
  self,
  made: [Made],
  id: Str,
  customer: Str,
  module: Code,
) -> FirstChanged? {
  Made { code, batch, .. } = try made.first_where(it => {
    it.batch.module == module and it.batch.customers.has(customer) and it.changeovers.has(id)
  })

  FirstChanged { module, batch: code, date: batch.date, is_built: not @batches.has(code) }
}

test "the model notices each kind of harm" {
  var world = World {}
  world.stock = Map.of_pairs([("OLD", 0), ("NEW", 9)])
  world.required[("ACME", "TH")] = :signature
  world.changeovers["first"] = Submitted {
    changes: [swap("TH", "OLD", "NEW")],
    stage: :approved("B1"),
    after: ["other"],
  }

  world.changeovers["other"] = Submitted { changes: [] }
  expect world.harm() == :no_start
  world.batches["B1"] = Batch { module: "TH", date: day(5), quantity: 10, customers: ["ACME"] }
  expect world.harm() == :misfit
  world.fitted[("TH", "OLD")] = 1
  expect world.harm() == :out_of_order
  world.changeovers["other"].stage = :begun
  expect world.harm() == :no_consent
  world.changeovers["first"].said["ACME"] = Said {
    agrees: true,
    samples: "L1",
    from: day(6),
    modules: ["TH"],
  }

  expect world.harm() == :too_soon
  world.required[("ACME", "TH")] = :samples
  world.changeovers["first"].last_lot["ACME"] = "L2"
  expect world.harm() == :old_samples
  world.changeovers["first"].last_lot["ACME"] = "L1"
  world.batches["B1"].date = day(6)
  expect world.harm() == :shortage
  world.deliveries["D1"] = examples.delivery("NEW", 6, 1)
  expect world.harm() is none
}
