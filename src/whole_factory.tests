// Contracts, stock, deliveries, batches, samples, answers and several changeovers all change at
// random through the real server. The model in world.tests says which requests have to be refused,
// and that all of the others have to work.
import format { Flat }
import json { Json }
import random
import time { Date }
import server/scenarios { Reply, TestClient, wait }
import ./changeover { Change, Fitting }
import ./examples { day }
import ./factory { Batch, Code, Delivery, Requirement, Units }
import ./first_changed { FirstChanged }
import ./ordering
import ./scenes { Team, in_factory, ok, sign }
import ./supply { Scrap }
import ./world { Harm, Made, Said, Submitted, Supplier, World }

const parts: List<Code> = ["OLD", "NEW", "CHIP"]
const modules: List<Code> = ["M", "N"]
const customers: List<Code> = ["ACME", "BOLT", "CORE"]
const today = 20

// `seen` counts what has happened, to show that the runs get far enough.
data Run {
  team: Team,
  rng: random.Rng,
  buys_new_parts: Bool,
  world: World = World {},
  built: List<Made> = [],
  seen: Map<Text, Int> = Map(),
}

fn Run.pick<T: Copy>(edit self, choices: [T]) -> T { choices[@rng.below(choices.size)] }
fn Run.pick_date(edit self) -> Date { day(today + @pick([-1, 0, 9, 10, 11, 20])) }

// `wanted` is the world as it would be if the request were accepted.
fn Run.settle(edit self, reply: Reply, take wanted: World, refusal: Str = "breaks_changeover") {
  if wanted.harm() is some(harm) {
    expect reply.status() == 409 and reply.text_at("error") == refusal
    @seen.increment(harm.name)
  } else {
    ok(reply)
    @world = wanted
  }
}

// The same, for a request that has the new purchases worked out afresh.
fn Run.settle_and_follow(edit self, reply: Reply, take wanted: World) {
  before = copy wanted.deliveries
  wanted.follow_plan(day(today))
  if wanted.harm() is none {
    if before.keys().any(code => not wanted.deliveries.has(code)) { @seen.increment("dropped") }
    if wanted.deliveries.keys().any(code => not before.has(code)) { @seen.increment("added") }
    if wanted.deliveries.any((code, fresh) => not before.has(code) and wanted.is_for_begun(fresh)) {
      @seen.increment("added for a begun one")
    }

    if before.any((code, stale) => not wanted.deliveries.has(code) and wanted.is_for_begun(stale)) {
      @seen.increment("dropped for a begun one")
    }
  }

  @settle(reply, wanted)
  @name_purchases()
}

fn Run.put_batch(edit self, code: Str) {
  buyers = Set.of([@pick(customers), @pick(customers)]).keys()
  batch = Batch {
    module: @pick(modules),
    date: @pick_date(),
    quantity: @pick([10, 20, 30]),
    customers: buyers,
  }

  reply = @team.planner.put("/batches/{code}", json.encode(batch))
  if not buyers.all(customer => @world.required.has((customer, batch.module))) {
    expect reply.status() == 400
    return
  }

  var wanted = copy @world
  wanted.batches[code] = batch
  @settle_and_follow(reply, wanted)
}

fn Run.cancel_batch(edit self) {
  var wanted = copy @world
  code = @pick(wanted.batches.keys())
  _ = wanted.batches.swap_remove(code)
  @settle_and_follow(@team.planner.delete("/batches/{code}"), wanted)
}

fn Run.build(edit self, on: Int = today) {
  code = @world.in_order()[0]
  var wanted = copy @world
  made = wanted.make(code)
  reply = @team.planner.post("/batches/{code}/build", "")
  if @world.batches[code].date > day(on) {
    expect reply.text_at("error") == "too_early"
  } else if wanted.stock.any((_, units) => units < 0) {
    expect reply.text_at("error") == "too_few"
  } else {
    if reply.int_at("began.size") > 0 { @seen.increment("begun") }
    expect wanted.harm() is none
    @settle(reply, wanted)
    @built.push(made)
  }
}

fn Run.count_stock(edit self, part: Str) {
  var wanted = copy @world
  wanted.stock[part] = 10 * @rng.below(if @buys_new_parts { 12 } else { 30 })
  body = json.object().put("stock", wanted.stock[part]).finish()
  @settle(@team.purchasing.put("/parts/{part}/stock", body), wanted)
}

fn Run.put_terms(edit self, part: Code) {
  supplier = Supplier {
    lead_days: @pick([0, 0, 0, 10]),
    pack_size: @pick([10, 40]),
    cover_days: @pick<Int?>([none, 1, 2, 11, 12, 30]),
  }

  terms = json.object()
    .put("unit_cost", 2)
    .put("lead_days", supplier.lead_days)
    .put("pack_size", supplier.pack_size)
    .put("cover_days", supplier.cover_days)
  ok(@team.purchasing.put("/parts/{part}", terms.finish()))
  @world.suppliers[part] = supplier
}

fn Run.edit_delivery(edit self) {
  var wanted = copy @world
  code = @pick(wanted.deliveries.keys() + ["D1", "D2"])
  path = "/deliveries/{code}"
  reply = match (wanted.deliveries.swap_remove(code), @rng.below(3)) {
    (some(_), 0) => @team.purchasing.delete(path)
    (some(arrived), 1) => {
      wanted.stock[arrived.part] += arrived.quantity
      @team.purchasing.post("{path}/receive", "")
    }
    else => {
      (part, date, quantity) = (@pick(parts), @pick_date(), @pick<Units>([10, 80]))
      known = @world.deliveries.get(code) else Delivery { part, date, quantity }
      wanted.deliveries[code] = Delivery { ..known, part, date, quantity }
      @team.purchasing.put(path, scenes.delivery_body(part, "{date}", quantity))
    }
  }

  @settle(reply, wanted)
}

fn Run.place_order(edit self) {
  unplaced = @world.deliveries.keys().filter(code => not @world.deliveries[code].is_placed)
  if unplaced.is_empty() { return }
  code = @pick(unplaced)
  ok(@team.purchasing.post("/deliveries/{code}/place", ""))
  @world.deliveries[code].is_placed = true
}

fn Run.put_contract(edit self, customer: Str) {
  var wanted = copy @world, terms = Map<Text, Text>()
  wanted.required.retain((key, _) => key.0 != customer)
  for module in modules {
    if @rng.below(6) == 0 { continue }
    wanted.required[(customer, module)] = @pick(Requirement.all)
    terms[module] = wanted.required[(customer, module)].name
  }

  reply = @team.admin.put("/customers/{customer}", json.object().put("modules", terms).finish())
  if wanted.batches.any(
    (_, batch) => batch.customers.has(customer) and not terms.has(batch.module)
  ) {
    expect reply.text_at("error") == "has_batches"
  } else {
    @settle(reply, wanted)
  }
}

fn Run.submit(edit self) {
  var changeover = Submitted { changes: [] }
  for _ in 0..=@rng.below(3) {
    (old_part, kind) = (@pick(parts), @rng.below(6))
    new_part = @pick(parts.filter(part => part != old_part))
    changeover.changes.push(Change {
      module: @pick(modules),
      remove: if kind == 0 { none } else { Fitting { part: old_part, quantity: 1 } },
      add: if kind == 1 { none } else { Fitting { part: new_part, quantity: @pick([1, 2]) } },
    })
  }

  // Removing all of a part that an approved changeover adds relies on that one, declared or not.
  additions = @world.changeovers.values()
    .filter(other => other.stage is :approved(_))
    .flat_map(other => other.changes.filter(change => change.add is not none))
  if not additions.is_empty() and @rng.below(2) == 0 {
    Change { module, add, remove: _ } = @pick(additions)
    added = add else panic("it's an addition")
    quantity = added.quantity + (@world.fitted.get((module, added.part)) else 0)
    changeover.changes = [Change { module, remove: Fitting { part: added.part, quantity } }]
  }

  changeover.after = @world.changeovers.keys().filter(_ => @rng.below(4) == 0)
  body = json.object()
    .put("title", "Any")
    .put("changes", changeover.changes)
    .put("after", changeover.after)
  @world.changeovers[@team.engineer.post("/changeovers", body.finish()).text_at("id")] = changeover
}

// The modules in a customer's notice.
fn Run.shown(self, id: Str, customer: Str) -> List<Text> {
  @world.changeovers[id].changes
    .map(change => "{change.module}")
    .filter(module => @world.required.has((customer, module)))
}

fn Run.send_lot(edit self, id: Str, customer: Str) {
  lot = @pick(["L1", "L2", "L3"])
  body = json.object().put("lot", lot).finish()
  reply = @team.quality.put("/changeovers/{id}/samples/{customer}", body)
  if @shown(id, customer).is_empty() {
    expect reply.status() == 404
    return
  }

  var wanted = copy @world
  wanted.changeovers[id].last_lot[customer] = lot
  @settle(reply, wanted)
}

fn Run.person_at(self, customer: Str) -> TestClient {
  match customer {
    "ACME" => @team.acme
    "BOLT" => @team.bolt
    else => @team.core
  }
}

data SentAnswer is Json { agrees: Bool, modules: List<Text>, samples: Text?, from: Date? }

fn Run.answer(edit self, id: Str, customer: Str) {
  if not @world.changeovers[id].last_lot.has(customer) { @send_lot(id, customer) }
  shown = @shown(id, customer)
  said = Said {
    agrees: @rng.below(8) > 0,
    samples: if @rng.below(5) > 0 { @world.changeovers[id].last_lot.get(customer) } else { none },
    from: if @rng.below(3) == 0 { @pick_date() } else { none },
    modules: shown,
  }

  sent = SentAnswer {
    agrees: said.agrees,
    modules: said.modules,
    samples: said.samples,
    from: said.from,
  }

  reply = @person_at(customer).put("/notices/{id}/answer", json.encode(sent))
  if shown.is_empty() {
    expect reply.status() == 404
  } else if said.agrees
      and said.samples is none
      and shown.any(module => @world.required[(customer, module)] is :samples) {
    expect reply.text_at("error") == "needs_samples"
  } else {
    var wanted = copy @world
    wanted.changeovers[id].said[customer] = said
    @settle(reply, wanted, refusal: "consent_relied_on")
    if @world.changeovers[id].stage is :undecided and reply.text_at("status") == "approved" {
      @world = @as_proposed(id)
      @seen.increment("approved by an answer")
      @name_purchases()
    }
  }
}

data SeenPurchase is Json { part: Code, quantity: Units, needed_by: Date }

// The world as it would be if a changeover's proposal were approved.
fn Run.as_proposed(edit self, id: Str) -> World {
  report = @team.planner.get("/changeovers/{id}")
  var wanted = copy @world
  batch = report.text_at("proposal.choice.batch")
  expect not @world.needs_late_order(id, batch, day(today))
  wanted.changeovers[id].stage = :approved(batch)
  for bought in json.decode<List<SeenPurchase>>(report.json_at("proposal.choice.final_purchases")) {
    wanted.deliveries["unnamed-{bought.part}"] = Delivery {
      part: bought.part,
      date: bought.needed_by,
      quantity: bought.quantity,
      final_purchase_for: id,
      is_placed: false,
    }
  }

  for bought in json.decode<List<SeenPurchase>>(report.json_at("proposal.choice.new_purchases")) {
    wanted.deliveries["unnamed-{bought.part}-{bought.needed_by}"] = Delivery {
      part: bought.part,
      date: bought.needed_by,
      quantity: bought.quantity,
      new_purchase_for: id,
      is_placed: false,
    }
  }

  before = copy wanted.deliveries
  wanted.follow_approval(id, day(today))
  if wanted.deliveries != before { @seen.increment("redone for an approval") }

  // The scrap that's signed for is what the approval really leaves.
  scrap = json.decode<List<Scrap>>(report.json_at("proposal.choice.scrap"))
  for part in wanted.changeovers[id].changes.filter_map(change => change.remove?.part) {
    shown = scrap.first_where(found => found.part == part)?.quantity else 0
    expect shown == max(wanted.left_after_twice(part), 0)
  }

  wanted
}

data SavedDelivery is Json { code: Text, delivery: Flat<Delivery> }

// Gives the purchases the codes that the server chose. Its deliveries have to be the model's.
fn Run.name_purchases(edit self) {
  reply = @team.planner.get("/deliveries?limit=200")
  listed = json.decode<List<SavedDelivery>>(reply.json_at("items"))
  for saved in listed {
    delivery = saved.delivery.value
    if not @world.deliveries.has(saved.code) {
      name = @world.deliveries.keys()
        .first_where(code => code.starts_with("unnamed") and @world.deliveries[code] == delivery)
      _ = @world.deliveries.swap_remove(name else panic("the model has no such purchase"))
      @world.deliveries[saved.code] = delivery
      @seen.increment(
        if delivery.final_purchase_for is none { "new purchase" } else { "final purchase" }
      )
    }

    expect @world.deliveries[saved.code] == delivery
  }

  expect @world.deliveries.size == listed.size
}

fn Run.try_to_approve(edit self, id: Str) {
  code = @pick(@world.batches.keys())
  named = if @rng.below(2) == 0 { json.object().put("batch", code) } else { json.object() }
  proposed = @team.planner.post("/changeovers/{id}/proposal", named.finish())
  if proposed.status() != 200 {
    // This start needs no purchase unless it's short, so it has to do some harm, or else count on
    // an order that's late.
    var refused = copy @world
    refused.changeovers[id].stage = :approved(code)
    expect proposed.status() < 500
    expect refused.harm() is not none or @world.needs_late_order(id, code, day(today))
    return
  }

  wanted = @as_proposed(id)
  ok(sign(@team.quality, id, proposed.text_at("proposal.id")))
  status = sign(@team.purchasing, id, proposed.text_at("proposal.id")).text_at("status")
  if wanted.harm() is some(harm) {
    expect (harm is :no_consent | :old_samples) and status == "proposed"
  } else {
    expect status == "approved"
    @world = wanted
    @name_purchases()
  }
}

fn Run.reopen(edit self, id: Str) {
  var wanted = copy @world
  wanted.reopen(id)
  @settle_and_follow(@team.quality.post("/changeovers/{id}/reopen", ""), wanted)
}

fn Run.step(edit self, number: Int) {
  if number % 20 == 0 { @submit() }
  if @world.batches.size < 3 { return @put_batch("B{number}") }

  if number % (if @buys_new_parts { 12 } else { 3 }) == 0 { @place_order() }
  if @buys_new_parts and number % 5 == 0 { @put_terms(@pick(parts)) }
  id = @pick(@world.changeovers.keys())
  match (@rng.below(22), @world.changeovers[id].stage) {
    (0, _) => @put_batch("B{number}")
    (1..=2, _) => @put_batch(@pick(@world.batches.keys()))
    (3, _) => @cancel_batch()
    (4, _) => @build()
    (5..=6, _) => @count_stock(@pick(parts))
    (7, _) => @edit_delivery()
    (8, _) => @put_contract(@pick(customers))
    (9..=10, :approved(_)) => @reopen(id)
    (9..=14, :undecided) => @try_to_approve(id)
    (15..=16, _) => @send_lot(id, @pick(customers))
    else => @answer(id, @pick(customers))
  }
}

// The server's stock, designs and statuses are the model's, and they do no harm.
fn Run.audit(edit self) {
  expect @world.harm() is none
  (stock, designs) = (@team.planner.get("/parts"), @team.planner.get("/modules"))
  for at in 0..parts.size {
    expect stock.int_at("items.{at}.stock") == @world.stock[stock.text_at("items.{at}.code")]
  }

  for at, module in modules {
    design = json.decode<Map<Text, Int>>(designs.json_at("items.{at}.parts"))
    for part in parts {
      expect (design.get(part) else 0) == (@world.fitted.get((module, part)) else 0)
    }
  }

  listed = @team.planner.get("/changeovers")
  for at in 0..@world.changeovers.size {
    expect match (
      @world.changeovers[listed.text_at("items.{at}.id")].stage,
      listed.text_at("items.{at}.status"),
    ) {
      (:undecided, "open" | "proposed") | (:approved(_), "approved") | (:begun, "begun") => true
      else => false
    }
  }

  approved = @world.changeovers.values().filter(changeover => changeover.stage is :approved(_))
  if approved.size >= 2 and approved.any(changeover => changeover.changes.size >= 2) {
    @seen.increment("several changes in play")
  }
}

data SeenDelivery { code: Text }
data SeenInstruction { changeover: Text, still_to_arrive: List<SeenDelivery> }
data SeenInstructions is Json { items: List<SeenInstruction> }

fn Run.audit_instructions(edit self) {
  listed = json.decode<SeenInstructions>(@team.planner.get("/instructions").body).items
  expect listed.map(instruction => copy instruction.changeover).sorted()
    == @world.changeovers.keys().filter(id => @world.has_instruction(id)).sorted()
  for instruction in listed {
    if @world.changeovers[instruction.changeover].stage is :begun {
      @seen.increment("begun with a purchase")
    }

    codes = @world.still_to_arrive(instruction.changeover)
    expect instruction.still_to_arrive.map(delivery => copy delivery.code) == codes
    if codes.any(code => @world.deliveries[code].final_purchase_for != instruction.changeover) {
      @seen.increment("another's purchase")
    }
  }
}

fn Run.audit_orders(edit self) {
  listed = ordering.orders(@team)
  expect listed.map(order => copy order.code) == @world.orders()
  for order in listed {
    expect order.order_by == @world.order_by(@world.deliveries[order.code])
    expect order.is_late == (order.order_by < day(today))
    if order.new_purchase_for is none { continue }
    if order.is_late { @seen.increment("late") }
    if @world.is_for_begun(@world.deliveries[order.code]) {
      @seen.increment("begun with a new purchase")
    }
  }

  if listed.any(order => order.is_late) { @audit_late_orders() }
}

fn Run.audit_late_orders(edit self) {
  for id in @world.changeovers.keys() {
    if @world.changeovers[id].stage is not :undecided { continue }
    for start in scenes.starts_of(@team, id) {
      is_held_up = @world.needs_late_order(id, start.choice.value.batch, day(today))
      expect start.obstacles.value.late_orders.is_empty() != is_held_up
      if is_held_up { @seen.increment("held up by a late order") }
    }
  }
}

data SeenNotice is Json { id: Text, first_changed: List<FirstChanged> }

fn Run.audit_notices(edit self, customer: Str) {
  made = @built + @world.still_to_make()
  reply = @person_at(customer).get("/notices")
  for notice in json.decode<List<SeenNotice>>(reply.json_at("items")) {
    shown = modules.filter(module => @shown(notice.id, customer).has(module))
    expect notice.first_changed
      == shown.filter_map(module => @world.first_changed(made, notice.id, customer, module))
    for entry in notice.first_changed {
      @seen.increment(if entry.is_built { "built entry" } else { "planned entry" })
      first =
        made.first_where(it => it.batch.module == entry.module and it.changeovers.has(notice.id))
      if first?.code != entry.batch { @seen.increment("another's batch came first") }
    }
  }
}

// Builds what it can on the last day before any final purchase could have been due.
fn Run.finish(edit self) {
  wait(24h * 9)
  for _ in 0..@world.batches.size {
    @build(on: today + 9)
    @audit_instructions()
  }

  for customer in customers { @audit_notices(customer) }
}

fn Run.set_up(edit self) {
  for code in ["B1", "B2", "B3", "B4"] { ok(@team.planner.delete("/batches/{code}")) }
  for module in modules {
    // With one of a part, a second removal relies on an addition between, declared or not.
    design = Map.of(parts, part => ("{part}", @pick([1, 1, 2])))
    ok(@team.engineer.put("/modules/{module}", json.object().put("parts", design).finish()))
    for part, count in design { @world.fitted[(module, part)] = count }
  }

  for part in parts {
    @count_stock(part)
    @world.suppliers[part] = Supplier { lead_days: 10, pack_size: 40, cover_days: none }
    if @buys_new_parts { @put_terms(part) }
  }

  for customer in customers { @put_contract(customer) }
  @submit()
  wait(24h * today)
}

// Returns how often each event happened.
fn run_factories(count: Int, buys_new_parts: Bool) -> Map<Text, Int> {
  var seen = Map<Text, Int>()
  for seed in 0..count {
    in_factory(team => {
      var run = Run { team, rng: random.new(seed), buys_new_parts, seen }
      run.set_up()
      for number in 10..130 {
        run.step(number)
        run.audit()
        run.audit_instructions()
        run.audit_orders()
        run.audit_notices(customers[number % customers.size])
      }

      run.finish()
      seen = run.seen
    })
  }

  seen
}

test "a request is refused exactly when it would break a promise, with everything in play"
    with scenarios {
  set_time_limit(40m)
  seen = run_factories(220, buys_new_parts: false)

  // The factories were busy enough to put each promise at risk, in each way.
  for harm in Harm.all { expect (seen.get(harm.name) else 0) >= 10 }
  for event in [
    "begun",
    "final purchase",
    "another's purchase",
    "begun with a purchase",
    "approved by an answer",
    "several changes in play",
    "built entry",
    "planned entry",
    "another's batch came first",
  ] {
    expect (seen.get(event) else 0) >= 10
  }
}

test "the new purchases follow the plan as the model's do, with everything in play" with scenarios {
  set_time_limit(40m)
  seen = run_factories(120, buys_new_parts: true)
  for event in [
    "new purchase",
    "added",
    "dropped",
    "late",
    "begun with a new purchase",
    "added for a begun one",
    "dropped for a begun one",
    "redone for an approval",
    "held up by a late order",
  ] {
    expect (seen.get(event) else 0) >= 10
  }
}
