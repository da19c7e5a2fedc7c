// Checks that orders are compared, approved and worked out afresh when they fill the deliveries.
// A changeover adds 50 parts that are each bought a day at a time, in a plan of 2,000 daily
// batches. That plan takes long to set up, so the stories share it, and each starts where the last
// one ended.
import json { Json }
import web
import ./driver { Change, Team, Terms, agree, call, day, timed }

const daily = Terms { unit_cost: 1, cover_days: 1 }

fn numbered(name: Str) -> List<Text> { List.filled_by(50, n => "{name}{n}") }

fn swap_all(old_parts: Str, new_parts: Str) -> List<Change> {
  List.filled_by(50, n => driver.swap("TH", "{old_parts}{n}", "{new_parts}{n}"))
}

// Putting the last batch again, as it was, has the orders worked out afresh.
fn replan(team: Team) { team.put_batch("B1999", "TH", 2 + 1_999, 100, ["CORE"]) }

data Order { code: Text, part: Text, quantity: Int }
data Orders is Json { items: List<Order> }

fn orders(team: Team) -> List<Order> { team.purchasing.get_json<Orders>("/orders").items }

fn set_up(team: Team) {
  for part in numbered("NEW") { team.put_part(part, daily) }
  for part in numbered("OLD") {
    team.put_part(part, Terms { unit_cost: 0 })
    team.put_stock(part, 1_000_000)
  }

  team.put_module("TH", numbered("OLD"))
  team.put_contract("CORE", ["TH"], "notice")
  for number in 0..2_000 { team.put_batch("B{number}", "TH", 2 + number, 100, ["CORE"]) }
}

// That's the most new purchases that a comparison can have.
fn compare_with_most_purchases(team: Team) {
  id = team.submit(swap_all("OLD", "NEW"))
  timed("compare starts", () => {
    reply =
      team.planner.request("/changeovers/{id}/starts?limit=1", web.Request { max_body: 20 << 20 })
    if json.parse(reply.body).at("starts").item(0).at("new_purchases").items().count() != 100_000 {
      panic("the first batch is best, and buys each part every day")
    }
  })
}

// Approves the changeover for the last 100 days, and returns its id.
fn fill_deliveries(team: Team) -> Text {
  var id = ""
  timed("submit, propose and sign twice", () => {
    id = team.approve(swap_all("OLD", "NEW"), "B1900")
  })

  timed("list the orders", () => {
    if orders(team).size != 5_000 { panic("there was just room to approve it") }
  })

  id
}

// Submits a second changeover, which swaps all 50 new parts for others, and returns its id.
fn compare_second_swap(team: Team) -> Text {
  for part in numbered("NEWER") { team.put_part(part, daily) }
  for part in numbered("NEW") {
    team.put_part(part, Terms { ..daily, last_order_date: day(-1) })
  }

  id = team.submit(swap_all("NEW", "NEWER"))
  timed("compare starts, with every order late", () => {
    starts = driver.get(team.planner, "/changeovers/{id}/starts?limit=2").at("starts")
    if starts.item(1).at("late_orders").items().count() != 5_000 {
      panic("only the first changeover's own start needs none of them")
    }
  })

  for part in numbered("NEW") { team.put_part(part, daily) }
  timed("compare starts, with every order to redo", () => {
    best = driver.get(team.planner, "/changeovers/{id}/starts?limit=1").at("starts").item(0)
    if best.at("batch").text() != "B1900" { panic("no order that would be dropped is scrap") }
  })

  id
}

// The second changeover has room for its orders only because it drops some of the first's, and it's
// a customer's answer that approves it.
fn approve_in_freed_room(team: Team, first: Str, second: Str) {
  core = team.representative("CORE")
  _ = agree(core, first, ["TH"])
  team.put_contract("CORE", ["TH"], "signature")
  _ = team.propose_and_sign(second, "B1950")
  timed("approve by an answer", () => { _ = agree(core, second, ["TH"]) })
  listed = orders(team)
  if listed.size != 5_000 or listed.count(order => order.part.starts_with("NEWER")) != 2_500 {
    panic("half of the orders should have made room for the second changeover's")
  }
}

// NEW0 goes to half as many orders, and other deliveries take the room. It can't go back until NEW1
// frees some.
fn keep_orders_until_there_is_room(team: Team) {
  team.put_part("NEW0", Terms { ..daily, cover_days: 2 })
  replan(team)
  for number in 0..50 {
    team.put_delivery("D{number}", "OLD0", on: 3_000, quantity: 1)
  }

  halved = orders(team)
  team.put_part("NEW0", daily)
  timed("put a batch, with no room", () => replan(team))
  if halved.size != 4_950 or orders(team) != halved { panic("the old orders should stay") }

  team.put_part("NEW1", Terms { ..daily, cover_days: 2 })
  replan(team)
  if orders(team).count(order => order.part == "NEW0") != 100 {
    panic("there was just room for them")
  }
}

fn replace_every_order(team: Team) {
  for part in numbered("NEW") { team.put_part(part, Terms { ..daily, pack_size: 102 }) }
  timed("put a batch, replacing every order", () => replan(team))
  if orders(team).count(order => order.quantity == 102) != 4_950 {
    panic("each part takes 99 packs")
  }
}

fn reopen(team: Team, id: Str) {
  _ = call(team.planner, "POST", "/changeovers/{id}/reopen", "")
}

fn drop_every_order(team: Team, id: Str) {
  timed("reopen", () => reopen(team, id))
  if not orders(team).is_empty() { panic("none was placed") }
}

fn main() {
  server = driver.start()
  team = driver.hire_team()
  set_up(team)
  compare_with_most_purchases(team)
  first = fill_deliveries(team)
  second = compare_second_swap(team)
  approve_in_freed_room(team, first, second)
  reopen(team, second)
  keep_orders_until_there_is_room(team)
  replace_every_order(team)
  drop_every_order(team, first)
  driver.stop(server)
}
