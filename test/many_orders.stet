// A changeover adds 50 parts that are each bought a day at a time, in a plan of 2,000 daily
// batches. That's the most new purchases that a comparison can have, and its last 100 days fill the
// deliveries. A second changeover then swaps all 50 for others.
import json { Json }
import web
import ./driver { Change, Team, Terms, agree, call, day, timed }

const daily = Terms { unit_cost: 1, cover_days: 1 }

fn numbered(name: Str) -> List<Text> { List.filled_by(50, n => "{name}{n}") }

fn swap_all(old_parts: Str, new_parts: Str) -> List<Change> {
  List.filled_by(50, n => driver.swap("TH", "{old_parts}{n}", "{new_parts}{n}"))
}

// Putting the last batch again, as it was, has the orders worked out afresh.
fn replan(team: Team) { team.put_batch("B1999", "TH", 2 + 1_999, 100, ["CORE"]) }

data Order { code: Text, part: Text, quantity: Int }
data Orders is Json { items: List<Order> }

fn orders(team: Team) -> List<Order> { team.purchasing.get_json<Orders>("/orders").items }

fn set_up(team: Team) {
  for part in numbered("NEW") { team.put_part(part, daily) }
  for part in numbered("OLD") {
    team.put_part(part, Terms { unit_cost: 0 })
    team.put_stock(part, 1_000_000)
  }

  team.put_module("TH", numbered("OLD"))
  team.put_contract("CORE", ["TH"], "notice")
  for number in 0..2_000 { team.put_batch("B{number}", "TH", 2 + number, 100, ["CORE"]) }
}

// The deliveries are full of the first changeover's orders. The second has room for its own only
// because it drops those, and it's a customer's answer that approves it.
fn replace_new_parts(team: Team, first: Str) {
  for part in numbered("NEWER") { team.put_part(part, daily) }
  for part in numbered("NEW") {
    team.put_part(part, Terms { ..daily, last_order_date: day(-1) })
  }

  id = team.submit(swap_all("NEW", "NEWER"))
  timed("compare starts, with every order late", () => {
    starts = driver.get(team.planner, "/changeovers/{id}/starts?limit=2").at("starts")
    if starts.item(1).at("late_orders").items().count() != 5_000 {
      panic("only the first changeover's own start needs none of them")
    }
  })

  for part in numbered("NEW") { team.put_part(part, daily) }
  timed("compare starts, with every order to redo", () => {
    best = driver.get(team.planner, "/changeovers/{id}/starts?limit=1").at("starts").item(0)
    if best.at("batch").text() != "B1900" { panic("no order that would be dropped is scrap") }
  })

  core = team.representative("CORE")
  _ = agree(core, first, ["TH"])
  team.put_contract("CORE", ["TH"], "signature")
  _ = team.propose_and_sign(id, "B1950")
  timed("approve by an answer", () => { _ = agree(core, id, ["TH"]) })
  listed = orders(team)
  if listed.size != 5_000 or listed.count(order => order.part.starts_with("NEWER")) != 2_500 {
    panic("half of the orders should have made room for the second changeover's")
  }

  _ = call(team.planner, "POST", "/changeovers/{id}/reopen", "")
}

fn main() {
  server = driver.start()
  team = driver.hire_team()
  set_up(team)
  id = team.submit(swap_all("OLD", "NEW"))
  timed("compare starts", () => {
    reply =
      team.planner.request("/changeovers/{id}/starts?limit=1", web.Request { max_body: 20 << 20 })
    if json.parse(reply.body).at("starts").item(0).at("new_purchases").items().count() != 100_000 {
      panic("the first batch is best, and buys each part every day")
    }
  })

  var approved = ""
  timed("submit, propose and sign twice", () => {
    approved = team.approve(swap_all("OLD", "NEW"), "B1900")
  })

  timed("list the orders", () => {
    if orders(team).size != 5_000 { panic("there was just room to approve it") }
  })

  replace_new_parts(team, approved)

  // NEW0 goes to half as many orders, and other deliveries take the room. It can't go back until
  // NEW1 frees some.
  team.put_part("NEW0", Terms { ..daily, cover_days: 2 })
  replan(team)
  for number in 0..50 {
    team.put_delivery("D{number}", "OLD0", on: 3_000, quantity: 1)
  }

  halved = orders(team)
  team.put_part("NEW0", daily)
  timed("put a batch, with no room", () => replan(team))
  if halved.size != 4_950 or orders(team) != halved { panic("the old orders should stay") }
  team.put_part("NEW1", Terms { ..daily, cover_days: 2 })
  replan(team)
  if orders(team).count(order => order.part == "NEW0") != 100 {
    panic("there was just room for them")
  }

  for part in numbered("NEW") { team.put_part(part, Terms { ..daily, pack_size: 102 }) }
  timed("put a batch, replacing every order", () => replan(team))
  if orders(team).count(order => order.quantity == 102) != 4_950 {
    panic("each part takes 99 packs")
  }

  timed("reopen", () => {
    _ = call(team.planner, "POST", "/changeovers/{approved}/reopen", "")
  })

  if not orders(team).is_empty() { panic("none was placed") }
  driver.stop(server)
}
