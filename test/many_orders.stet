// A changeover adds 50 parts that are each bought a day at a time, in a plan of 2,000 daily
// batches. That's the most new purchases that a comparison can have, and its last 100 days fill the
// deliveries. A second changeover then swaps all 50 for others.
import json { Json }
import web
import ./driver { Team, call, day, timed }

fn put_terms(
  team: Team,
  part: Int,
  pack_size: Int = 1,
  cover_days: Int = 1,
  last_order_date: Str? = none,
) {
  terms = json.object()
    .put("unit_cost", 1)
    .put("lead_days", 0)
    .put("pack_size", pack_size)
    .put("cover_days", cover_days)
    .put("last_order_date", last_order_date)
  _ = call(team.purchasing, "PUT", "/parts/NEW{part}", terms.finish())
}

fn put_batch(team: Team, number: Int) {
  batch = json.object()
    .put("module", "TH")
    .put("date", day(2 + number))
    .put("quantity", 100)
    .put("customers", ["CORE"])
  _ = call(team.planner, "PUT", "/batches/B{number}", batch.finish())
}

data Order { code: Text, part: Text, quantity: Int }
data Orders is Json { items: List<Order> }

fn orders(team: Team) -> List<Order> { team.purchasing.get_json<Orders>("/orders").items }

fn set_up(team: Team) -> Text {
  for part in 0..50 {
    put_terms(team, part)
    _ = call(team.purchasing, "PUT", "/parts/OLD{part}", `{"unit_cost":0,"lead_days":0}`)
    _ = call(team.purchasing, "PUT", "/parts/OLD{part}/stock", `{"stock":1000000}`)
  }

  design = Map.of_pairs(List.filled_by(50, part => ("OLD{part}", 1)))
  _ = call(team.engineer, "PUT", "/modules/TH", json.object().put("parts", design).finish())
  _ = call(team.admin, "PUT", "/customers/CORE", `{"modules":{"TH":"notice"}}`)
  for number in 0..2_000 { put_batch(team, number) }
  swap_all("OLD", "NEW")
}

fn swap_all(old_parts: Str, new_parts: Str) -> Text {
  changes = List.filled_by(50, part => {
    json.object()
      .put("module", "TH")
      .object("remove", json.object().put("part", "{old_parts}{part}").put("quantity", 1))
      .object("add", json.object().put("part", "{new_parts}{part}").put("quantity", 1))
      .finish()
  })

  `{"title":"Large","changes":[` + changes.join(",") + "]}"
}

fn submit(team: Team, submission: Str) -> Text {
  copy call(team.engineer, "POST", "/changeovers", submission).at("id").text()
}

// The deliveries are full of the first changeover's orders. The second has room for its own only
// because it drops those, and it's a customer's answer that approves it.
fn replace_new_parts(team: Team, first: Str) {
  for part in 0..50 {
    terms = `{"unit_cost":1,"lead_days":0,"cover_days":1}`
    _ = call(team.purchasing, "PUT", "/parts/NEWER{part}", terms)
    put_terms(team, part, last_order_date: day(-1))
  }

  id = submit(team, swap_all("NEW", "NEWER"))
  timed("compare starts, with every order late", () => {
    starts = driver.get(team.planner, "/changeovers/{id}/starts?limit=2").at("starts")
    if starts.item(1).at("late_orders").items().count() != 5_000 {
      panic("only the first changeover's own start needs none of them")
    }
  })

  for part in 0..50 { put_terms(team, part) }
  timed("compare starts, with every order to redo", () => {
    best = driver.get(team.planner, "/changeovers/{id}/starts?limit=1").at("starts").item(0)
    if best.at("batch").text() != "B1900" { panic("no order that would be dropped is scrap") }
  })

  core = team.representative("CORE")
  yes = `{"agrees":true,"modules":["TH"]}`
  _ = call(core, "PUT", "/notices/{first}/answer", yes)
  _ = call(team.admin, "PUT", "/customers/CORE", `{"modules":{"TH":"signature"}}`)
  proposed = call(team.planner, "POST", "/changeovers/{id}/proposal", `{"batch":"B1950"}`)
  signature = json.object().put("proposal", proposed.at("proposal").at("id").text()).finish()
  _ = call(team.quality, "POST", "/changeovers/{id}/signatures", signature)
  _ = call(team.purchasing, "POST", "/changeovers/{id}/signatures", signature)
  timed("approve by an answer", () => { _ = call(core, "PUT", "/notices/{id}/answer", yes) })
  listed = orders(team)
  if listed.size != 5_000 or listed.count(order => order.part.starts_with("NEWER")) != 2_500 {
    panic("half of the orders should have made room for the second changeover's")
  }

  _ = call(team.planner, "POST", "/changeovers/{id}/reopen", "")
}

fn main() {
  server = driver.start()
  team = driver.hire_team()
  submission = set_up(team)
  id = submit(team, submission)
  timed("compare starts", () => {
    reply =
      team.planner.request("/changeovers/{id}/starts?limit=1", web.Request { max_body: 20 << 20 })
    if json.parse(reply.body).at("starts").item(0).at("new_purchases").items().count() != 100_000 {
      panic("the first batch is best, and buys each part every day")
    }
  })

  var approved = ""
  timed("submit, propose and sign twice", () => {
    approved = team.approve(submission, `{"batch":"B1900"}`)
  })

  timed("list the orders", () => {
    if orders(team).size != 5_000 { panic("there was just room to approve it") }
  })

  replace_new_parts(team, approved)

  // NEW0 goes to half as many orders, and other deliveries take the room. It can't go back until
  // NEW1 frees some.
  put_terms(team, 0, cover_days: 2)
  put_batch(team, 1_999)
  for number in 0..50 {
    delivery = `{"part":"OLD0","date":"2099-01-01","quantity":1}`
    _ = call(team.purchasing, "PUT", "/deliveries/D{number}", delivery)
  }

  halved = orders(team)
  put_terms(team, 0)
  timed("put a batch, with no room", () => put_batch(team, 1_999))
  if halved.size != 4_950 or orders(team) != halved { panic("the old orders should stay") }
  put_terms(team, 1, cover_days: 2)
  put_batch(team, 1_999)
  if orders(team).count(order => order.part == "NEW0") != 100 {
    panic("there was just room for them")
  }

  for part in 0..50 { put_terms(team, part, pack_size: 102) }
  timed("put a batch, replacing every order", () => put_batch(team, 1_999))
  if orders(team).count(order => order.quantity == 102) != 4_950 {
    panic("each part takes 99 packs")
  }

  timed("reopen", () => {
    _ = call(team.planner, "POST", "/changeovers/{approved}/reopen", "")
  })

  if not orders(team).is_empty() { panic("none was placed") }
  driver.stop(server)
}
