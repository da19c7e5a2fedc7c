// A changeover adds 50 parts that are each bought a day at a time, in a plan of 2,000 daily
// batches. That's the most new purchases that a comparison can have, and its last 100 days fill the
// deliveries.
import json { Json }
import web
import ./driver { Team, call, day, timed }

fn put_terms(team: Team, part: Int, pack_size: Int = 1, cover_days: Int = 1) {
  terms = json.object()
    .put("unit_cost", 1)
    .put("lead_days", 0)
    .put("pack_size", pack_size)
    .put("cover_days", cover_days)
  _ = call(team.purchasing, "PUT", "/parts/NEW{part}", terms.finish())
}

fn put_batch(team: Team, number: Int) {
  batch = json.object()
    .put("module", "TH")
    .put("date", day(2 + number))
    .put("quantity", 100)
    .put("customers", ["CORE"])
  _ = call(team.planner, "PUT", "/batches/B{number}", batch.finish())
}

data Order { code: Text, part: Text, quantity: Int }
data Orders is Json { items: List<Order> }

fn orders(team: Team) -> List<Order> { team.purchasing.get_json<Orders>("/orders").items }

fn set_up(team: Team) -> Text {
  for part in 0..50 {
    put_terms(team, part)
    _ = call(team.purchasing, "PUT", "/parts/OLD{part}", `{"unit_cost":0,"lead_days":0}`)
    _ = call(team.purchasing, "PUT", "/parts/OLD{part}/stock", `{"stock":1000000}`)
  }

  design = Map.of_pairs(List.filled_by(50, part => ("OLD{part}", 1)))
  _ = call(team.engineer, "PUT", "/modules/TH", json.object().put("parts", design).finish())
  _ = call(team.admin, "PUT", "/customers/CORE", `{"modules":{"TH":"notice"}}`)
  for number in 0..2_000 { put_batch(team, number) }
  changes = List.filled_by(50, part => {
    json.object()
      .put("module", "TH")
      .object("remove", json.object().put("part", "OLD{part}").put("quantity", 1))
      .object("add", json.object().put("part", "NEW{part}").put("quantity", 1))
      .finish()
  })

  `{"title":"Large","changes":[` + changes.join(",") + "]}"
}

fn main() {
  server = driver.start()
  team = driver.hire_team()
  submission = set_up(team)
  id = copy call(team.engineer, "POST", "/changeovers", submission).at("id").text()
  timed("compare starts", () => {
    reply =
      team.planner.request("/changeovers/{id}/starts?limit=1", web.Request { max_body: 20 << 20 })
    if json.parse(reply.body).at("starts").item(0).at("new_purchases").items().count() != 100_000 {
      panic("the first batch is best, and buys each part every day")
    }
  })

  var approved = ""
  timed("submit, propose and sign twice", () => {
    approved = team.approve(submission, `{"batch":"B1900"}`)
  })

  timed("list the orders", () => {
    if orders(team).size != 5_000 { panic("there was just room to approve it") }
  })

  // NEW0 goes to half as many orders, and other deliveries take the room. It can't go back until
  // NEW1 frees some.
  put_terms(team, 0, cover_days: 2)
  put_batch(team, 1_999)
  for number in 0..50 {
    delivery = `{"part":"OLD0","date":"2099-01-01","quantity":1}`
    _ = call(team.purchasing, "PUT", "/deliveries/D{number}", delivery)
  }

  halved = orders(team)
  put_terms(team, 0)
  timed("put a batch, with no room", () => put_batch(team, 1_999))
  if halved.size != 4_950 or orders(team) != halved { panic("the old orders should stay") }
  put_terms(team, 1, cover_days: 2)
  put_batch(team, 1_999)
  if orders(team).count(order => order.part == "NEW0") != 100 {
    panic("there was just room for them")
  }

  for part in 0..50 { put_terms(team, part, pack_size: 102) }
  timed("put a batch, replacing every order", () => put_batch(team, 1_999))
  if orders(team).count(order => order.quantity == 102) != 4_950 {
    panic("each part takes 99 packs")
  }

  timed("reopen", () => {
    _ = call(team.planner, "POST", "/changeovers/{approved}/reopen", "")
  })

  if not orders(team).is_empty() { panic("none was placed") }
  driver.stop(server)
}
