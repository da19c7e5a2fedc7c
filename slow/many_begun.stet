// Begun changeovers have added nearly 20,000 parts to one module, and each part is bought daily for
// 2,000 batches. That's the most purchases that an edit can have to work out. Setting it up takes
// about five minutes.
import json
import ../test/driver { Team, call, day, timed }

const count = 399

fn put_batch(team: Team, code: Str, on: Int, quantity: Int = 1) {
  batch = json.object()
    .put("module", "TH")
    .put("date", day(on))
    .put("quantity", quantity)
    .put("customers", ["CORE"])
  _ = call(team.planner, "PUT", "/batches/{code}", batch.finish())
}

// Begins a changeover that adds 50 parts. There are just enough of each for the history's batches.
fn begin(team: Team, number: Int) {
  var changes = List<Text>()
  for part in number * 50..(number + 1) * 50 {
    _ = call(team.purchasing, "PUT", "/parts/P{part}", `{"unit_cost":1,"lead_days":0}`)
    stock = json.object().put("stock", count - number).finish()
    _ = call(team.purchasing, "PUT", "/parts/P{part}/stock", stock)
    fitting = json.object().put("part", "P{part}").put("quantity", 1)
    changes.push(json.object().put("module", "TH").object("add", fitting).finish())
  }

  put_batch(team, "H{number}", -1)
  _ = team.approve(`{"title":"More","changes":[` + changes.join(",") + "]}")
  _ = call(team.planner, "POST", "/batches/H{number}/build", "")
}

fn main() {
  server = driver.start()
  team = driver.hire_team()
  _ = call(team.purchasing, "PUT", "/parts/BOARD", `{"unit_cost":1,"lead_days":0}`)
  _ = call(team.purchasing, "PUT", "/parts/BOARD/stock", `{"stock":1000000}`)
  _ = call(team.engineer, "PUT", "/modules/TH", `{"parts":{"BOARD":1}}`)
  _ = call(team.admin, "PUT", "/customers/CORE", `{"modules":{"TH":"notice"}}`)
  for number in 0..count { begin(team, number) }
  for number in 0..2_000 { put_batch(team, "B{number}", 2 + number) }
  for part in 0..count * 50 {
    terms = `{"unit_cost":1,"lead_days":0,"cover_days":1}`
    _ = call(team.purchasing, "PUT", "/parts/P{part}", terms)
  }

  timed("put a batch, with {count * 50} parts to buy", () => put_batch(team, "B0", 2, quantity: 2))
  if driver.get(team.purchasing, "/orders").at("items").items().count() != 4_000 {
    panic("there's room for the orders of two parts")
  }

  driver.stop(server)
}
