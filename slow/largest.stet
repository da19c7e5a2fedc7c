// Fills the parts, modules, customers, batches, deliveries and approved changes to their quotas,
// after a history of 200 changeovers, and prints how long the heaviest requests take.
import json
import ../test/driver { Team, call, day, timed }

fn add_batch(team: Team, code: Str, module: Int, date: Str, first_customer: Int) {
  customers = List.filled_by(20, n => "C{(first_customer + n) % 2_000}")
  batch = json.object()
    .put("module", "M{module}")
    .put("date", date)
    .put("quantity", 1_000)
    .put("customers", customers)
  _ = call(team.planner, "PUT", "/batches/{code}", batch.finish())
}

fn swap(module: Int, old_part: Int, new_part: Int) -> Text {
  json.object()
    .put("module", "M{module}")
    .object("remove", json.object().put("part", "P{old_part}").put("quantity", 1))
    .object("add", json.object().put("part", "P{new_part}").put("quantity", 1))
    .finish()
}

fn submission(changes: [Text]) -> Text { `{"title":"Large","changes":[` + changes.join(",") + "]}" }

fn add_parts(team: Team, from: Int, to: Int) {
  for part in from..to {
    _ = call(team.purchasing, "PUT", "/parts/P{part}", `{"unit_cost":1.5,"lead_days":0}`)
  }
}

// Module n has the 200 parts from P(50n), counting round within the first 500.
fn add_catalog(team: Team) {
  add_parts(team, 0, 1_000)
  for part in 0..1_000 {
    stock = if part < 500 { 400_000 } else { 100_000_000 }
    _ = call(
      team.purchasing,
      "PUT",
      "/parts/P{part}/stock",
      json.object().put("stock", stock).finish(),
    )
  }

  contract = json.object()
    .put("modules", Map.of_pairs(List.filled_by(100, n => ("M{n}", "notice"))))
    .finish()
  for module in 0..2_000 {
    parts = Map.of_pairs(List.filled_by(200, n => ("P{(module * 50 + n) % 500}", 1)))
    _ = call(team.engineer, "PUT", "/modules/M{module}", json.object().put("parts", parts).finish())
  }

  for customer in 0..2_000 {
    _ = call(team.admin, "PUT", "/customers/C{customer}", contract)
  }
}

// Each of the first ten modules swaps a part out and back again, ten times.
fn add_history(team: Team) {
  for number in 0..200 {
    module = number % 10
    add_batch(team, "H{number}", module, day(-1), 0)
    change = if number / 10 % 2 == 0 {
      swap(module, module * 50, 999)
    } else {
      swap(module, 999, module * 50)
    }

    _ = team.approve(submission([change]))
    _ = call(team.planner, "POST", "/batches/H{number}/build", "")
  }
}

fn main() {
  server = driver.start()
  team = driver.hire_team()
  add_catalog(team)
  add_history(team)
  add_parts(team, 1_000, 20_000)
  for number in 0..4_500 {
    delivery = json.object()
      .put("part", "P{number % 1_000}")
      .put("date", day(number % 400))
      .put("quantity", 100)
    _ = call(team.purchasing, "PUT", "/deliveries/D{number}", delivery.finish())
  }

  for number in 0..2_000 {
    add_batch(team, "B{number}", number % 10, day(2 + number / 5), number * 20)
  }

  for module in 0..10 {
    changes =
      submission(List.filled_by(50, n => swap(module, module * 50 + n, 500 + module * 50 + n)))
    id = copy call(team.engineer, "POST", "/changeovers", changes).at("id").text()
    timed("compare starts", () => {
      _ = driver.get(team.planner, "/changeovers/{id}/starts?limit=200")
    })

    timed("submit, propose and sign twice", () => { _ = team.approve(changes) })
  }

  timed("count stock", () => {
    _ = call(team.purchasing, "PUT", "/parts/P1/stock", `{"stock":400001}`)
  })

  for part in 500..1_000 {
    terms = `{"unit_cost":1.5,"lead_days":0,"cover_days":1}`
    _ = call(team.purchasing, "PUT", "/parts/P{part}", terms)
  }

  timed("put a batch, with 500 parts to buy", () => add_batch(team, "B1999", 9, day(402), 0))
  timed("instructions", () => { _ = driver.get(team.planner, "/instructions") })
  timed("projection", () => { _ = driver.get(team.planner, "/parts/P1/projection") })
  driver.stop(server)
}
