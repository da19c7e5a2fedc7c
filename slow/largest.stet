// Fills the parts, modules, customers, batches, deliveries and approved changes to their quotas,
// after a history of 200 changeovers, and prints how long the heaviest requests take.
import ../test/driver { Change, Team, Terms, timed }

const terms = Terms { unit_cost: 1.5 }

fn customers_from(first: Int) -> List<Text> { List.filled_by(20, n => "C{(first + n) % 2_000}") }

fn swap(module: Int, old_part: Int, new_part: Int) -> Change {
  driver.swap("M{module}", "P{old_part}", "P{new_part}")
}

// Module n has the 200 parts from P(50n), counting round within the first 500.
fn add_catalog(team: Team) {
  for part in 0..1_000 {
    team.put_part("P{part}", terms)
    team.put_stock("P{part}", if part < 500 { 400_000 } else { 100_000_000 })
  }

  for module in 0..2_000 {
    team.put_module("M{module}", List.filled_by(200, n => "P{(module * 50 + n) % 500}"))
  }

  sold = List.filled_by(100, n => "M{n}")
  for customer in 0..2_000 { team.put_contract("C{customer}", sold, "notice") }
}

// Each of the first ten modules swaps a part out and back again, ten times.
fn add_history(team: Team) {
  for number in 0..200 {
    module = number % 10
    team.put_batch("H{number}", "M{module}", -1, 1_000, customers_from(0))
    change = if number / 10 % 2 == 0 {
      swap(module, module * 50, 999)
    } else {
      swap(module, 999, module * 50)
    }

    _ = team.approve([change])
    team.build("H{number}")
  }
}

fn main() {
  server = driver.start()
  team = driver.hire_team()
  add_catalog(team)
  add_history(team)
  for part in 1_000..20_000 { team.put_part("P{part}", terms) }
  for number in 0..4_500 {
    team.put_delivery("D{number}", "P{number % 1_000}", number % 400, 100)
  }

  for number in 0..2_000 {
    team.put_batch(
      "B{number}",
      "M{number % 10}",
      2 + number / 5,
      1_000,
      customers_from(number * 20),
    )
  }

  for module in 0..10 {
    changes = List.filled_by(50, n => swap(module, module * 50 + n, 500 + module * 50 + n))
    id = team.submit(changes)
    timed("compare starts", () => {
      _ = driver.get(team.planner, "/changeovers/{id}/starts?limit=200")
    })

    timed("submit, propose and sign twice", () => { _ = team.approve(changes) })
  }

  timed("count stock", () => team.put_stock("P1", 400_001))
  for part in 500..1_000 { team.put_part("P{part}", Terms { ..terms, cover_days: 1 }) }
  timed(
    "put a batch, with 500 parts to buy",
    () => team.put_batch("B1999", "M9", 402, 1_000, customers_from(0)),
  )
  timed("instructions", () => { _ = driver.get(team.planner, "/instructions") })
  timed("projection", () => { _ = driver.get(team.planner, "/parts/P1/projection") })
  driver.stop(server)
}
