// Begun changeovers have added nearly 20,000 parts to one module, and each part is bought daily for
// 2,000 batches. That's the most purchases that an edit can have to work out. Setting it up takes
// about five minutes.
import ../test/driver { Change, Fitting, Team, Terms, timed }

const count = 399

// Begins a changeover that adds 50 parts. There are just enough of each for the history's batches.
fn begin(team: Team, number: Int) {
  parts = List.filled_by(50, n => "P{number * 50 + n}")
  for part in parts {
    team.put_part(part, Terms { unit_cost: 1 })
    team.put_stock(part, count - number)
  }

  team.put_batch("H{number}", "TH", -1, 1, ["CORE"])
  _ = team.approve(parts.map(part => Change { module: "TH", add: Fitting { part } }))
  team.build("H{number}")
}

fn main() {
  server = driver.start()
  team = driver.hire_team()
  team.put_part("BOARD", Terms { unit_cost: 1 })
  team.put_stock("BOARD", 1_000_000)
  team.put_module("TH", ["BOARD"])
  team.put_contract("CORE", ["TH"], "notice")
  for number in 0..count { begin(team, number) }
  for number in 0..2_000 { team.put_batch("B{number}", "TH", 2 + number, 1, ["CORE"]) }
  for part in 0..count * 50 {
    team.put_part("P{part}", Terms { unit_cost: 1, cover_days: 1 })
  }

  timed("put a batch, with {count * 50} parts to buy", () => team.put_batch("B0", "TH", 2, 2, [
    "CORE",
  ]))
  if driver.get(team.purchasing, "/orders").at("items").items().count() != 4_000 {
    panic("there's room for the orders of two parts")
  }

  driver.stop(server)
}
