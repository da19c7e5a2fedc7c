// Takes the built server through a changeover in a plan of the most batches that it allows, and
// kills it to see that the approval is really on the disk.
import exec
import ./driver { Terms, swap }

fn main() {
  var server = driver.start()
  team = driver.hire_team()
  for (part, stock) in [("OLD", 150_000), ("NEW", 1_000_000)] {
    team.put_part(part, Terms { unit_cost: 2 })
    team.put_stock(part, stock)
  }

  team.put_module("TH", ["OLD"])
  team.put_contract("CORE", ["TH"], "notice")
  for number in 0..2_000 {
    team.put_batch("B{number.zero_pad(4)}", "TH", 30, 100, ["CORE"])
  }

  _ = team.approve([swap("TH", "OLD", "NEW")])

  _ = exec.stop(server, :kill, 0s)
  server = driver.start()
  instructions = driver.get(team.planner, "/instructions")
  if instructions.at("items").item(0).at("batch").text() != "B1500" {
    panic("it should start just as the old stock runs out")
  }

  driver.stop(server)
}
