// A customer's answer is the last that a changeover needs, when the deliveries are at their quota
// and have no room for its final purchase. The answer has to be taken all the same.
import ./driver { Terms, agree, call, swap }

fn main() {
  server = driver.start()
  team = driver.hire_team()
  for part in ["OLD", "NEW"] { team.put_part(part, Terms { unit_cost: 2 }) }
  for number in 0..5_000 { team.put_delivery("D{number}", "NEW", on: 30, quantity: 1) }
  team.put_module("TH", ["OLD"])
  team.put_contract("ACME", ["TH"], "signature")
  for code in ["B1", "B2"] {
    team.put_batch(code, "TH", on: 30, quantity: 100, customers: ["ACME"])
  }

  id = team.submit([swap("TH", "OLD", "NEW")])
  _ = team.propose_and_sign(id, "B2")
  acme = team.representative("ACME")
  if agree(acme, id, ["TH"]) != "proposed" { panic("there was no room to approve it") }

  _ = call(team.purchasing, "POST", "/deliveries/D0/receive", "")
  if agree(acme, id, ["TH"]) != "approved" { panic("there was just room to approve it") }

  driver.stop(server)
}
