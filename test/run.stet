// Takes the built server through a changeover in a plan of the most batches that it allows, and
// kills it to see that the approval is really on the disk.
import exec
import json
import ./driver { call }

fn main() {
  var server = driver.start()
  team = driver.hire_team()
  for (part, stock) in [("OLD", 150_000), ("NEW", 1_000_000)] {
    _ = call(team.purchasing, "PUT", "/parts/{part}", `{"unit_cost":2,"lead_days":0}`)
    _ = call(
      team.purchasing,
      "PUT",
      "/parts/{part}/stock",
      json.object().put("stock", stock).finish(),
    )
  }

  _ = call(team.engineer, "PUT", "/modules/TH", `{"parts":{"OLD":1}}`)
  _ = call(team.admin, "PUT", "/customers/CORE", `{"modules":{"TH":"notice"}}`)
  batch = `{"module":"TH","date":"2099-01-01","quantity":100,"customers":["CORE"]}`
  for number in 0..2_000 {
    _ = call(team.planner, "PUT", "/batches/B{number.zero_pad(4)}", batch)
  }

  swap = `{"module":"TH","remove":{"part":"OLD","quantity":1},"add":{"part":"NEW","quantity":1}}`
  _ = team.approve(`{"title":"New sensor","changes":[` + swap + "]}")

  _ = exec.stop(server, :kill, 0s)
  server = driver.start()
  instructions = driver.get(team.planner, "/instructions")
  if instructions.at("items").item(0).at("batch").text() != "B1500" {
    panic("it should start just as the old stock runs out")
  }

  driver.stop(server)
}
