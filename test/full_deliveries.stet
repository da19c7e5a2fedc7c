// A customer's answer is the last that a changeover needs, when the deliveries are at their quota
// and have no room for its final purchase. The answer has to be taken all the same.
import json
import ./driver { call }

fn main() {
  server = driver.start()
  team = driver.hire_team()
  for part in ["OLD", "NEW"] {
    _ = call(team.purchasing, "PUT", "/parts/{part}", `{"unit_cost":2,"lead_days":0}`)
  }

  delivery = `{"part":"NEW","date":"2099-01-01","quantity":1}`
  for number in 0..5_000 {
    _ = call(team.purchasing, "PUT", "/deliveries/D{number}", delivery)
  }

  _ = call(team.engineer, "PUT", "/modules/TH", `{"parts":{"OLD":1}}`)
  _ = call(team.admin, "PUT", "/customers/ACME", `{"modules":{"TH":"signature"}}`)
  batch = `{"module":"TH","date":"2099-01-01","quantity":100,"customers":["ACME"]}`
  for code in ["B1", "B2"] { _ = call(team.planner, "PUT", "/batches/{code}", batch) }

  swap = `{"module":"TH","remove":{"part":"OLD","quantity":1},"add":{"part":"NEW","quantity":1}}`
  submission = `{"title":"New sensor","changes":[` + swap + "]}"
  id = copy call(team.engineer, "POST", "/changeovers", submission).at("id").text()
  proposed = call(team.planner, "POST", "/changeovers/{id}/proposal", `{"batch":"B2"}`)
  signature = json.object().put("proposal", proposed.at("proposal").at("id").text()).finish()
  _ = call(team.quality, "POST", "/changeovers/{id}/signatures", signature)
  _ = call(team.purchasing, "POST", "/changeovers/{id}/signatures", signature)

  acme = team.representative("ACME")
  notice = call(acme, "PUT", "/notices/{id}/answer", `{"agrees":true,"modules":["TH"]}`)
  if notice.at("status").text() != "proposed" { panic("there was no room to approve it") }

  _ = call(team.purchasing, "POST", "/deliveries/D0/receive", "")
  notice_again = call(acme, "PUT", "/notices/{id}/answer", `{"agrees":true,"modules":["TH"]}`)
  if notice_again.at("status").text() != "approved" { panic("there was just room to approve it") }

  driver.stop(server)
}
