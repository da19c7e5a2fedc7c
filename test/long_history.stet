// Begins many changeovers in a family of 50 modules, each signed for by 20 customers. Then it plans
// as many batches for those customers, and prints how long the heaviest requests take.
// slow/long_history.stet runs a longer history.
import json
import web
import ./driver { Team, call, day, timed }

fn modules() -> List<Text> { List.filled_by(50, n => "M{n}") }
fn customers() -> List<Text> { List.filled_by(20, n => "C{n}") }

fn put_contract(team: Team, customer: Str, requirement: Str) {
  terms = Map.of(modules(), module => (copy module, requirement))
  _ = call(team.admin, "PUT", "/customers/{customer}", json.object().put("modules", terms).finish())
}

fn put_batch(team: Team, code: Str, module: Str, date: Str, buyers: [Text]) {
  batch = json.object()
    .put("module", module)
    .put("date", date)
    .put("quantity", 1)
    .put("customers", buyers)
  _ = call(team.planner, "PUT", "/batches/{code}", batch.finish())
}

fn family_swap(old_part: Str, new_part: Str) -> Text {
  changes = modules().map(module => {
    json.object()
      .put("module", module)
      .object("remove", json.object().put("part", old_part).put("quantity", 1))
      .object("add", json.object().put("part", new_part).put("quantity", 1))
      .finish()
  })

  `{"title":"Family","changes":[` + changes.join(",") + "]}"
}

// Each begins with a batch for a customer who needn't sign, and the others sign afterward.
fn add_history(team: Team, people: [web.Client], count: Int) {
  put_contract(team, "SHOP", "notice")
  yes = json.object().put("agrees", true).put("modules", modules()).finish()
  for number in 0..count {
    put_batch(team, "H{number}", "M0", day(-1), ["SHOP"])
    swap = if number % 2 == 0 { family_swap("OLD", "NEW") } else { family_swap("NEW", "OLD") }
    id = team.approve(swap)
    _ = call(team.planner, "POST", "/batches/H{number}/build", "")
    for person in people { _ = call(person, "PUT", "/notices/{id}/answer", yes) }
  }
}

// Each notice has an entry for every module, and M0's is the built batch B0. The store ends a page
// of such large notices well before its limit.
fn read_notices(person: web.Client, count: Int) {
  var from = "", seen = 0
  while seen < count {
    page = driver.get(person, "/notices?limit=200&from={from}")
    for notice in page.at("items").items() {
      entries = notice.at("first_changed").items().list()
      if not (entries.size == 50
          and entries[0].at("batch").text() == "B0"
          and entries[0].at("is_built").bool()) {
        panic("a notice has the wrong first batches")
      }

      seen += 1
    }

    if seen < count { from = page.at("next").text() }
  }
}

fn main() { run(400) }

pub fn run(count: Int) {
  server = driver.start()
  team = driver.hire_team()
  for part in ["OLD", "NEW"] {
    _ = call(team.purchasing, "PUT", "/parts/{part}", `{"unit_cost":2,"lead_days":0}`)
    _ = call(team.purchasing, "PUT", "/parts/{part}/stock", `{"stock":1000000}`)
  }

  for module in modules() {
    _ = call(team.engineer, "PUT", "/modules/{module}", `{"parts":{"OLD":1}}`)
  }

  for customer in customers() { put_contract(team, customer, "signature") }
  people = customers().map(customer => team.representative(customer))
  add_history(team, people, count)
  timed("plan {count} batches", () => {
    for number in 0..count {
      put_batch(team, "B{number}", "M{number % 50}", day(2 + number / 5), customers())
    }
  })

  timed("count stock", () => {
    _ = call(team.purchasing, "PUT", "/parts/OLD/stock", `{"stock":9}`)
  })

  timed("move a module's first batch", () => put_batch(team, "B0", "M0", day(1), customers()))
  put_contract(team, "C0", "notice")
  timed("tighten a contract", () => put_contract(team, "C0", "signature"))
  latest = copy driver.get(team.quality, "/changeovers").at("items").item(0).at("id").text()
  timed("record a lot", () => {
    _ = call(team.quality, "PUT", "/changeovers/{latest}/samples/C0", `{"lot":"L1"}`)
  })

  put_batch(team, "B0", "M0", day(-1), customers())
  timed("build everyone's first batch with all of those changes", () => {
    _ = call(team.planner, "POST", "/batches/B0/build", "")
  })

  timed("read {count} notices", () => read_notices(people[0], count))
  driver.stop(server)
}
