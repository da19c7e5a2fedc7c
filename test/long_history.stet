// Begins many changeovers in a family of 50 modules, each signed for by 20 customers. Then it plans
// as many batches for those customers, and prints how long the heaviest requests take.
// slow/long_history.stet runs a longer history.
import web
import ./driver { Change, Team, Terms, agree, call, timed }

fn modules() -> List<Text> { List.filled_by(50, n => "M{n}") }
fn customers() -> List<Text> { List.filled_by(20, n => "C{n}") }

fn family_swap(old_part: Str, new_part: Str) -> List<Change> {
  modules().map(module => driver.swap(module, old_part, new_part))
}

// Each begins with a batch for a customer who needn't sign, and the others sign afterward.
fn add_history(team: Team, people: [web.Client], count: Int) {
  team.put_contract("SHOP", modules(), "notice")
  for number in 0..count {
    team.put_batch("H{number}", "M0", -1, 1, ["SHOP"])
    swap = if number % 2 == 0 { family_swap("OLD", "NEW") } else { family_swap("NEW", "OLD") }
    id = team.approve(swap)
    team.build("H{number}")
    for person in people { _ = agree(person, id, modules()) }
  }
}

// Each notice has an entry for every module, and M0's is the built batch B0. The store ends a page
// of such large notices well before its limit.
fn read_notices(person: web.Client, count: Int) {
  var from = "", seen = 0
  while seen < count {
    page = driver.get(person, "/notices?limit=200&from={from}")
    for notice in page.at("items").items() {
      entries = notice.at("first_changed").items().list()
      if not (entries.size == 50
          and entries[0].at("batch").text() == "B0"
          and entries[0].at("is_built").bool()) {
        panic("a notice has the wrong first batches")
      }

      seen += 1
    }

    if seen < count { from = page.at("next").text() }
  }
}

fn main() { run(400) }

pub fn run(count: Int) {
  server = driver.start()
  team = driver.hire_team()
  for part in ["OLD", "NEW"] {
    team.put_part(part, Terms { unit_cost: 2 })
    team.put_stock(part, 1_000_000)
  }

  for module in modules() { team.put_module(module, ["OLD"]) }
  for customer in customers() { team.put_contract(customer, modules(), "signature") }
  people = customers().map(customer => team.representative(customer))
  add_history(team, people, count)
  timed("plan {count} batches", () => {
    for number in 0..count {
      team.put_batch("B{number}", "M{number % 50}", 2 + number / 5, 1, customers())
    }
  })

  timed("count stock", () => team.put_stock("OLD", 9))
  timed("move a module's first batch", () => team.put_batch("B0", "M0", 1, 1, customers()))
  team.put_contract("C0", modules(), "notice")
  timed("tighten a contract", () => team.put_contract("C0", modules(), "signature"))
  latest = copy driver.get(team.quality, "/changeovers").at("items").item(0).at("id").text()
  timed("record a lot", () => {
    _ = call(team.quality, "PUT", "/changeovers/{latest}/samples/C0", `{"lot":"L1"}`)
  })

  team.put_batch("B0", "M0", -1, 1, customers())
  timed("build everyone's first batch with all of those changes", () => team.build("B0"))
  timed("read {count} notices", () => read_notices(people[0], count))
  driver.stop(server)
}
