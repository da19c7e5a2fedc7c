// Begins 700 changeovers, each with a final purchase of the same old part, so that every
// instruction shows all of them. That's near the longest list that fits in a request's memory.
import json { Json }
import web
import ./driver { Team, call, day, timed }

const count = 700

fn put_batch(team: Team, module: Str, date: Str, quantity: Int) {
  batch = json.object()
    .put("module", module)
    .put("date", date)
    .put("quantity", quantity)
    .put("customers", ["CORE"])
  _ = call(team.planner, "PUT", "/batches/{module}", batch.finish())
}

data SeenDelivery { quantity: Int }
data SeenInstruction { still_to_arrive: List<SeenDelivery> }
data SeenInstructions is Json { items: List<SeenInstruction> }

fn main() {
  server = driver.start()
  team = driver.hire_team()
  _ = call(team.purchasing, "PUT", "/parts/OLD", `{"unit_cost":2,"lead_days":0}`)
  changed = List.filled_by(count, n => "M{n.zero_pad(3)}")
  modules = changed + ["KEPT"]
  for module in modules {
    _ = call(team.engineer, "PUT", "/modules/{module}", `{"parts":{"OLD":1}}`)
  }

  terms = Map.of(modules, module => (copy module, "notice"))
  _ = call(team.admin, "PUT", "/customers/CORE", json.object().put("modules", terms).finish())

  for done, module in changed {
    put_batch(team, "KEPT", day(50), done + 1)
    put_batch(team, module, day(-1), 1)
    change = json.object()
      .put("module", module)
      .object("remove", json.object().put("part", "OLD").put("quantity", 1))
    _ = team.approve(`{"title":"Drop it","changes":[` + change.finish() + "]}")
    _ = call(team.planner, "POST", "/batches/{module}/build", "")
  }

  timed("instructions", () => {
    reply = team.planner.request("/instructions", web.Request { max_body: 100 << 20 })
    items = json.decode<SeenInstructions>(reply.body).items
    if items.count(item => item.still_to_arrive.size == count) != count {
      panic("each instruction should show every purchase")
    }
  })

  driver.stop(server)
}
