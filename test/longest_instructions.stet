// Begins 700 changeovers, each with a final purchase of the same old part, so that every
// instruction shows all of them. That's near the longest list that fits in a request's memory.
import json { Json }
import web
import ./driver { Change, Fitting, Terms, timed }

const count = 700

data SeenDelivery { quantity: Int }
data SeenInstruction { still_to_arrive: List<SeenDelivery> }
data SeenInstructions is Json { items: List<SeenInstruction> }

fn main() {
  server = driver.start()
  team = driver.hire_team()
  team.put_part("OLD", Terms { unit_cost: 2 })
  changed = List.filled_by(count, n => "M{n.zero_pad(3)}")
  modules = changed + ["KEPT"]
  for module in modules { team.put_module(module, ["OLD"]) }
  team.put_contract("CORE", modules, "notice")

  for done, module in changed {
    team.put_batch("KEPT", "KEPT", 50, done + 1, ["CORE"])
    team.put_batch(module, module, -1, 1, ["CORE"])
    _ = team.approve([Change { module, remove: Fitting { part: "OLD" } }])
    team.build(module)
  }

  timed("instructions", () => {
    reply = team.planner.request("/instructions", web.Request { max_body: 100 << 20 })
    items = json.decode<SeenInstructions>(reply.body).items
    if items.count(item => item.still_to_arrive.size == count) != count {
      panic("each instruction should show every purchase")
    }
  })

  driver.stop(server)
}
