import server/scenarios
import ./scenes { in_factory, ok }

with scenarios

test "an administrator records what each contract requires" {
  in_factory(team => {
    contract = `{"modules":{"TH":"signature"}}`
    expect team.planner.put("/customers/ACME", contract).status() == 403
    expect team.admin.put("/customers/ACME", `{"modules":{"XX":"notice"}}`).status() == 400
    expect team.admin.put("/customers/ACME", `{"modules":{"TH":"maybe"}}`).status() == 400
    expect team.planner.get("/customers").text_at("items.0.modules.TH") == "samples"
    ok(team.admin.put("/customers/ACME", contract))
    expect team.planner.get("/customers").text_at("items.0.modules.TH") == "signature"
  })
}
