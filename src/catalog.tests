import json
import server/scenarios
import ./scenes { delivery_body, hire, in_factory, join, ok, with_server }

with scenarios

test "purchasing keeps a part's terms and its stock apart" {
  with_server(() => {
    buyer = hire("purchasing")
    terms = `{"unit_cost":0.0035,"lead_days":14}`
    expect buyer.put("/parts/R1/stock", `{"stock":5}`).status() == 404
    expect buyer.put("/parts/R1", terms).int_at("stock") == 0
    ok(buyer.put("/parts/R1/stock", `{"stock":5}`))
    ok(buyer.put("/parts/R1", `{"unit_cost":0.004,"lead_days":14}`))
    expect buyer.get("/parts").json_at("items.0")
      == `{"code":"R1","terms":{"unit_cost":0.0040,"lead_days":14,"pack_size":1},"stock":5}`

    for stock in ["-1", "1.5", "1000000001"] {
      expect buyer.put("/parts/R1/stock", "\{\"stock\":{stock}}").status() == 400
    }

    expect buyer.put("/parts/R%201", terms).status() == 404
    expect hire("engineer").put("/parts/R1", terms).status() == 403
    expect join("stranger").0.get("/parts").status() == 403
  })
}

test "a part's days of cover are from 1 to 3,650" {
  with_server(() => {
    buyer = hire("purchasing")
    for (days, status) in [(0, 400), (1, 200), (3_650, 200), (3_651, 400)] {
      terms = json.object().put("unit_cost", 5).put("lead_days", 14).put("cover_days", days)
      expect buyer.put("/parts/NEW", terms.finish()).status() == status
    }

    expect buyer.get("/parts").int_at("items.0.terms.cover_days") == 3_650
  })
}

test "a list comes a page at a time" {
  with_server(() => {
    buyer = hire("purchasing")
    for part in ["C", "A", "B"] {
      ok(buyer.put("/parts/{part}", `{"unit_cost":1,"lead_days":1}`))
    }

    first = buyer.get("/parts?limit=2")
    expect first.int_at("items.size") == 2
    expect buyer.get("/parts?from={first.text_at("next")}").text_at("items.0.code") == "C"
  })
}

test "a module is made of known parts, and can't be overwritten" {
  with_server(() => {
    engineer = hire("engineer")
    ok(hire("purchasing").put("/parts/R1", `{"unit_cost":1,"lead_days":1}`))
    expect engineer.put("/modules/TH", `{"parts":{"R2":1}}`).text_at("field") == "parts.R2"
    expect engineer.put("/modules/TH", `{"parts":{}}`).status() == 400
    expect engineer.put("/modules/TH", `{"parts":{"R1":0}}`).status() == 400
    for _ in 0..2 { ok(engineer.put("/modules/TH", `{"parts":{"R1":2}}`)) }
    expect engineer.put("/modules/TH", `{"parts":{"R1":3}}`).status() == 409
    expect engineer.get("/modules").int_at("items.0.parts.R1") == 2
  })
}

test "a projection walks through the batches and deliveries" {
  in_factory(team => {
    ok(team.purchasing.put("/deliveries/D1", delivery_body("OLD", "2027-04-05", 60)))
    projection = team.planner.get("/parts/OLD/projection")
    expect [0, 1, 2, 3].map(at => projection.int_at("after.{at}.stock")) == [150, 50, 10, -90]
    expect team.planner.get("/parts/XX/projection").status() == 404
  })
}
