import server/scenarios
import ./scenes { in_factory, ok, submit_swap, swap_body }

with scenarios

test "a customer approves only the samples that they were sent" {
  in_factory(team => {
    id = submit_swap(team)
    (path, approval) =
      ("/notices/{id}/answer", `{"agrees":true,"modules":["TH"],"samples":"LOT-2"}`)
    expect team.acme.get("/notices").text_at("items.0.requires") == "samples"
    expect team.acme.put(path, `{"agrees":true,"modules":["TH"]}`).text_at("error")
      == "needs_samples"
    expect team.acme.put(path, approval).text_at("error") == "wrong_samples"

    ok(team.quality.put("/changeovers/{id}/samples/BOLT", `{"lot":"LOT-2"}`))
    ok(team.quality.put("/changeovers/{id}/samples/ACME", `{"lot":"LOT-1"}`))
    expect team.acme.put(path, approval).text_at("error") == "wrong_samples"

    ok(team.quality.put("/changeovers/{id}/samples/ACME", `{"lot":"LOT-2"}`))
    ok(team.acme.put(path, approval))
    expect team.planner.get("/changeovers/{id}").text_at("answers.ACME.samples") == "LOT-2"
  })
}

test "nobody at the maker answers for a customer, and only quality sends samples" {
  in_factory(team => {
    id = submit_swap(team)
    for insider in [team.admin, team.engineer, team.planner, team.purchasing, team.quality] {
      expect insider.put("/notices/{id}/answer", `{"agrees":true,"modules":["TH"]}`).status() == 403
    }

    for other in [team.admin, team.engineer, team.acme] {
      expect other.put("/changeovers/{id}/samples/ACME", `{"lot":"L"}`).status() == 403
    }
  })
}

test "a customer hears only of the modules that they buy" {
  in_factory(team => {
    hidden = submit_swap(team, "PR", "CHIP", "NEW")
    expect team.bolt.get("/notices").int_at("items.size") == 0
    expect team.bolt.get("/notices/{hidden}").status() == 404
    expect team.bolt.put("/notices/{hidden}/answer", `{"agrees":true,"modules":["PR"]}`).status()
      == 404

    both = swap_body("PR", "CHIP", "NEW")
      .replace(`"changes":[`, `"changes":[{"module":"TH","add":{"part":"NEW","quantity":1}},`)
    id = team.engineer.post("/changeovers", both).text_at("id")
    expect team.bolt.get("/notices/{id}").int_at("changes.size") == 1
    expect team.core.get("/notices/{id}").int_at("changes.size") == 2
  })
}

test "a withdrawn changeover takes no answers" {
  in_factory(team => {
    id = submit_swap(team)
    ok(team.engineer.post("/changeovers/{id}/withdraw", ""))
    expect team.bolt.put("/notices/{id}/answer", `{"agrees":true,"modules":["TH"]}`)
        .text_at("error")
      == "withdrawn"
  })
}
