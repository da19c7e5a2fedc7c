import ./consent { Answer }
import ./examples { candidate_for, day, scheduled, signed, small_plan, swap }

fn ranked(plan: Plan, candidate: Candidate, today: Int = 0) -> List<Start> {
  comparison = Comparison(plan, candidate, day(today))
  comparison.ranking().map(at => comparison.start_at(at))
}

fn possible(plan: Plan, candidate: Candidate) -> List<Text> {
  ranked(plan, candidate).filter(start => start.is_possible()).map(start => copy start.choice.batch)
}

test "the start that scraps least comes first, unless it runs short" {
  starts = ranked(small_plan(), candidate_for())
  expect starts.map(start => start.choice.batch[..]) == ["B4", "B3", "B2", "B1"]
  expect starts.map(start => start.choice.scrap_value.to_int(:down)) == [60, 100, 300, 500]
  expect starts.map(start => start.awaits.join(" ")) == ["", "BOLT", "ACME BOLT", "ACME BOLT"]

  too_late = ranked(small_plan(), candidate_for(), today: 26)
  expect too_late.map(start => start.choice.batch[..]) == ["B3", "B2", "B1", "B4"]
}

test "of two starts that scrap nothing, the one that buys less comes first" {
  var plan = small_plan()
  plan.parts["OLD"].stock = 100
  plan.parts["OLD"].terms.pack_size = 1
  expect possible(plan, candidate_for()) == ["B2", "B3", "B4", "B1"]
}

test "a refusal rules out each start up to that customer's last batch" {
  var candidate = candidate_for()

  // Their contract gives them no say.
  candidate.answers["CORE"] = Answer { ..signed(), agrees: false }
  candidate.answers["ACME"] = Answer { ..signed(), agrees: false }
  expect possible(small_plan(), candidate) == ["B4", "B3"]
  candidate.answers["BOLT"] = Answer { ..signed(), from: day(36) }
  expect possible(small_plan(), candidate) == ["B4"]
}

test "a changeover can't start before what it needs" {
  var plan = small_plan(), candidate = candidate_for(swap("TH", "NEW", "CHIP"))
  expect possible(plan, candidate) == []
  plan.approved = [scheduled("swap", 2)]
  expect possible(plan, candidate).sorted() == ["B3", "B4"]
  candidate.after = ["unapproved"]
  expect possible(plan, candidate) == []
}

test "there's no start without a batch of a changed module" {
  expect ranked(small_plan(), candidate_for(swap("PR", "CHIP", "NEW"))) == []
  expect ranked(Plan { ..small_plan(), batches: [] }, candidate_for()) == []
}
