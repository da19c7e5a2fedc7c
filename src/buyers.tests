import random
import ./changeover { Change, Changeover, Proposal, Signature, Status }
import ./comparison { Choice }
import ./examples { day, swap }

const parts: List<Code> = ["A", "B", "C"]

fn pick<T: Copy>(edit rng: random.Rng, choices: [T]) -> T { choices[rng.below(choices.size)] }

fn draw_change(edit rng: random.Rng) -> Change {
  old_part = pick(edit rng, parts)
  swap("TH", old_part, pick(edit rng, parts.filter(part => part != old_part)))
}

fn draw_changeover(edit rng: random.Rng) -> Changeover {
  status = pick(edit rng, Status.all)
  signed = Proposal {
    id: "1",
    by: "pat",
    choice: Choice { batch: "B{rng.below(3)}", date: day(0) },
    purchasing: Signature { by: "bea", at: Moment.epoch() },
    quality: Signature { by: "quinn", at: Moment.epoch() },
  }

  Changeover {
    title: "New sensor",
    engineer: "eve",
    changes: List.filled_by(1 + rng.below(2), _ => draw_change(edit rng)),
    after: [],
    status,
    proposal: if status is :open | :withdrawn { none } else { signed },
  }
}

fn draw_state(edit rng: random.Rng) -> State {
  var state = State {}
  for code in parts {
    var part = examples.part(0)
    if rng.below(4) > 0 { part.terms.cover_days = 1 }
    state.parts.put(code, part)
  }

  for n in 0..3 {
    state.batches.put("B{n}", examples.batch("", "TH", rng.below(2), 1, "X").batch)
  }

  for n in 0..rng.below(7) { state.changeovers.put("{n}", draw_changeover(edit rng)) }
  state
}

// Goes through the begun changeovers, and then those that start with each batch in turn.
fn plain_buyer(state: State, part: Code) -> Text? {
  _ = try state.terms_of(part).cover_days
  adding = state.changeovers.all().to_list().filter(((_, row)) => {
    row.changes.any(change => change.add?.part == part)
      and row.changes.all(change => change.remove?.part != part)
  })

  for (id, row) in adding {
    if row.status is :begun { return id }
  }

  for planned in state.planned_batches() {
    for (id, row) in adding {
      if row.status is :approved and row.proposal?.choice.batch == planned.code { return id }
    }
  }

  none
}

test "a part's buyer is the one that a plain search finds, for replanning and for a comparison" {
  var rng = random.new(1)
  for _ in 0..2_000 {
    (state, row) = (draw_state(edit rng), draw_changeover(edit rng))
    (found, candidate) = (of_all_parts(state), state.candidate("next", row))
    for part in parts {
      expect found.get(part) == plain_buyer(state, part)
      expect candidate.old_parts_with_buyer.has(part)
        == (found.has(part) and row.changes.any(change => change.remove?.part == part))
    }
  }
}
