// Which changeover buys a part as new. Both a start's scrap and replanning.stet go by this, so they
// agree on whose orders are worked out afresh.
import ./advice
import ./buying
import ./changeover { Change }
import ./factory { Code }
import ./faithful
import ./state { State }

// The id of the buyer of each of these parts that has one. A part needs `cover_days`, and an
// approved or begun changeover that adds it and doesn't remove it. A begun one comes first.
pub fn of(state: State, parts: [Code]) -> Map<Code, Text> {
  claim every part: Code {
    result.has(part) == (parts.has(part) and faithful.has_buyer(state, part))
  }

  approved = first_approved_adding(state)
  var buyers = Map<Code, Text>()
  for done, part in parts {
    invariant every other: Code {
      buyers.has(other) == (parts[..done].has(other) and faithful.has_buyer(state, other))
    }

    if state.terms_of(part).cover_days is none { continue }
    if (first_begun_adding(state, part) else approved.get(part)) is some(id) { buyers[part] = id }
  }

  buyers
}

pub fn of_all_parts(state: State) -> Map<Code, Text> {
  var parts = List<Code>()
  for row in state.parts.all() {
    if row.value().terms.cover_days is none { continue }
    parts.push(Code.of(row.key()) else panic("a part is put by its code"))
  }

  of(state, parts)
}

// The lowest id of the begun changeovers that add a part and don't remove it. They pile up for
// good, so they're found by an index.
fn first_begun_adding(state: State, part: Str) -> Text? {
  claim (result is not none) == faithful.is_added_by_begun(state, part)

  state.changeovers.all_with_key(it => it.begun_adding, part).limit(1).keys().first()
}

// For each part, the first to start of the approved changeovers that add it and don't remove it,
// and then the one with the lowest id.
fn first_approved_adding(state: State) -> Map<Code, Text> {
  claim every part: Code {
    result.has(part) == faithful.is_added_by_approved(state, part)
  }

  by_start = state.with_status(:approved).sorted_by(((id, row)) => {
    batch = row.proposal?.choice.batch else panic("an approved changeover has a proposal")
    first = state.batches.get(batch)  // If it's gone, the edit will be refused.
    (first?.date.day_number() else Int.max_value(), batch, id)
  })

  var firsts = Map<Code, Text>()
  for done, (id, row) in by_start {
    invariant every part: Code {
      firsts.has(part)
        == any (_, earlier) in by_start[..done] { advice.only_adds(earlier.changes, part) }
    }

    spec before = firsts
    added = new_parts_of(row.changes)
    for seen, part in added {
      invariant every other: Code {
        firsts.has(other) == (before.has(other) or added[..seen].has(other))
      }

      if not firsts.has(part) { firsts[part] = id }
    }
  }

  firsts
}

fn new_parts_of(changes: [Change]) -> List<Code> {
  claim every part: Code { result.has(part) == advice.only_adds(changes, part) }

  changes.filter_map(change => change.add?.part).filter(part => buying.only_adds(changes, part))
}
