// What it means for a Plan to say just what the saved tables do. None of this runs.
import ./advice
import ./changeover { Changeover }
import ./consent { Answer, Lot }
import ./factory { Code }
import ./plan { Candidate, Plan, Planned, Scheduled }
import ./state { State }

pub spec fn is_plan_of(plan: Plan, state: State) -> Bool {
  has_catalog(plan, state)
    and has_batches(plan.batches, state)
    and has_approved(plan.approved, plan.batches, state)
}

pub spec fn has_catalog(plan: Plan, state: State) -> Bool {
  (every code: Text { identical(plan.parts.get(code), state.parts.row(code)) })
    and (every code: Text { identical(plan.modules.get(code), state.modules.row(code)) })
    and (every code: Text {
      identical(plan.contracts.get(code), state.contracts.row(code))
    })
    and identical(plan.deliveries, state.deliveries.entries())
}

// It has each planned batch once, by date and then by code.
pub spec fn has_batches(batches: [Planned], state: State) -> Bool {
  is_permutation(batches, state.batches.entries().map(((code, batch)) => Planned { code, batch }))
    and (every planned in batches {
      identical(state.batches.row(planned.code), some(planned.batch))
    })
    and (every code: Text {
      state.batches.row(code) is none or any planned in batches { planned.code == code }
    })
    and every later in 0..batches.size {
      every earlier in 0..later {
        (batches[earlier].batch.date, batches[earlier].code)
          < (batches[later].batch.date, batches[later].code)
      }
    }
}

pub spec fn approved_rows(state: State) -> [(Text, Changeover)] {
  state.changeovers.entries().filter(((_, row)) => row.status == :approved)
}

pub spec fn has_approved(approved: [Scheduled], batches: [Planned], state: State) -> Bool {
  rows = approved_rows(state)
  approved.size == rows.size and every at in 0..rows.size {
    describes(approved[at], state, rows[at].0, rows[at].1)
      and is_start_of(approved[at].start, rows[at].1, batches)
  }
}

pub spec fn describes(scheduled: Scheduled, state: State, id: Str, row: Changeover) -> Bool {
  scheduled.id == id
    and identical(scheduled.changes, row.changes)
    and are_answers_to(scheduled.answers, state, id)
    and are_lots_for(scheduled.lots, state, id)
    and are_still_to_follow(scheduled.after, state, row)
}

pub spec fn is_candidate(candidate: Candidate, state: State, id: Str, row: Changeover) -> Bool {
  identical(candidate.changes, row.changes)
    and are_answers_to(candidate.answers, state, id)
    and are_lots_for(candidate.lots, state, id)
    and are_still_to_follow(candidate.after, state, row)
    and every part: Code {
      advice.has_buyer(candidate, part)
        == (advice.is_old(candidate, part) and has_buyer(state, part))
    }
}

// Whether an approved or begun changeover may buy a part as new.
pub spec fn has_buyer(state: State, part: Str) -> Bool {
  state.parts.row(part)?.terms.cover_days is not none
    and (is_added_by_approved(state, part) or is_added_by_begun(state, part))
}

pub spec fn is_added_by_approved(state: State, part: Str) -> Bool {
  any id: Text {
    state.changeovers.row(id) is some(row)
      and row.status is :approved
      and advice.only_adds(row.changes, part)
  }
}

// This takes the index's word for it. Which keys that has is only tested.
pub spec fn is_added_by_begun(state: State, part: Str) -> Bool {
  not state.changeovers.rows_with(it => it.begun_adding, part).is_empty()
}

pub spec fn are_still_to_follow(ids: [Text], state: State, row: Changeover) -> Bool {
  every earlier: Text {
    ids.has(earlier)
      == ((any named in row.after { named == earlier })
        and state.changeovers.row(earlier)?.status != :begun)
  }
}

// A changeover whose batch is gone starts past the end.
pub spec fn is_start_of(start: Int, row: Changeover, batches: [Planned]) -> Bool {
  if batches.get(start) is some(first) {
    row.proposal?.choice.batch == first.code
  } else {
    start == batches.size
      and every planned in batches { row.proposal?.choice.batch != planned.code }
  }
}

pub spec fn are_answers_to(answers: Map<Text, Answer>, state: State, id: Str) -> Bool {
  every customer: Text {
    identical(answers.get(customer), state.answers.row((id, customer)))
  }
}

pub spec fn are_lots_for(lots: Map<Text, Lot>, state: State, id: Str) -> Bool {
  every customer: Text {
    identical(lots.get(customer), state.samples.row((id, customer)))
  }
}
