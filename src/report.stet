// All about one changeover, as the maker's own people see it.
import error
import json { Json }
import time { Date }
import ./approval
import ./changeover { Change, Changeover, Proposal, Status }
import ./consent { Answer }
import ./factory { Code }
import ./state { State }

// A stale proposal can't be approved, so nobody's consent is awaited for it.
pub data WaitingFor {
  departments: List<Text> = [],
  customers: List<Text> = [],
  is_stale: Bool = false,
}

pub data Report is Json {
  id: Text,
  title: Text,
  engineer: Text,
  changes: List<Change>,
  after: List<Text>,
  status: Status,
  proposal: Proposal?,
  waiting_for: WaitingFor?,
  samples_sent: Map<Text, Code>,
  answers: Map<Text, Answer>,
}

// Fails with 404 if there's no such changeover.
pub fn of(state: State, id: Str, today: Date) -> Report {
  found = error.found(state.changeovers.get(id))
  Report {
    id,
    title: found.title,
    engineer: found.engineer,
    changes: found.changes,
    after: found.after.map(earlier => "{earlier}"),
    status: found.status,
    proposal: found.proposal,
    waiting_for: waiting_for(state, id, found, today),
    samples_sent: Map.of(
      state.samples.all().under(id).to_list(),
      (((_, customer), lot)) => (customer, lot.code),
    ),
    answers: state.answers_to(id),
  }
}

fn waiting_for(state: State, id: Str, row: Changeover, today: Date) -> WaitingFor? {
  if row.status is not :proposed { return none }
  start = approval.proposed_start(state, id, row, today) else return WaitingFor { is_stale: true }
  var waiting = WaitingFor { customers: start.awaits }
  if row.proposal?.purchasing is none { waiting.departments.push("purchasing") }
  if row.proposal?.quality is none { waiting.departments.push("quality") }
  waiting
}
