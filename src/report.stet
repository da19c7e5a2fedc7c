// All about one changeover, as the maker's own people see it.
import error
import json { Json }
import ./changeover { Change, Status }
import ./consent { Answer }
import ./factory { Code }
import ./state { State }

pub data Report is Json {
  id: Text,
  title: Text,
  engineer: Text,
  changes: List<Change>,
  after: List<Text>,
  status: Status,
  samples_sent: Map<Text, Code>,
  answers: Map<Text, Answer>,
}

// Fails with 404 if there's no such changeover.
pub fn of(state: State, id: Str) -> Report {
  found = error.found(state.changeovers.get(id))
  Report {
    id,
    title: found.title,
    engineer: found.engineer,
    changes: found.changes,
    after: found.after.map(earlier => "{earlier}"),
    status: found.status,
    samples_sent: Map.of(
      state.samples.all().under(id).to_list(),
      (((_, customer), lot)) => (customer, lot),
    ),
    answers: state.answers_to(id),
  }
}
