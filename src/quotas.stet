// How much the service stores. The time that it takes to check an edit goes by most of these.
import ./state { State }

const max_parts = 20_000
const max_modules = 2_000
const max_customers = 2_000
const max_planned_batches = 2_000
const max_built_batches = 500_000
const max_deliveries = 5_000
const max_changeovers = 20_000
const max_changes_in_play = 500

pub fn allow_tables(state: State) -> Bool {
  state.parts.size() <= max_parts
    and state.modules.size() <= max_modules
    and state.contracts.size() <= max_customers
    and state.batches.size() <= max_planned_batches
    and state.deliveries.size() <= max_deliveries
    and state.built.size() <= max_built_batches
    and state.changeovers.size() <= max_changeovers
}

// Changes count from the proposal on, so that this can't refuse the answer that completes an
// approval.
pub fn allow_changes_in_play(state: State) -> Bool {
  in_play = state.with_status(:proposed) + state.with_status(:approved)
  in_play.sum(((_, row)) => row.changes.size) <= max_changes_in_play
}

pub fn allow_more_deliveries(state: State, count: Int) -> Bool {
  state.deliveries.size() + count <= max_deliveries
}
