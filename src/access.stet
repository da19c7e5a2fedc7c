// Who may do what. Handlers reach the data through these functions, and don't test the caller
// themselves. Each one that makes a change also refuses a query that the route doesn't take.
import error
import json { Json }
import server/http { Request, Response, SignedIn }
import server/saved_state { Tx }
import ./breaches
import ./factory { Code }
import ./inputs
import ./roles { Action }
import ./safety { Breach }
import ./state { database, State }

// Reads the maker's data, for an administrator or one of the maker's own people.
pub fn read<T: Copy + Owned>(
  request: Request,
  caller: SignedIn<Text>,
  view: pure fn(State) -> T fails error.Error,
) -> T {
  database.read(request, state => {
    if caller.role < roles.administrator_rank and not state.allows(caller.id, :see) {
      fail not_allowed()
    }

    view(state)
  })
}

// Makes a change, if the caller's role allows `action` when the change gets its turn.
pub fn write(
  request: Request,
  caller: SignedIn<Text>,
  action: Action,
  query_names: [Str] = [],
  change: fn(edit State, edit Tx) -> Response fails error.Error,
) -> Response {
  inputs.check_query(request, query_names)
  database.write(request, caller, (state, tx) => {
    if not state.allows(tx.user_id, action) { fail not_allowed() }
    explaining_breach(edit state, edit tx, change)
  })
}

// This is `write` for `:buy`. The proof of the rule on placed orders can't follow an action that's
// passed in.
pub fn write_as_purchasing(
  request: Request,
  caller: SignedIn<Text>,
  change: fn(edit State, edit Tx) -> Response fails error.Error,
) -> Response {
  inputs.check_query(request)
  database.write(request, caller, (state, tx) => {
    if not state.allows(tx.user_id, :buy) { fail not_allowed() }
    explaining_breach(edit state, edit tx, change)
  })
}

// Passes `view` the customer that the caller speaks for. It has to show nobody else's business.
pub fn read_as_customer<T: Copy + Owned>(
  request: Request,
  caller: SignedIn<Text>,
  view: pure fn(State, Code) -> T fails error.Error,
) -> T {
  database.read(request, state => view(state, state.customer_of(caller.id) else fail not_allowed()))
}

pub fn write_as_customer(
  request: Request,
  caller: SignedIn<Text>,
  change: fn(edit State, edit Tx, Code) -> Response fails error.Error,
) -> Response {
  inputs.check_query(request)
  database.write(request, caller, (state, tx) => {
    customer = state.customer_of(tx.user_id) else fail not_allowed()
    before = copy state
    response = change(edit state, edit tx, customer)

    // A customer isn't shown the breach, which is about the maker's plan.
    if breaches.find(before, state) is not none {
      fail error.conflict(
        "your planned batches rely on that consent, so ask the maker to replan them",
        code: "consent_relied_on",
      )
    }

    response
  })
}

pub fn read_as_administrator<T: Copy + Owned>(
  request: Request,
  caller: SignedIn<Text>,
  view: pure fn(State) -> T fails error.Error,
) -> T {
  if caller.role < roles.administrator_rank { fail not_allowed() }
  database.read(request, view)
}

// Makes a change, if the caller is an administrator when the change gets its turn.
pub fn administer(
  request: Request,
  caller: SignedIn<Text>,
  change: fn(edit State, edit Tx) -> Response fails error.Error,
) -> Response {
  inputs.check_query(request)
  database.write(request, caller, (state, tx) => {
    if tx.role < roles.administrator_rank { fail not_allowed() }
    explaining_breach(edit state, edit tx, change)
  })
}

// The keys of the answers that upgrade.stet has to fill in. That runs before there's any caller.
pub fn answers_without_modules() -> List<(Text, Text)> {
  state = database.state()
  var keys = List<(Text, Text)>()
  for row in state.answers.all() {
    if row.value().modules is none { keys.push(row.key()) }
  }

  keys
}

data Refusal is Json { error: Text, message: Text, breach: Breach }

// `State.rules` would refuse a change that breaks a promise, but couldn't say where it's broken.
fn explaining_breach(
  edit state: State,
  edit tx: Tx,
  change: fn(edit State, edit Tx) -> Response fails error.Error,
) -> Response {
  before = copy state
  response = change(edit state, edit tx)
  breach = breaches.find(before, state) else return response
  message = "that would break an approved changeover"
  http.json(409, json.encode(Refusal { error: "breaks_changeover", message, breach }))
}

fn not_allowed() -> error.Error {
  error.forbidden("your role doesn't allow that", code: "not_allowed")
}
