// Who may do what. Handlers reach the data through these functions, and don't test the caller
// themselves.
import error
import server/http { Request, Response, SignedIn }
import server/saved_state { Tx }
import ./roles
import ./state { database, State }

// Makes a change, if the caller is an administrator when the change gets its turn.
pub fn administer(
  request: Request,
  caller: SignedIn<Text>,
  change: fn(edit State, edit Tx) -> Response fails error.Error,
) -> Response {
  database.write(request, caller, (state, tx) => {
    if tx.role < roles.administrator_rank { fail not_allowed() }
    change(edit state, edit tx)
  })
}

fn not_allowed() -> error.Error {
  error.forbidden("your role doesn't allow that", code: "not_allowed")
}
