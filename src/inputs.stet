// Checks of a request that the library doesn't make. It refuses an unknown field only in a body
// that the handler takes, and can't tell whether a code names anything.
import error
import json { Json }
import url
import server/http { Request }
import ./state { State }

// A handler that edits the factory's data, and needs no body, takes this. It may be sent `{}`.
pub data NoBody {}

data NoFields is Json {}

pub NoBody is http.Input {
  source = :body
  fn read(request: Request, _name: Str) -> NoBody {
    sent = request.any_sent()
    if not sent.body().trim().is_empty() { _ = sent.json_strict<NoFields>() }
    NoBody {}
  }
}

// Fails with 400 if the query has a name that isn't among `known`.
pub fn check_query(request: Request, known: [Str] = []) {
  for param in url.parse_query(request.target().cut('?').1 else "") {
    if not known.has(param.name) {
      fail error.with_field(error.bad_request("isn't a query name of this route"), param.name)
    }
  }
}

// Fails with 400 unless the request's `field` names a part that exists.
pub fn check_part(state: State, part: Str, field: Str) {
  if not state.parts.has(part) {
    fail error.with_field(error.bad_request("no such part"), field)
  }
}

pub fn check_module(state: State, module: Str, field: Str) {
  if not state.modules.has(module) {
    fail error.with_field(error.bad_request("no such module"), field)
  }
}
