// The routes by which an administrator lets people in. Someone who has only joined can do nothing.
import error
import json { Json }
import server/http { Request, Response, SignedIn }
import server/verbs { Verbs }
import ./access
import ./inputs { NoBody }
import ./listing { Listing, PageQuery }
import ./roles { Role }
import ./state { database }

pub fn add_routes(edit router: http.Router<Text>) {
  router.read("GET /people", list)
  router.write("PUT /people/:id/role", give_role)
  router.write("DELETE /people/:id/role", take_role)
}

data Person is Json { id: Text, name: Text, role: Role? }

fn list(caller: SignedIn<Text>, request: Request, query: PageQuery) -> Listing<Person> {
  page = database.members().list(query.from, query.limit)
  access.read_as_administrator(request, caller, state => {
    items = page.items.map(member => {
      Person { id: member.id, name: member.name, role: state.roles.get(member.id) }
    })

    Listing { items, next: page.next }
  })
}

data RoleBody is Json { role: Role }

fn give_role(caller: SignedIn<Text>, request: Request, id: Str, body: RoleBody) -> Response {
  access.administer(request, caller, (state, tx) => {
    member = error.found(tx.members.get(id))
    if member.role >= roles.administrator_rank {
      fail error.conflict("an administrator can't have another role", code: "is_administrator")
    }

    if body.role is :customer(customer) and not state.contracts.has(customer) {
      fail error.with_field(error.bad_request("no such customer"), "role")
    }

    state.roles.put(id, body.role)
    tx.withhold_stored_responses(id)
    http.json_of(200, body)
  })
}

fn take_role(caller: SignedIn<Text>, request: Request, id: Str, _: NoBody) -> Response {
  access.administer(request, caller, (state, tx) => {
    _ = error.found(state.roles.get(id))
    state.roles.remove(id)
    tx.withhold_stored_responses(id)
    http.empty(204)
  })
}
