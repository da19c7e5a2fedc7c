// The routes by which an administrator lets people in. Someone who has only joined can do nothing.
import error
import json { Json }
import server/http { Request, Response, SignedIn }
import server/verbs { Verbs }
import ./access
import ./roles { Role }

pub fn add_routes(edit router: http.Router<Text>) {
  router.write("PUT /people/:id/role", give_role)
}

data RoleBody is Json { role: Role }

fn give_role(caller: SignedIn<Text>, request: Request, id: Str, body: RoleBody) -> Response {
  access.administer(request, caller, (state, tx) => {
    member = error.found(tx.members.get(id))
    if member.role >= roles.administrator_rank {
      fail error.conflict("an administrator can't have another role", code: "is_administrator")
    }

    state.roles.put(id, body.role)
    tx.withhold_stored_responses(id)
    http.json_of(200, body)
  })
}
