// The routes for customers' contracts.
import error
import json { Json }
import server/http { Request, Response, SignedIn }
import server/verbs { Verbs }
import ./access
import ./factory { Code, Contract, Requirement }
import ./inputs
import ./listing { Entry, Listing, PageQuery }

pub fn add_routes(edit router: http.Router<Text>) {
  router.read("GET /customers", list)
  router.write("PUT /customers/:customer", put_contract)
}

fn list(caller: SignedIn<Text>, request: Request, query: PageQuery) -> Listing<Entry<Contract>> {
  access.read(request, caller, state => listing.page_of(state.contracts, query))
}

data NewContract is Json { modules: Map<Code, Requirement> }

// A looser contract would get round a customer's consent, so this is for an administrator, who has
// no part in a changeover.
fn put_contract(
  caller: SignedIn<Text>,
  request: Request,
  customer: Code,
  new: NewContract,
) -> Response {
  access.administer(request, caller, (state, _) => {
    for module, _ in new.modules {
      inputs.check_module(state, module, field: "modules.{module}")
    }

    for row in state.batches.all() {
      batch = row.value()
      if batch.customers.has(customer) and not new.modules.has(batch.module) {
        fail error.conflict("it leaves out a module that's planned for them", code: "has_batches")
      }
    }

    contract = Contract { modules: Frozen.of(new.modules) }
    state.contracts.put(customer, contract)
    http.json_of(200, listing.entry(customer, contract))
  })
}
