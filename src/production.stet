// The routes for planned batches.
import error
import json { Json }
import time { Date }
import server/http { Request, Response, SignedIn }
import server/verbs { Verbs }
import ./access
import ./factory { Batch, BatchSize, Code, Customers }
import ./inputs { NoBody }
import ./listing { Entry, Listing, PageQuery }
import ./replanning

pub fn add_routes(edit router: http.Router<Text>) {
  router.read("GET /batches", list)
  router.write("PUT /batches/:batch", put)
  router.write("DELETE /batches/:batch", cancel)
}

fn list(caller: SignedIn<Text>, request: Request, query: PageQuery) -> Listing<Entry<Batch>> {
  access.read(request, caller, state => {
    in_order = state.batches.all_by(it => it.production_order)
    page = in_order.page(query.from, query.limit, (code, batch) => listing.entry(code, batch))
    Listing { items: page.items, next: page.next }
  })
}

data NewBatch is Json { module: Code, date: Date, quantity: BatchSize, customers: Customers }

fn put(caller: SignedIn<Text>, request: Request, batch: Code, new: NewBatch) -> Response {
  access.write(request, caller, :plan, (state, tx) => {
    if state.built.has(batch) { fail error.conflict("it has been built", code: "built") }
    inputs.check_module(state, new.module, field: "module")
    for at, customer in new.customers {
      if not (state.contracts.get(customer) is some(contract)
          and contract.modules.has(new.module)) {
        fail error.with_field(
          error.bad_request("has no contract for that module"),
          "customers[{at}]",
        )
      }
    }

    planned = Batch {
      module: new.module,
      date: new.date,
      quantity: new.quantity,
      customers: new.customers,
    }

    state.batches.put(batch, planned)
    replanning.follow_plan(edit state, edit tx)
    http.json_of(200, listing.entry(batch, planned))
  })
}

fn cancel(caller: SignedIn<Text>, request: Request, batch: Code, _: NoBody) -> Response {
  access.write(request, caller, :plan, (state, tx) => {
    _ = error.found(state.batches.get(batch))
    state.batches.remove(batch)
    replanning.follow_plan(edit state, edit tx)
    http.empty(204)
  })
}
