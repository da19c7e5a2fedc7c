// The routes for parts that are on their way.
import error
import json { Json }
import time { Date }
import server/http { Request, Response, SignedIn }
import server/verbs { Verbs }
import ./access
import ./factory { Code, Delivery, Stock, Units }
import ./inputs { NoBody }
import ./listing { Entry, Listing, PageQuery }

pub fn add_routes(edit router: http.Router<Text>) {
  router.read("GET /deliveries", list)
  router.write("PUT /deliveries/:delivery", put)
  router.write("DELETE /deliveries/:delivery", cancel)
  router.write("POST /deliveries/:delivery/place", place)
  router.write("POST /deliveries/:delivery/receive", receive)
}

fn list(caller: SignedIn<Text>, request: Request, query: PageQuery) -> Listing<Entry<Delivery>> {
  access.read(request, caller, state => listing.page_of(state.deliveries, query))
}

data NewDelivery is Json { part: Code, date: Date, quantity: Units }

fn put(caller: SignedIn<Text>, request: Request, delivery: Code, new: NewDelivery) -> Response {
  access.write_as_purchasing(request, caller, (state, _) => {
    inputs.check_part(state, new.part, field: "part")
    NewDelivery { part, date, quantity } = new
    expected = if state.deliveries.get(delivery) is some(known) {
      Delivery { ..known, part, date, quantity }
    } else {
      Delivery { part, date, quantity, is_placed: true }
    }

    state.deliveries.put(delivery, expected)
    http.json_of(200, listing.entry(delivery, expected))
  })
}

fn cancel(caller: SignedIn<Text>, request: Request, delivery: Code, _: NoBody) -> Response {
  access.write_as_purchasing(request, caller, (state, _) => {
    _ = error.found(state.deliveries.get(delivery))
    state.deliveries.remove(delivery)
    http.empty(204)
  })
}

fn place(caller: SignedIn<Text>, request: Request, delivery: Code, _: NoBody) -> Response {
  access.write_as_purchasing(request, caller, (state, _) => {
    placed = Delivery { ..error.found(state.deliveries.get(delivery)), is_placed: true }
    state.deliveries.put(delivery, placed)
    http.json_of(200, listing.entry(delivery, placed))
  })
}

// Moves a delivery into stock, in one change so that it's never counted twice or not at all.
fn receive(caller: SignedIn<Text>, request: Request, delivery: Code, _: NoBody) -> Response {
  access.write_as_purchasing(request, caller, (state, _) => {
    arrived = error.found(state.deliveries.get(delivery))
    var part = state.parts.get(arrived.part) else panic("a part is never removed")
    part.stock = Stock.of(part.stock + arrived.quantity) else fail error.conflict(
      "the stock would be over {factory.max_units}",
      code: "too_much_stock",
    )
    state.parts.put(arrived.part, part)
    state.deliveries.remove(delivery)
    http.json_of(200, listing.entry(arrived.part, part))
  })
}
