// The service's purchases are orders until purchasing places them. This saves them, and lists them.
import format { Flat }
import json { Json }
import time { Date }
import server/http { Request, SignedIn }
import server/saved_state { Tx }
import server/verbs { Verbs }
import ./access
import ./factory { Code, Delivery, Units }
import ./sorting
import ./state { State }

pub fn add_routes(edit router: http.Router<Text>) { router.read("GET /orders", list) }

// A last purchase of an old part, or one of a new part. Its name begins the delivery's code.
pub type Kind = final | new

// Saves a purchase for the changeover `buyer`, as an unplaced delivery.
pub fn add(
  edit state: State,
  edit tx: Tx,
  kind: Kind,
  buyer: Str,
  part: Code,
  date: Date,
  quantity: Units,
) {
  state.deliveries.insert("{kind.name}-{tx.new_id()}", Delivery {
    part,
    date,
    quantity,
    final_purchase_for: if kind is :final { buyer } else { none },
    new_purchase_for: if kind is :new { buyer } else { none },
    is_placed: false,
  })
}

data Order { code: Text, delivery: Flat<Delivery>, order_by: Date, is_late: Bool }
data Orders is Json { items: List<Order> }

fn list(caller: SignedIn<Text>, request: Request) -> Orders {
  today = factory.date_at(Clock.now())
  access.read(request, caller, state => Orders { items: orders_in(state, today) })
}

// The unplaced deliveries, by `order_by` and then by code.
fn orders_in(state: State, today: Date) -> List<Order> {
  claim every order in result {
    state.deliveries.row(order.code) == order.delivery.value and not order.delivery.value.is_placed
  }

  claim every code: Text {
    if state.deliveries.row(code) is some(delivery) and not delivery.is_placed {
      any order in result { order.code == code }
    }
  }

  claim result.all_distinct(order => order.code)
  claim result.strictly_sorted((a, b) => (a.order_by, a.code) < (b.order_by, b.code))

  rows = state.deliveries.all().to_list()
  unplaced = rows.filter(((_, delivery)) => not delivery.is_placed)
  prove every code: Text {
    if state.deliveries.row(code) is some(delivery) and not delivery.is_placed {
      any (found, _) in unplaced { found == code }
    }
  }

  orders = unplaced.map(((code, delivery)) => order_for(state, code, delivery, today))
  sorting.by_date_then_code(orders, order => order.order_by, order => order.code)
}

// Purchasing can move a delivery to any date, so the day to order it may be before the first Date.
fn order_for(state: State, code: Str, delivery: Delivery, today: Date) -> Order {
  claim result.code == code and result.delivery.value == delivery

  terms = state.terms_of(delivery.part)
  Order {
    code,
    delivery: Flat(delivery),
    order_by: terms.order_by(delivery.date) else Date { year: 0, month: 1, day: 1 },
    is_late: terms.is_late(delivery.date, today),
  }
}
