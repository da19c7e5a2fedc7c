// The route that tells the planner what has been approved.
import json { Json }
import time { Date }
import server/http { Request, SignedIn }
import server/verbs { Verbs }
import ./access
import ./changeover { Change, Changeover }
import ./factory { Delivery }
import ./listing { Entry }
import ./plan { Plan, Scheduled }
import ./state { State }
import ./supply { Purchase }

pub fn add_routes(edit router: http.Router<Text>) { router.read("GET /instructions", list) }

// The changeover starts with `batch`, and `first_batches` has the first changed batch of each
// module that has one planned. `date` follows the batch if it's moved. The purchases are as they
// were signed.
// `still_to_arrive` has their deliveries, and any from before the changeover was reopened.
data Instruction {
  changeover: Text,
  title: Text,
  changes: List<Change>,
  batch: Text,
  date: Date,
  first_batches: Map<Text, Text>,
  final_purchases: List<Purchase>,
  still_to_arrive: List<Entry<Delivery>>,
}

data Instructions is Json { items: List<Instruction> }

// Lists the approved changeovers that haven't begun, soonest first.
fn list(caller: SignedIn<Text>, request: Request) -> Instructions {
  access.read(request, caller, state => {
    plan = state.plan()
    in_order = plan.approved.sorted_by(scheduled => scheduled.start)
    Instructions { items: in_order.map(scheduled => instruction_for(state, plan, scheduled)) }
  })
}

// Whether a delivery is a final purchase that was made for this changeover, or is of an old part of
// it.
spec fn is_awaited(delivery: Delivery, id: Str, row: Changeover) -> Bool {
  delivery.final_purchase_for is some(buyer)
    and (buyer == id or any change in row.changes { change.remove?.part == delivery.part })
}

// It has each of those once, as it's saved, and no other delivery. They're by date and then by
// code.
spec fn shows_purchases(instruction: Instruction, state: State) -> Bool {
  (id, shown) = (instruction.changeover, instruction.still_to_arrive)
  row = state.changeovers.row(id) else return false
  (every entry in shown {
    state.deliveries.row(entry.code) == entry.row.value and is_awaited(entry.row.value, id, row)
  })
    and (every code: Text {
      if state.deliveries.row(code) is some(delivery) and is_awaited(delivery, id, row) {
        any entry in shown { entry.code == code }
      }
    })
    and shown.strictly_sorted((a, b) => (a.row.value.date, a.code) < (b.row.value.date, b.code))
}

fn instruction_for(state: State, plan: Plan, scheduled: Scheduled) -> Instruction {
  claim result.changeover == scheduled.id and shows_purchases(result, state)

  row = state.changeovers.get(scheduled.id) else panic("the plan was made from this state")
  proposal = row.proposal else panic("an approved changeover has a proposal")
  var first_batches = Map<Text, Text>()
  for planned in plan.batches[scheduled.start..] {
    module = planned.batch.module
    if scheduled.alters(module) and not first_batches.has(module) {
      first_batches[module] = planned.code
    }
  }

  bought = state.deliveries.all_with_key(it => it.changeover, scheduled.id).to_list()
  first = plan.batches[scheduled.start]
  Instruction {
    changeover: scheduled.id,
    title: row.title,
    changes: row.changes,
    batch: first.code,
    date: first.batch.date,
    first_batches,
    final_purchases: proposal.choice.final_purchases,
    still_to_arrive: bought.map(((code, delivery)) => listing.entry(code, delivery)),
  }
}
