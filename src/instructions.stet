// The route that tells the planner what has been approved.
import json { Json }
import time { Date }
import server/http { Request, SignedIn }
import server/verbs { Verbs }
import ./access
import ./agreement
import ./changeover { Change, Changeover, Status, alters }
import ./factory { Delivery }
import ./listing { Entry }
import ./plan { Plan, Scheduled }
import ./sorting
import ./state { State }
import ./supply { Purchase }

pub fn add_routes(edit router: http.Router<Text>) { router.read("GET /instructions", list) }

// The changeover starts with `batch`, and `date` follows that if it's moved. Until it has begun,
// `first_batches` has the first changed batch of each module that has one planned. The purchases
// are as they were signed. `still_to_arrive` has their deliveries, and every other final purchase
// of its old parts, since it may count on those too.
data Instruction {
  changeover: Text,
  title: Text,
  status: Status,
  changes: List<Change>,
  batch: Text,
  date: Date,
  first_batches: Map<Text, Text>,
  final_purchases: List<Purchase>,
  still_to_arrive: List<Entry<Delivery>>,
}

data Instructions is Json { items: List<Instruction> }

fn list(caller: SignedIn<Text>, request: Request) -> Instructions {
  access.read(request, caller, state => Instructions { items: instructions_in(state) })
}

// Whether a changeover is approved, or has begun and has a final purchase still to arrive.
spec fn is_outstanding(state: State, id: Str) -> Bool {
  match state.changeovers.row(id)?.status {
    some(:approved) => true
    some(:begun) => any code: Text { state.deliveries.row(code)?.final_purchase_for == id }
    else => false
  }
}

spec fn is_listed(instructions: [Instruction], id: Str) -> Bool {
  any instruction in instructions { instruction.changeover == id }
}

// Those that have begun come first. Both kinds are by date, and then by batch.
fn instructions_in(state: State) -> List<Instruction> {
  claim every id: Text { is_listed(result, id) == is_outstanding(state, id) }
  claim every instruction in result { shows_purchases(instruction, state) }

  purchases = purchases_in(state)
  begun_instructions(state, purchases) + approved_instructions(state, purchases)
}

fn begun_instructions(state: State, purchases: [Entry<Delivery>]) -> List<Instruction> {
  proved require are_final_purchases(purchases, state)
  claim every id: Text {
    is_listed(result, id)
      == (state.changeovers.row(id)?.status == :begun and is_outstanding(state, id))
  }

  claim every instruction in result { shows_purchases(instruction, state) }

  ids = begun_with_purchases(state, purchases)
  instructions = ids.map(id => instruction_for(state, purchases, id, Map()))
  prove every id: Text { is_listed(instructions, id) == ids.has(id) }
  instructions.sorted_by(
    instruction => (instruction.date, instruction.batch[..], instruction.changeover[..])
  )
}

fn approved_instructions(state: State, purchases: [Entry<Delivery>]) -> List<Instruction> {
  proved require are_final_purchases(purchases, state)
  claim every id: Text {
    is_listed(result, id) == (state.changeovers.row(id)?.status == :approved)
  }

  claim every instruction in result { shows_purchases(instruction, state) }

  plan = state.plan()
  proof agreement.lists_approved(state)
  in_order = plan.approved.sorted_by(scheduled => scheduled.start)
  prove every id: Text {
    (any scheduled in in_order { scheduled.id == id })
      == (state.changeovers.row(id)?.status == :approved)
  }

  in_order.map(
    scheduled => instruction_for(state, purchases, scheduled.id, first_batches_of(plan, scheduled))
  )
}

// Whether a delivery is a final purchase that was made for this changeover, or is of an old part of
// it.
spec fn is_awaited(delivery: Delivery, id: Str, row: Changeover) -> Bool {
  delivery.final_purchase_for is some(buyer)
    and (buyer == id or any change in row.changes { change.remove?.part == delivery.part })
}

// It has each wanted delivery once, as it's saved, and no other. They're by date and then by code.
spec fn lists(shown: [Entry<Delivery>], state: State, is_wanted: fn(Delivery) -> Bool) -> Bool {
  (every entry in shown {
    state.deliveries.row(entry.code) == entry.row.value and is_wanted(entry.row.value)
  })
    and (every code: Text {
      if state.deliveries.row(code) is some(delivery) and is_wanted(delivery) {
        any entry in shown { entry.code == code }
      }
    })
    and shown.strictly_sorted((a, b) => (a.row.value.date, a.code) < (b.row.value.date, b.code))
}

spec fn are_final_purchases(shown: [Entry<Delivery>], state: State) -> Bool {
  lists(shown, state, delivery => delivery.final_purchase_for is not none)
}

spec fn shows_purchases(instruction: Instruction, state: State) -> Bool {
  id = instruction.changeover
  state.changeovers.row(id) is some(row)
    and lists(instruction.still_to_arrive, state, delivery => is_awaited(delivery, id, row))
}

fn purchases_in(state: State) -> List<Entry<Delivery>> {
  claim are_final_purchases(result, state)

  rows = state.deliveries.all().to_list()
  by_code = rows.map(((code, delivery)) => listing.entry(code, delivery))
  entries = sorting.by_date_then_code(by_code, entry => entry.row.value.date, entry => entry.code)
  prove lists(entries, state, _ => true)
  entries.filter(entry => entry.row.value.final_purchase_for is not none)
}

// The ids of the changeovers that have begun, and that any of these purchases was made for.
fn begun_with_purchases(state: State, purchases: [Entry<Delivery>]) -> List<Text> {
  proved require are_final_purchases(purchases, state)
  claim every id: Text {
    result.has(id) == (state.changeovers.row(id)?.status == :begun and is_outstanding(state, id))
  }

  buyers = Set.of(purchases.filter_map(entry => entry.row.value.final_purchase_for))
  buyers.keys().filter(id => state.changeovers.get(id)?.status == :begun)
}

fn first_batches_of(plan: Plan, scheduled: Scheduled) -> Map<Text, Text> {
  var first_batches = Map<Text, Text>()
  for planned in plan.batches[scheduled.start..] {
    module = planned.batch.module
    if alters(scheduled.changes, module) and not first_batches.has(module) {
      first_batches[module] = planned.code
    }
  }

  first_batches
}

fn instruction_for(
  state: State,
  purchases: [Entry<Delivery>],
  id: Str,
  take first_batches: Map<Text, Text>,
) -> Instruction {
  proved require are_final_purchases(purchases, state)
  claim result.changeover == id and shows_purchases(result, state)

  row = state.changeovers.get(id) else panic("its id was found in this state")
  choice = row.proposal?.choice else panic("an approved or begun changeover has a proposal")
  first = if row.status is :begun {
    state.built.get(choice.batch)?.batch
  } else {
    state.batches.get(choice.batch)
  }

  Instruction {
    changeover: id,
    title: row.title,
    status: row.status,
    changes: row.changes,
    batch: choice.batch,
    date: first?.date else panic("its batch is planned until it begins, and built from then on"),
    first_batches,
    final_purchases: choice.final_purchases,
    still_to_arrive: awaited_by(id, row, purchases),
  }
}

fn awaited_by(id: Str, row: Changeover, purchases: [Entry<Delivery>]) -> List<Entry<Delivery>> {
  old_parts = Set.of(row.old_parts())
  purchases.filter(
    entry => entry.row.value.final_purchase_for == id or old_parts.has(entry.row.value.part)
  )
}
