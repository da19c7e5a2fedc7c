// Finds the first batch of each module in which a customer gets a change. It looks only at the
// batches that name that customer, since the others aren't their business.
import json { Json }
import time { Date }
import ./changeover { Changeover }
import ./factory { Code }
import ./first_promises as promised
import ./plan { Planned }
import ./revisions
import ./state { State }

pub data FirstChanged is Json { module: Code, batch: Text, date: Date, is_built: Bool }

// `planned` has the customer's planned batches, in the order of production.
pub data Recipient { customer: Code, planned: List<Planned> }

// Whether `planned` has just what it should.
pub spec fn Recipient.is_from(self, state: State) -> Bool {
  (every it in @planned {
    identical(state.batches.row(it.code), some(it.batch))
      and any named in it.batch.customers { named == @customer }
  })
    and (every code: Text {
      if state.batches.row(code) is some(batch)
          and any named in batch.customers { named == @customer } {
        any it in @planned { it.code == code }
      }
    })
    and @planned.strictly_sorted((a, b) => (a.batch.date, a.code) < (b.batch.date, b.code))
}

// Gathering their batches once saves a search of the whole plan for each notice in a page.
pub fn Recipient.new(state: State, customer: Code) -> Recipient {
  claim result.customer == customer and result.is_from(state)

  planned = state.planned_batches().filter(it => it.batch.customers.any(named => named == customer))
  Recipient { customer, planned }
}

pub fn Recipient.first_changed(
  self,
  state: State,
  id: Str,
  row: Changeover,
  modules: [Code],
) -> List<FirstChanged> {
  claim if @is_from(state) and identical(state.changeovers.row(id), some(row)) {
    @has_firsts(result, state, id, modules)
  }

  var entries = List<FirstChanged>()
  for done, module in modules {
    invariant if @is_from(state) and identical(state.changeovers.row(id), some(row)) {
      @has_firsts(entries, state, id, modules[..done])
    }

    if @first_in(state, id, row, module) is some(entry) { entries.push(entry) }
  }

  entries
}

spec fn Recipient.has_firsts(
  self,
  entries: [FirstChanged],
  state: State,
  id: Str,
  modules: [Code],
) -> Bool {
  (every entry in entries {
    modules.has(entry.module) and promised.is_first(entry, state, id, @customer)
  })
    and (every module in modules {
      if promised.has_any(state, id, module, @customer) {
        any entry in entries { entry.module == module }
      }
    })
    and if modules.strictly_sorted((a, b) => a < b) {
      entries.strictly_sorted((a, b) => a.module < b.module)
    }
}

fn Recipient.first_in(self, state: State, id: Str, row: Changeover, module: Code) -> FirstChanged? {
  claim if @is_from(state) and identical(state.changeovers.row(id), some(row)) {
    match result {
      some(entry) => entry.module == module and promised.is_first(entry, state, id, @customer)
      none => not promised.has_any(state, id, module, @customer)
    }
  }

  match row.status {
    :approved => @first_from_start(state, row, module)
    :begun => @first_since_begun(state, id, module)
    :open | :proposed | :withdrawn => none
  }
}

fn Recipient.first_from_start(self, state: State, row: Changeover, module: Code) -> FirstChanged? {
  start = row.proposal?.choice.batch else panic("an approved changeover has a proposal")
  date = state.batches.get(start)?.date else panic("its batch is planned until it begins")
  @first_planned(module, it => (date, start[..]) <= (it.batch.date, it.code[..]))
}

// Every planned batch has the change by now, whatever its date. If an earlier release began it,
// there's no revision, and no telling which batches have been built since.
fn Recipient.first_since_begun(self, state: State, id: Str, module: Code) -> FirstChanged? {
  revision = try state.begun_revisions.get((module, id))
  first = revisions.first_built_since(state, revisions.account(module, @customer), revision)
    else return @first_planned(module, _ => true)
  FirstChanged { module, batch: first.batch, date: first.date, is_built: true }
}

fn Recipient.first_planned(self, module: Code, is_changed: fn(Planned) -> Bool) -> FirstChanged? {
  first = try @planned.first_where(it => it.batch.module == module and is_changed(it))
  FirstChanged { module, batch: first.code, date: first.batch.date, is_built: false }
}
