// The stored tables, and the ways to look rows up. rules.stet says how they may change.
part gathering, rules

import time { Date }
import server/saved_state { Tx }
import server/store
import ./breaches
import ./buyers
import ./buying
import ./changeover { Change, Changeover, Status }
import ./consent { Answer, Lot }
import ./factory { Batch, Built, Code, Contract, Delivery, FirstBuilt, Module, Part, Terms }
import ./faithful
import ./plan { Candidate, Plan, Planned, Scheduled }
import ./promises
import ./quotas
import ./revisions { account }
import ./roles { Action, Role }
import ./saved_promises
import ./sorting
import ./tracing

pub data BatchIndexes { production_order: store.Index<(Date, Text)> }

pub BatchIndexes is store.Indexes<Text, Batch> {
  fn add_keys(edit self, code: Text, batch: Batch) { @production_order.add((batch.date, code)) }
}

pub data DeliveryIndexes { changeover: store.Index<Text> }

pub DeliveryIndexes is store.Indexes<Text, Delivery> {
  fn add_keys(edit self, _code: Text, delivery: Delivery) {
    if delivery.final_purchase_for is some(id) { @changeover.add(id) }
    if delivery.new_purchase_for is some(id) { @changeover.add(id) }
  }
}

// One that has begun is found by each of its modules, and by each part that it adds and doesn't
// remove.
pub data ChangeoverIndexes {
  status: store.Index<Text>,
  begun_in: store.Index<Text>,
  begun_adding: store.Index<Text>,
}

pub ChangeoverIndexes is store.Indexes<Text, Changeover> {
  fn add_keys(edit self, _id: Text, row: Changeover) {
    claim every name: Text {
      @status.has(name) == ((old @status).has(name) or name == row.status.name)
    }

    claim every module: Text {
      @begun_in.has(module)
        == ((old @begun_in).has(module)
          or (row.status is :begun and any change in row.changes { change.module == module }))
    }

    @status.add(row.status.name)
    if row.status is not :begun { return }
    for module in Set.of(row.changes.map(change => change.module)) { @begun_in.add(module) }
    for part in Set.of(row.changes.filter_map(change => change.add?.part)) {
      if buying.only_adds(row.changes, part) { @begun_adding.add(part) }
    }
  }
}

pub type State {
  pub roles: store.Table<Text, Role> = store.Table(),  // by member id
  pub parts: store.Table<Text, Part> = store.Table(),  // by code, as are the rest
  pub modules: store.Table<Text, Module> = store.Table(),
  pub contracts: store.Table<Text, Contract> = store.Table(),
  pub batches: store.Table<Text, Batch, store.InMemory, BatchIndexes> = store.Table(),
  pub built: store.Table<Text, Built> = store.Table(),
  pub deliveries: store.Table<Text, Delivery, store.InMemory, DeliveryIndexes> = store.Table(),
  // by id
  pub changeovers: store.Table<Text, Changeover, store.InMemory, ChangeoverIndexes> = store.Table(),
  pub samples: store.Table<(Text, Text), Lot> = store.Table(),     // by changeover and customer
  pub answers: store.Table<(Text, Text), Answer> = store.Table(),  // the same
  // The revision of a module that a changeover began, by module and changeover.
  pub begun_revisions: store.Table<(Text, Text), Int> = store.Table(),
  pub first_built: store.Table<(Text, Int), FirstBuilt> = store.Table(),  // by account and revision
}

pub State is store.Tables

pub proof fn new_state_keeps_promises() { claim saved_promises.are_kept(State {}) }

pub const database = saved_state.Database<State>.new()

pub fn State.allows(self, member_id: Str, action: Action) -> Bool {
  @roles.get(member_id) is some(role) and roles.may(role, action)
}

// Whether just the same deliveries are placed as in `before`, and none of them was edited.
pub spec fn State.has_same_placed(self, before: State) -> Bool {
  every code: Text {
    (now, was) = (@deliveries.row(code), before.deliveries.row(code))
    if now?.is_placed == true or was?.is_placed == true { identical(now, was) }
  }
}

// The customer that a member speaks for, if any.
pub fn State.customer_of(self, member_id: Str) -> Code? {
  if @roles.get(member_id) is some(:customer(customer)) { customer } else { none }
}

pub fn State.terms_of(self, part: Str) -> Terms {
  @parts.get(part)?.terms else panic("a part is never removed")
}

// The modules whose changes a customer's notice shows today, in order.
pub fn State.modules_shown(self, id: Str, customer: Str) -> Frozen<List<Code>> {
  row = @changeovers.get(id) else return Frozen.of([])
  contract = @contracts.get(customer) else return Frozen.of([])
  Frozen.of(row.modules_under(contract))
}

pub fn State.with_status(self, status: Status) -> List<(Text, Changeover)> {
  claim identical(result, @changeovers.entries().filter(((_, row)) => row.status == status))
  claim every (id, row) in result {
    identical(@changeovers.row(id), some(row)) and row.status == status
  }

  claim every id: Text {
    if @changeovers.row(id)?.status == status {
      any (found, _) in result { found == id }
    }
  }

  claim result.strictly_sorted((a, b) => a.0 < b.0)

  found = @changeovers.all_with_key(it => it.status, status.name).to_list()
  spec matching = @changeovers.entries().filter(((_, row)) => row.status == status)
  prove found.strictly_sorted((a, b) => a.0 < b.0)
  prove every (id, row) in found {
    identical(@changeovers.row(id), some(row)) and row.status == status
  }

  proof same_members_sorted(found, matching, (a, b) => a.0 < b.0)
  found
}

// The changes of the changeovers that were approved in `before`, and have now begun.
pub fn State.changes_begun_since(self, before: State) -> List<Change> {
  claim every module: Text, part: Text {
    result.sum(change => promises.effect(change, module, part))
      == before.changeovers.entries().sum(((id, row)) => {
        if row.status is :approved and @changeovers.row(id)?.status == :begun {
          row.changes.sum(change => promises.effect(change, module, part))
        } else {
          0
        }
      })
  }

  var changes = List<Change>()
  approved = before.with_status(:approved)
  for done, (id, row) in approved {
    invariant every module: Text, part: Text {
      changes.sum(change => promises.effect(change, module, part))
        == approved[..done].sum(((earlier, found)) => {
          if @changeovers.row(earlier)?.status == :begun {
            found.changes.sum(change => promises.effect(change, module, part))
          } else {
            0
          }
        })
    }

    if @changeovers.get(id)?.status == :begun { changes.extend(row.changes) }
  }

  changes
}

// The code of the batch that's due to be built next.
pub fn State.next_batch(self) -> Text? {
  claim if result is some(next) { @batches.row(next) is not none }
  claim every code: Text {
    if @batches.row(code) is some(batch) {
      result is some(next)
        and @batches.row(next) is some(first)
        and (first.date, next) <= (batch.date, code)
    }
  }

  @batches.all_by(it => it.production_order).limit(1).keys().first()
}
