// The stored data, and the rules that every change to it has to pass.
part gathering

import time { Date }
import server/saved_state { Tx }
import server/store
import ./breaches
import ./buyers
import ./buying
import ./changeover { Change, Changeover, Status }
import ./consent { Answer, Lot }
import ./factory { Batch, Built, Code, Contract, Delivery, FirstBuilt, Module, Part, Terms }
import ./faithful
import ./plan { Candidate, Plan, Planned, Scheduled }
import ./promises
import ./quotas
import ./revisions { account }
import ./roles { Action, Role }
import ./saved_promises
import ./sorting
import ./tracing

pub data BatchIndexes { production_order: store.Index<(Date, Text)> }

pub BatchIndexes is store.Indexes<Text, Batch> {
  fn add_keys(edit self, code: Text, batch: Batch) { @production_order.add((batch.date, code)) }
}

pub data DeliveryIndexes { changeover: store.Index<Text> }

pub DeliveryIndexes is store.Indexes<Text, Delivery> {
  fn add_keys(edit self, _code: Text, delivery: Delivery) {
    if delivery.final_purchase_for is some(id) { @changeover.add(id) }
    if delivery.new_purchase_for is some(id) { @changeover.add(id) }
  }
}

// One that has begun is found by each of its modules, and by each part that it adds and doesn't
// remove.
pub data ChangeoverIndexes {
  status: store.Index<Text>,
  begun_in: store.Index<Text>,
  begun_adding: store.Index<Text>,
}

pub ChangeoverIndexes is store.Indexes<Text, Changeover> {
  fn add_keys(edit self, _id: Text, row: Changeover) {
    claim every name: Text {
      @status.has(name) == ((old @status).has(name) or name == row.status.name)
    }

    claim every module: Text {
      @begun_in.has(module)
        == ((old @begun_in).has(module)
          or (row.status is :begun and any change in row.changes { change.module == module }))
    }

    @status.add(row.status.name)
    if row.status is not :begun { return }
    for module in Set.of(row.changes.map(change => change.module)) { @begun_in.add(module) }
    for part in Set.of(row.changes.filter_map(change => change.add?.part)) {
      if buying.only_adds(row.changes, part) { @begun_adding.add(part) }
    }
  }
}

pub type State {
  pub roles: store.Table<Text, Role> = store.Table(),  // by member id
  pub parts: store.Table<Text, Part> = store.Table(),  // by code, as are the rest
  pub modules: store.Table<Text, Module> = store.Table(),
  pub contracts: store.Table<Text, Contract> = store.Table(),
  pub batches: store.Table<Text, Batch, store.InMemory, BatchIndexes> = store.Table(),
  pub built: store.Table<Text, Built> = store.Table(),
  pub deliveries: store.Table<Text, Delivery, store.InMemory, DeliveryIndexes> = store.Table(),
  // by id
  pub changeovers: store.Table<Text, Changeover, store.InMemory, ChangeoverIndexes> = store.Table(),
  pub samples: store.Table<(Text, Text), Lot> = store.Table(),     // by changeover and customer
  pub answers: store.Table<(Text, Text), Answer> = store.Table(),  // the same
  // The revision of a module that a changeover began, by module and changeover.
  pub begun_revisions: store.Table<(Text, Text), Int> = store.Table(),
  pub first_built: store.Table<(Text, Int), FirstBuilt> = store.Table(),  // by account and revision
}

pub State is store.Tables

pub proof fn new_state_keeps_promises() { claim saved_promises.are_kept(State {}) }

pub const database = saved_state.Database<State>.new()

pub fn State.allows(self, member_id: Str, action: Action) -> Bool {
  @roles.get(member_id) is some(role) and roles.may(role, action)
}

// Whether just the same deliveries are placed as in `before`, and none of them was edited.
pub spec fn State.has_same_placed(self, before: State) -> Bool {
  every code: Text {
    (now, was) = (@deliveries.row(code), before.deliveries.row(code))
    if now?.is_placed == true or was?.is_placed == true { identical(now, was) }
  }
}

// The customer that a member speaks for, if any.
pub fn State.customer_of(self, member_id: Str) -> Code? {
  if @roles.get(member_id) is some(:customer(customer)) { customer } else { none }
}

pub fn State.terms_of(self, part: Str) -> Terms {
  @parts.get(part)?.terms else panic("a part is never removed")
}

// The modules whose changes a customer's notice shows today, in order.
pub fn State.modules_shown(self, id: Str, customer: Str) -> Frozen<List<Code>> {
  row = @changeovers.get(id) else return Frozen.of([])
  contract = @contracts.get(customer) else return Frozen.of([])
  Frozen.of(row.modules_under(contract))
}

pub fn State.with_status(self, status: Status) -> List<(Text, Changeover)> {
  claim identical(result, @changeovers.entries().filter(((_, row)) => row.status == status))
  claim every (id, row) in result {
    identical(@changeovers.row(id), some(row)) and row.status == status
  }

  claim every id: Text {
    if @changeovers.row(id)?.status == status {
      any (found, _) in result { found == id }
    }
  }

  claim result.strictly_sorted((a, b) => a.0 < b.0)

  found = @changeovers.all_with_key(it => it.status, status.name).to_list()
  spec matching = @changeovers.entries().filter(((_, row)) => row.status == status)
  prove found.strictly_sorted((a, b) => a.0 < b.0)
  prove every (id, row) in found {
    identical(@changeovers.row(id), some(row)) and row.status == status
  }

  proof same_members_sorted(found, matching, (a, b) => a.0 < b.0)
  found
}

// The changes of the changeovers that were approved in `before`, and have now begun.
pub fn State.changes_begun_since(self, before: State) -> List<Change> {
  claim every module: Text, part: Text {
    result.sum(change => promises.effect(change, module, part))
      == before.changeovers.entries().sum(((id, row)) => {
        if row.status is :approved and @changeovers.row(id)?.status == :begun {
          row.changes.sum(change => promises.effect(change, module, part))
        } else {
          0
        }
      })
  }

  var changes = List<Change>()
  approved = before.with_status(:approved)
  for done, (id, row) in approved {
    invariant every module: Text, part: Text {
      changes.sum(change => promises.effect(change, module, part))
        == approved[..done].sum(((earlier, found)) => {
          if @changeovers.row(earlier)?.status == :begun {
            found.changes.sum(change => promises.effect(change, module, part))
          } else {
            0
          }
        })
    }

    if @changeovers.get(id)?.status == :begun { changes.extend(row.changes) }
  }

  changes
}

// The code of the batch that's due to be built next.
pub fn State.next_batch(self) -> Text? {
  claim if result is some(next) { @batches.row(next) is not none }
  claim every code: Text {
    if @batches.row(code) is some(batch) {
      result is some(next)
        and @batches.row(next) is some(first)
        and (first.date, next) <= (batch.date, code)
    }
  }

  @batches.all_by(it => it.production_order).limit(1).keys().first()
}

// Whether each purchase that the service has just added is in whole packs, can still be ordered in
// time, and keeps a planned batch from being short.
fn State.are_purchases_sound(self, before: State, today: Date) -> Bool {
  var added = Map<Text, List<Delivery>>()
  _ = @deliveries.all_changes(before.deliveries, (_, was, now) => {
    if was is none and now is some(purchase) and not purchase.is_placed {
      added.get_or_insert(purchase.part, []).push(purchase)
    }

    true
  })

  if added.is_empty() { return true }
  plan = @plan()
  added.all((part, purchases) => {
    (terms, stock) = (@terms_of(part), plan.project(part))
    purchases.all(purchase => {
      first = plan.batches.partition_point(planned => planned.batch.date < purchase.date)
      purchase.quantity % terms.pack_size == 0
        and not terms.is_late(purchase.date, today)
        and stock[first..].any(level => level < purchase.quantity)
    })
  })
}

pub State is saved_state.Stored {
  keeps_members = true

  fn rules(before: State, after: State, edit tx: Tx) {
    // A new table won't compile until it's listed here.
    State {
      roles: given_roles,
      parts,
      modules,
      contracts,
      batches: _,
      deliveries,
      changeovers,
      samples,
      answers,
      built,
      begun_revisions,
      first_built,
    } = after

    roles_by_administrator =
      given_roles.all_changes(before.roles, (_, _, _) => { tx.role >= roles.administrator_rank })

    kept_roles_by_administrator =
      tx.keeps_rule("only an administrator gives roles", roles_by_administrator)
    proved require kept_roles_by_administrator

    contracts_by_administrator =
      contracts.all_changes(before.contracts, (_, _, _) => { tx.role >= roles.administrator_rank })

    kept_contracts_by_administrator =
      tx.keeps_rule("only an administrator records a contract", contracts_by_administrator)
    proved require kept_contracts_by_administrator

    never_removed = parts.all_changes(before.parts, (_, _, part) => part is not none)
      and modules.all_changes(before.modules, (_, _, module) => module is not none)
      and contracts.all_changes(before.contracts, (_, _, contract) => contract is not none)
    kept_never_removed = tx.keeps_rule("nothing that a row can refer to is removed", never_removed)
    proved require kept_never_removed

    begun_changes = after.changes_begun_since(before)
    designs_follow = modules.all_changes(before.modules, (code, was, now) => {
      design = was else return true
      now == changeover.redesign(code, design, begun_changes)
    })

    kept_designs_follow =
      tx.keeps_rule("a module's parts change only by a changeover", designs_follow)
    proved require kept_designs_follow

    begins_in_turn = changeovers.all_changes(before.changeovers, (_, was, now) => {
      if was?.status is some(:begun | :withdrawn) { return was == now }
      if now?.status != :begun { return true }
      was?.status == :approved
        and now?.proposal is some(proposal)
        and built.has(proposal.choice.batch)
    })

    kept_begins_in_turn = tx.keeps_rule(
      "a changeover begins when its approved batch is built, and for good",
      begins_in_turn,
    )
    proved require kept_begins_in_turn

    built_as_planned = built.all_changes(before.built, (code, was, now) => {
      was is none and before.next_batch() == code and now?.batch == before.batches.get(code)
    })

    kept_built_as_planned =
      tx.keeps_rule("only the next batch is built, as planned and for good", built_as_planned)
    proved require kept_built_as_planned

    revised_on_beginning = begun_revisions.all_changes(
      before.begun_revisions,
      ((_, id), was, _) => {
        was is none
          and before.changeovers.get(id)?.status == :approved
          and changeovers.get(id)?.status == :begun
      },
    )

    kept_revised_on_beginning = tx.keeps_rule(
      "a revision is recorded as its changeover begins, and for good",
      revised_on_beginning,
    )
    proved require kept_revised_on_beginning

    firsts_are_own = first_built.all_changes(before.first_built, ((owner, _), was, now) => {
      was is none
        and now is some(first)
        and not before.built.has(first.batch)
        and built.get(first.batch)?.batch is some(batch)
        and batch.date == first.date
        and batch.customers.any(customer => account(batch.module, customer) == owner)
    })

    kept_firsts_are_own = tx.keeps_rule(
      "a customer's first batch is recorded as it's built for them, and for good",
      firsts_are_own,
    )
    proved require kept_firsts_are_own

    // Nor is anything left out of those two tables, so they tell which batch was really first.
    if not tx.skips_proof {
      proved require tracing.records_revisions(before, after)
      proved require tracing.records_batches(before, after)
    }

    content_is_fixed = changeovers.all_changes(before.changeovers, (_, was, now) => {
      earlier = was else return true
      now is some(later) and later.changes == earlier.changes and later.after == earlier.after
    })

    kept_content_is_fixed =
      tx.keeps_rule("what was submitted is never edited or removed", content_is_fixed)
    proved require kept_content_is_fixed

    role = before.roles.get(tx.user_id)
    signatures_are_true = changeovers.all_changes(before.changeovers, (_, was, now) => {
      (earlier, later) = (was?.proposal, now?.proposal)
      if earlier?.id != later?.id or earlier?.choice != later?.choice {
        return later?.purchasing is none and later?.quality is none
      }

      (later?.purchasing == earlier?.purchasing
          or (role == :purchasing and later?.purchasing?.by == tx.user_id))
        and (later?.quality == earlier?.quality
          or (role == :quality and later?.quality?.by == tx.user_id))
    })

    kept_signatures_are_true = tx.keeps_rule(
      "a signature is its department's own, for that very proposal",
      signatures_are_true,
    )
    proved require kept_signatures_are_true

    placed_by_purchasing = deliveries.all_changes(before.deliveries, (_, was, now) => {
      role == :purchasing or (was?.is_placed != true and now?.is_placed != true)
    })

    kept_placed_by_purchasing = tx.keeps_rule(
      "only purchasing places an order, or changes or removes a placed one",
      placed_by_purchasing,
    )
    proved require kept_placed_by_purchasing

    own_answers = answers.all_changes(before.answers, ((_, customer), was, now) => {
      (role is some(:customer(own)) and own == customer) or consent.is_filled_in(was, now)
    })

    kept_own_answers = tx.keeps_rule("only a customer's own people answer for it", own_answers)
    proved require kept_own_answers

    samples_were_sent = answers.all_changes(before.answers, (key, was, now) => {
      now?.samples is none
        or now?.samples == samples.get(key)?.code
        or consent.is_filled_in(was, now)
    })

    kept_samples_were_sent =
      tx.keeps_rule("a customer approves only the samples that they were sent", samples_were_sent)
    proved require kept_samples_were_sent

    lots_are_new = samples.all_changes(before.samples, (_, _, now) => {
      now is some(lot) and not lot.is_from_earlier_release
    })

    kept_lots_are_new = tx.keeps_rule("a new lot lets no yes to another stand", lots_are_new)
    proved require kept_lots_are_new

    covers_what_was_shown = answers.all_changes(before.answers, ((id, customer), _, answer) => {
      answer is none or answer?.modules == before.modules_shown(id, customer)
    })

    kept_covers_what_was_shown = tx.keeps_rule(
      "an answer covers just the modules that its notice showed",
      covers_what_was_shown,
    )
    proved require kept_covers_what_was_shown

    // An honest edit can break this one, so it's checked. What's proved is that the check is
    // enough.
    has_no_breach = breaches.find(before, after) is none
    tx.guard_rule("the plan keeps the promises", has_no_breach)
    if not tx.skips_proof {
      proved require if has_no_breach and saved_promises.are_kept(before) {
        saved_promises.are_kept(after)
      }
    }

    tx.guard_rule(
      "a purchase is in whole packs, is needed, and can be ordered in time",
      after.are_purchases_sound(before, factory.date_at(tx.now)),
    )

    tx.guard_rule(
      "at most 500 changes are proposed or approved",
      quotas.allow_changes_in_play(after),
      message: "Too many changes are waiting to begin.",
    )

    tx.guard_rule(
      "the tables are within their quotas",
      quotas.allow_tables(after),
      message: "That table is full.",
    )
  }
}
