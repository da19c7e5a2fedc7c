// The rules that every change to the tables has to pass, in groups by what they protect.
part of state

pub State is saved_state.Stored {
  keeps_members = true

  // This has to be one list. Each `keeps_rule` needs its `proved require` on the next line, and the
  // prover follows those back to the routes only from this function, and not from a helper.
  fn rules(before: State, after: State, edit tx: Tx) {
    // A new table won't compile until it's listed here, so give it a rule.
    State {
      roles: _,
      parts: _,
      modules: _,
      contracts: _,
      batches: _,
      built: _,
      deliveries: _,
      changeovers: _,
      samples: _,
      answers: _,
      begun_revisions: _,
      first_built: _,
    } = after

    // Administration
    kept_roles = tx.keeps_rule(
      "only an administrator gives roles",
      are_roles_authorized(before, after, tx.role),
    )
    proved require kept_roles
    kept_contracts = tx.keeps_rule(
      "only an administrator records a contract",
      are_contracts_authorized(before, after, tx.role),
    )
    proved require kept_contracts
    kept_catalog =
      tx.keeps_rule("nothing that a row can refer to is removed", is_catalog_kept(before, after))
    proved require kept_catalog

    // Building
    kept_designs = tx.keeps_rule(
      "a module's parts change only by a changeover",
      do_designs_follow(before, after),
    )
    proved require kept_designs
    kept_beginnings = tx.keeps_rule(
      "a changeover begins when its approved batch is built, and for good",
      begins_in_turn(before, after),
    )
    proved require kept_beginnings
    kept_builds = tx.keeps_rule(
      "only the next batch is built, as planned and for good",
      is_built_as_planned(before, after),
    )
    proved require kept_builds

    // Customers' first changed batches
    kept_revisions = tx.keeps_rule(
      "a revision is recorded as its changeover begins, and for good",
      is_revised_on_beginning(before, after),
    )
    proved require kept_revisions
    kept_firsts = tx.keeps_rule(
      "a customer's first batch is recorded as it's built for them, and for good",
      are_firsts_own(before, after),
    )
    proved require kept_firsts

    // Nor is anything left out of those two tables, so they tell which batch was really first.
    if not tx.skips_proof {
      proved require tracing.records_revisions(before, after)
      proved require tracing.records_batches(before, after)
    }

    // Signing
    kept_content = tx.keeps_rule(
      "what was submitted is never edited or removed",
      is_content_fixed(before, after),
    )
    proved require kept_content
    kept_signatures = tx.keeps_rule(
      "a signature is its department's own, for that very proposal",
      are_signatures_true(before, after, tx.user_id),
    )
    proved require kept_signatures

    // Orders
    kept_placing = tx.keeps_rule(
      "only purchasing places an order, or changes or removes a placed one",
      is_placed_by_purchasing(before, after, tx.user_id),
    )
    proved require kept_placing
    tx.guard_rule(
      "a purchase is in whole packs, is needed, and can be ordered in time",
      are_purchases_sound(before, after, factory.date_at(tx.now)),
    )

    // Consent
    kept_answers = tx.keeps_rule(
      "only a customer's own people answer for it",
      are_answers_own(before, after, tx.user_id),
    )
    proved require kept_answers
    kept_samples = tx.keeps_rule(
      "a customer approves only the samples that they were sent",
      were_samples_sent(before, after),
    )
    proved require kept_samples
    kept_lots = tx.keeps_rule("a new lot lets no yes to another stand", are_lots_new(before, after))
    proved require kept_lots
    kept_modules = tx.keeps_rule(
      "an answer covers just the modules that its notice showed",
      covers_what_was_shown(before, after),
    )
    proved require kept_modules

    // The promises. An honest edit can break one, so they're checked. What's proved is that the
    // check is enough.
    has_no_breach = breaches.find(before, after) is none
    tx.guard_rule("the plan keeps the promises", has_no_breach)
    if not tx.skips_proof {
      proved require if has_no_breach and saved_promises.are_kept(before) {
        saved_promises.are_kept(after)
      }
    }

    check_quotas(after, edit tx)
  }
}

// ## Administration

fn are_roles_authorized(before: State, after: State, rank: Int) -> Bool {
  after.roles.all_changes(before.roles, (_, _, _) => { rank >= roles.administrator_rank })
}

fn are_contracts_authorized(before: State, after: State, rank: Int) -> Bool {
  after.contracts.all_changes(before.contracts, (_, _, _) => { rank >= roles.administrator_rank })
}

fn is_catalog_kept(before: State, after: State) -> Bool {
  after.parts.all_changes(before.parts, (_, _, part) => part is not none)
    and after.modules.all_changes(before.modules, (_, _, module) => module is not none)
    and after.contracts.all_changes(before.contracts, (_, _, contract) => contract is not none)
}

// ## Building

fn do_designs_follow(before: State, after: State) -> Bool {
  begun_changes = after.changes_begun_since(before)
  after.modules.all_changes(before.modules, (code, was, now) => {
    design = was else return true
    now == changeover.redesign(code, design, begun_changes)
  })
}

fn begins_in_turn(before: State, after: State) -> Bool {
  after.changeovers.all_changes(before.changeovers, (_, was, now) => {
    if was?.status is some(:begun | :withdrawn) { return was == now }
    if now?.status != :begun { return true }
    was?.status == :approved
      and now?.proposal is some(proposal)
      and after.built.has(proposal.choice.batch)
  })
}

fn is_built_as_planned(before: State, after: State) -> Bool {
  after.built.all_changes(before.built, (code, was, now) => {
    was is none and before.next_batch() == code and now?.batch == before.batches.get(code)
  })
}

// ## Customers' first changed batches

fn is_revised_on_beginning(before: State, after: State) -> Bool {
  after.begun_revisions.all_changes(before.begun_revisions, ((_, id), was, _) => {
    was is none
      and before.changeovers.get(id)?.status == :approved
      and after.changeovers.get(id)?.status == :begun
  })
}

fn are_firsts_own(before: State, after: State) -> Bool {
  after.first_built.all_changes(before.first_built, ((owner, _), was, now) => {
    was is none
      and now is some(first)
      and not before.built.has(first.batch)
      and after.built.get(first.batch)?.batch is some(batch)
      and batch.date == first.date
      and batch.customers.any(customer => account(batch.module, customer) == owner)
  })
}

// ## Signing

fn is_content_fixed(before: State, after: State) -> Bool {
  after.changeovers.all_changes(before.changeovers, (_, was, now) => {
    earlier = was else return true
    now is some(later) and later.changes == earlier.changes and later.after == earlier.after
  })
}

fn are_signatures_true(before: State, after: State, member_id: Str) -> Bool {
  role = before.roles.get(member_id)
  after.changeovers.all_changes(before.changeovers, (_, was, now) => {
    (earlier, later) = (was?.proposal, now?.proposal)
    if earlier?.id != later?.id or earlier?.choice != later?.choice {
      return later?.purchasing is none and later?.quality is none
    }

    (later?.purchasing == earlier?.purchasing
        or (role == :purchasing and later?.purchasing?.by == member_id))
      and (later?.quality == earlier?.quality
        or (role == :quality and later?.quality?.by == member_id))
  })
}

// ## Orders

fn is_placed_by_purchasing(before: State, after: State, member_id: Str) -> Bool {
  role = before.roles.get(member_id)
  after.deliveries.all_changes(before.deliveries, (_, was, now) => {
    role == :purchasing or (was?.is_placed != true and now?.is_placed != true)
  })
}

// Whether each purchase that the service has just added is in whole packs, can still be ordered in
// time, and keeps a planned batch from being short.
fn are_purchases_sound(before: State, after: State, today: Date) -> Bool {
  var added = Map<Text, List<Delivery>>()
  _ = after.deliveries.all_changes(before.deliveries, (_, was, now) => {
    if was is none and now is some(purchase) and not purchase.is_placed {
      added.get_or_insert(purchase.part, []).push(purchase)
    }

    true
  })

  if added.is_empty() { return true }
  plan = after.plan()
  added.all((part, purchases) => {
    (terms, stock) = (after.terms_of(part), plan.project(part))
    purchases.all(purchase => {
      first = plan.batches.partition_point(planned => planned.batch.date < purchase.date)
      purchase.quantity % terms.pack_size == 0
        and not terms.is_late(purchase.date, today)
        and stock[first..].any(level => level < purchase.quantity)
    })
  })
}

// ## Consent

fn are_answers_own(before: State, after: State, member_id: Str) -> Bool {
  role = before.roles.get(member_id)
  after.answers.all_changes(before.answers, ((_, customer), was, now) => {
    (role is some(:customer(own)) and own == customer) or consent.is_filled_in(was, now)
  })
}

fn were_samples_sent(before: State, after: State) -> Bool {
  after.answers.all_changes(before.answers, (key, was, now) => {
    now?.samples is none
      or now?.samples == after.samples.get(key)?.code
      or consent.is_filled_in(was, now)
  })
}

fn are_lots_new(before: State, after: State) -> Bool {
  after.samples.all_changes(before.samples, (_, _, now) => {
    now is some(lot) and not lot.is_from_earlier_release
  })
}

// Unless this is inline, no proof is found that the upgrade keeps it.
inline fn covers_what_was_shown(before: State, after: State) -> Bool {
  after.answers.all_changes(before.answers, ((id, customer), _, answer) => {
    answer is none or answer?.modules == before.modules_shown(id, customer)
  })
}

// ## Quotas

// An honest request can go over these, so each has a message for the caller.
fn check_quotas(after: State, edit tx: Tx) {
  tx.guard_rule(
    "at most 500 changes are proposed or approved",
    quotas.allow_changes_in_play(after),
    message: "Too many changes are waiting to begin.",
  )

  tx.guard_rule(
    "the tables are within their quotas",
    quotas.allow_tables(after),
    message: "That table is full.",
  )
}
