// How a changeover gets from a proposed start to an approved one.
import error
import time { Date }
import server/saved_state { Tx }
import ./changeover { Changeover, Proposal, Signature, alters }
import ./comparison { Choice, Comparison, Start }
import ./factory { Code }
import ./orders
import ./quotas
import ./replanning
import ./shortcut
import ./state { State }

// What it would mean to start with this batch today. It's none unless that's a planned batch of a
// changed module.
pub fn assess(state: State, id: Str, row: Changeover, batch: Str, today: Date) -> Start? {
  (plan, candidate) = (state.plan(), state.candidate(id, row))
  at = try plan.batches.find_where(
    planned => planned.code == batch and alters(candidate.changes, planned.batch.module)
  )
  Comparison(plan, candidate, today).start_at(at)
}

// Returns the batch of the best start, if any is possible.
pub fn best_batch(state: State, id: Str, row: Changeover, today: Date) -> Text? {
  (plan, candidate) = (state.plan(), state.candidate(id, row))
  plan.batches[try Comparison(plan, candidate, today).best()].code
}

// Returns the proposed start, unless the proposal has gone stale: the start has become impossible,
// or its date, purchases or scrap are no longer the ones that were put up for signing.
pub fn proposed_start(state: State, id: Str, row: Changeover, today: Date) -> Start? {
  choice = try row.proposal?.choice

  // Its values could be added up when it was proposed, so if they're too large now, they've
  // changed.
  start = try (assess(state, id, row, choice.batch, today) catch _ { none })
  if start.is_possible() and start.choice == choice { start } else { none }
}

// The signer names the proposal that they read, so that they can't sign its replacement unseen.
pub fn sign(edit state: State, edit tx: Tx, id: Str, proposal_id: Str) {
  row = error.found(state.changeovers.get(id))
  row.check_undecided()
  var proposal = row.proposal else fail error.conflict("no start is proposed", code: "no_proposal")
  if proposal.id != proposal_id {
    fail error.conflict("that isn't the latest proposal", code: "wrong_proposal")
  }

  if proposed_start(state, id, row, factory.date_at(tx.now)) is none {
    fail error.conflict("the plan has changed, so propose a start again", code: "stale_proposal")
  }

  signature = Signature { by: tx.user_id, at: tx.now }
  match state.roles.get(tx.user_id) {
    some(:purchasing) => proposal.purchasing = signature
    some(:quality) => proposal.quality = signature
    else => panic("only purchasing and quality may sign")
  }

  if proposal.purchasing?.by == proposal.quality?.by {
    fail error.conflict("it takes two different people to sign", code: "same_signer")
  }

  state.changeovers.put(id, Changeover { ..row, proposal })
  if ready_choice(state, id, factory.date_at(tx.now)) is some(choice) {
    record_approval(edit state, edit tx, id, choice)
  }
}

// A refusal here would lose the customer's answer, and tell them of the maker's business. So this
// can't fail, and if there's no room for the purchases, it leaves the approval to a signer.
pub fn approve_after_answer(edit state: State, edit tx: Tx, id: Str) fails nothing {
  // Of what a notice shows, it alters only the status.
  claim identical(state, State {
    ..old state,
    deliveries: state.deliveries,
    changeovers: state.changeovers,
  })

  claim if (old state).changeovers.row(id) is some(row) {
    identical(state.changeovers.row(id), some(row))
      or (row.status is :proposed
        and state.changeovers.row(id) == Changeover { ..row, status: :approved })
  }

  claim shortcut.is_edit_of(state, old state)

  choice = ready_choice(state, id, factory.date_at(tx.now)) else return
  if has_room_to_approve(state, id, choice, factory.date_at(tx.now)) {
    record_approval(edit state, edit tx, id, choice)
  }
}

fn has_room_to_approve(state: State, id: Str, choice: Choice, today: Date) -> Bool {
  count = choice.final_purchases.size + choice.new_purchases.size
  if quotas.allow_more_deliveries(state, count) { return true }

  row = state.changeovers.get(id) else panic("it was found to be ready")
  var approved = copy state

  // allow(lost-edit): This is a dry run.
  approved.changeovers.put(id, Changeover { ..row, status: :approved })
  freed = replanning.room_freed(approved, today, parts_to_redo(row, choice))
  quotas.allow_more_deliveries(state, count - freed)
}

// The parts that it removes and makes no final purchase of. Another may have been buying them.
fn parts_to_redo(row: Changeover, choice: Choice) -> List<Code> {
  row.old_parts().filter(part => not choice.final_purchases.any(purchase => purchase.part == part))
}

// What was proposed, if it has every signature and consent that it needs and hasn't gone stale.
fn ready_choice(state: State, id: Str, today: Date) -> Choice? {
  row = try state.changeovers.get(id)
  if not (row.status is :proposed and row.proposal is some(proposal) and proposal.is_signed()) {
    return none
  }

  start = try proposed_start(state, id, row, today)
  if start.awaits.is_empty() { start.choice } else { none }
}

// Its purchases become expected deliveries, so that the stock it relies on is in the plan
// from then on. Another's orders of its old parts may no longer be needed.
fn record_approval(edit state: State, edit tx: Tx, id: Str, choice: Choice) {
  claim shortcut.is_edit_of(state, old state)

  for bought in choice.final_purchases {
    orders.add(edit state, edit tx, :final, id, bought.part, bought.needed_by, bought.quantity)
  }

  for bought in choice.new_purchases.value {
    orders.add(edit state, edit tx, :new, id, bought.part, bought.needed_by, bought.quantity)
  }

  row = state.changeovers.get(id) else panic("it was found to be ready")
  state.changeovers.put(id, Changeover { ..row, status: :approved })
  replanning.follow_plan(edit state, edit tx, only: parts_to_redo(row, choice))
}
