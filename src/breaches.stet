// Checks an edit of the tables against the three promises.
import ./agreement
import ./consent
import ./history
import ./safety { Breach }
import ./saved_promises
import ./shortcut
import ./state { State }

// Finds a promise that the plan breaks after a change. It isn't searched if none of the tables that
// it's made from were edited, so that a login, say, is quick. Filling in an old answer doesn't
// count as an edit: it can only add consent, and the plan may rely on others that are still to be
// filled in.
pub fn find(before: State, after: State) -> Breach? {
  claim if result is not none { not saved_promises.are_kept(after) }
  claim if result is none
      and shortcut.is_edit_of(after, before)
      and saved_promises.are_kept(before) {
    saved_promises.are_kept(after)
  }

  State {
    parts,
    modules,
    contracts,
    batches,
    deliveries,
    changeovers,
    samples,
    answers,
    roles: _,
    built: _,
    begun_revisions: _,
    first_built: _,
  } = after

  is_unchanged = parts.all_changes(before.parts, (_, _, _) => false)
    and modules.all_changes(before.modules, (_, _, _) => false)
    and contracts.all_changes(before.contracts, (_, _, _) => false)
    and batches.all_changes(before.batches, (_, _, _) => false)
    and deliveries.all_changes(before.deliveries, (_, _, _) => false)
    and changeovers.all_changes(before.changeovers, (_, _, _) => false)
    and samples.all_changes(before.samples, (_, _, _) => false)
    and answers.all_changes(before.answers, (_, was, now) => consent.is_filled_in(was, now))
  if not is_unchanged { return search(before, after) }
  prove if shortcut.is_edit_of(after, before) { shortcut.has_same_plan(after, before) }
  prove if shortcut.is_edit_of(after, before) { shortcut.has_same_consent(after, before) }
  prove if shortcut.is_edit_of(after, before) and saved_promises.are_kept(before) {
    saved_promises.are_kept(after)
  } by {
    shortcut.still_keeps_promises(after, before)
  }

  none
}

fn search(before: State, after: State) -> Breach? {
  claim if result is not none { not saved_promises.are_kept(after) }
  claim if result is none
      and shortcut.is_edit_of(after, before)
      and saved_promises.are_kept(before) {
    saved_promises.are_kept(after)
  }

  plan = after.plan()
  proof agreement.same_promises(plan, after)
  if history.find_missing_consent(before, after, plan.batches) is some(missing) {
    return :no_consent(missing)
  }

  safety.find_breach(plan)
}
