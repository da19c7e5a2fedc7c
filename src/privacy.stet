// Proves that what a customer is told of a changeover depends only on their own business, and on
// the title, status and changes that their notice is there to show. None of this runs.
import error
import ./changeover { Change, Changeover }
import ./factory { Contract }
import ./notices { Notice }
import ./state { State }

spec fn their_changes(row: Changeover?, contract: Contract) -> [Change] {
  found = row else return []
  found.changes.filter(change => contract.modules.has(change.module))
}

// All else may differ: the stock, costs, deliveries and batches, every row of another customer, the
// proposal, and the changes to other modules. If none of its changes is theirs, the changeover
// needn't even exist in both.
spec fn looks_alike(one: State, other: State, customer: Str, id: Str) -> Bool {
  contract = one.contracts.row(customer) else return other.contracts.row(customer) is none
  (row, other_row) = (one.changeovers.row(id), other.changeovers.row(id))
  identical(other.contracts.row(customer), some(contract))
    and identical(one.samples.row((id, customer)), other.samples.row((id, customer)))
    and identical(one.answers.row((id, customer)), other.answers.row((id, customer)))
    and identical(their_changes(row, contract), their_changes(other_row, contract))
    and (their_changes(row, contract).is_empty()
      or (row?.title == other_row?.title and row?.status == other_row?.status))
}

type Reply = replied(Notice) | refused(error.Error)

fn notice_reply(state: State, customer: Str, id: Str) -> Reply fails nothing {
  :replied(notices.find_notice(state, customer, id) catch refusal { return :refused(refusal) })
}

// A notice is the same in both, and so is the refusal to show one.
pub fn notice_tells_nothing_else(
  one: State,
  other: State,
  customer: Str,
  id: Str,
) -> ProofOnly<Bool> fails nothing {
  claim result

  (first, second) = (notice_reply(one, customer, id), notice_reply(other, customer, id))
  proof_only(if looks_alike(one, other, customer, id) { identical(first, second) })
}
