// Proves that what a customer is told of a changeover depends only on their own business, such as
// which of their batches have the change, and on the title, status and changes that their notice is
// there to show. None of this runs.
import error
import ./changeover { Change, Changeover }
import ./factory { Code, Contract }
import ./first_changed { FirstChanged }
import ./first_promises as promised
import ./notices { Notice }
import ./state { State }

spec fn their_changes(row: Changeover?, contract: Contract) -> [Change] {
  found = row else return []
  found.changes.filter(change => contract.modules.has(change.module))
}

// All else may differ: the stock, costs and deliveries, every other batch, every row of another
// customer, the proposal, and the changes to other modules. If none of its changes is theirs, the
// changeover needn't even exist in both.
spec fn looks_alike(one: State, other: State, customer: Code, id: Str) -> Bool {
  contract = one.contracts.row(customer) else return other.contracts.row(customer) is none
  (row, other_row) = (one.changeovers.row(id), other.changeovers.row(id))
  identical(other.contracts.row(customer), some(contract))
    and identical(one.samples.row((id, customer)), other.samples.row((id, customer)))
    and identical(one.answers.row((id, customer)), other.answers.row((id, customer)))
    and identical(their_changes(row, contract), their_changes(other_row, contract))
    and (their_changes(row, contract).is_empty()
      or (row?.title == other_row?.title and row?.status == other_row?.status))
    and every module: Code {
      if promised.is_in_notice(one, id, module, customer) {
        has_same_batches(one, other, id, module, customer)
      }
    }
}

// The same batches take the change to this customer, on the same dates.
spec fn has_same_batches(one: State, other: State, id: Str, module: Code, customer: Code) -> Bool {
  (every code: Text {
    is_theirs = promised.is_planned(one, id, module, customer, code)
    promised.is_planned(other, id, module, customer, code) == is_theirs
      and if is_theirs { one.batches.row(code)?.date == other.batches.row(code)?.date }
  })
    and every revision: Int {
      promised.built_at(one, id, module, customer, revision)
        == promised.built_at(other, id, module, customer, revision)
    }
}

proof fn same_entry(
  one: State,
  other: State,
  id: Str,
  customer: Code,
  entry: FirstChanged,
  twin: FirstChanged,
) {
  require has_same_batches(one, other, id, entry.module, customer), twin.module == entry.module
  require promised.is_first(entry, one, id, customer), promised.is_first(twin, other, id, customer)
  claim twin == entry
}

proof fn has_entries(
  one: State,
  other: State,
  id: Str,
  customer: Code,
  shown: [FirstChanged],
  twins: [FirstChanged],
) {
  require every module: Code {
    if promised.is_in_notice(one, id, module, customer) {
      promised.is_in_notice(other, id, module, customer)
        and has_same_batches(one, other, id, module, customer)
    }
  }

  require promised.are_shown(shown, one, id, customer),
    promised.are_shown(twins, other, id, customer)
  claim every entry in shown { twins.has(entry) }

  prove every entry in shown { twins.has(entry) } by {
    prove every twin in twins {
      if twin.module == entry.module { twin == entry }
    } by {
      if twin.module == entry.module { same_entry(one, other, id, customer, entry, twin) }
    }
  }
}

proof fn same_list(
  one: State,
  other: State,
  id: Str,
  customer: Code,
  shown: [FirstChanged],
  twins: [FirstChanged],
) {
  require looks_alike(one, other, customer, id)
  require promised.are_shown(shown, one, id, customer),
    promised.are_shown(twins, other, id, customer)
  claim identical(shown, twins)

  prove every module: Code {
    promised.is_in_notice(one, id, module, customer)
      == promised.is_in_notice(other, id, module, customer)
  }

  has_entries(one, other, id, customer, shown, twins)
  has_entries(other, one, id, customer, twins, shown)
  same_members_sorted(shown, twins, (a, b) => a.module < b.module)
}

type Reply = replied(Notice) | refused(error.Error)

fn notice_reply(state: State, customer: Code, id: Str) -> Reply fails nothing {
  :replied(notices.find_notice(state, customer, id) catch refusal { return :refused(refusal) })
}

// A notice is the same in both, and so is the refusal to show one.
pub fn notice_tells_nothing_else(
  one: State,
  other: State,
  customer: Code,
  id: Str,
) -> ProofOnly<Bool> fails nothing {
  claim result

  (first, second) = (notice_reply(one, customer, id), notice_reply(other, customer, id))
  if first is :replied(_notice) and second is :replied(_twin) {
    prove if looks_alike(one, other, customer, id) {
      identical(_notice.first_changed, _twin.first_changed)
    } by {
      same_list(one, other, id, customer, _notice.first_changed, _twin.first_changed)
    }
  }

  proof_only(if looks_alike(one, other, customer, id) { identical(first, second) })
}
