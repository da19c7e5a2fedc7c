// A changeover is one or more changes that have to begin together.
import error
import json { Json }
import ./comparison { Choice }
import ./factory { Code, Contract, Module, PerModule, Requirement }
import ./promises

pub type Title = Text
  where not it.is_blank() and it.char_count() <= 200, "must have 1 to 200 characters"

pub data Fitting is Json { part: Code, quantity: PerModule }

// A change usually swaps one part for another, but it may only remove one, or only add one.
pub data Change is Json { module: Code, remove: Fitting? = none, add: Fitting? = none }
  where remove?.part != add?.part, "must remove a part, add one, or swap one for another"

pub type Changes = List<Change> where 1 <= it.size <= 50, "must have 1 to 50 changes"
pub type Dependencies = List<Code> where it.size <= 20, "may name up to 20 changeovers"

pub data Signature is Json { by: Text, at: Moment }

// A start that has been put up for signing.
pub data Proposal is Json {
  id: Text,
  by: Text,
  choice: Choice,
  purchasing: Signature? = none,
  quality: Signature? = none,
}

pub fn Proposal.is_signed(self) -> Bool {
  @purchasing is some(buyer) and @quality is some(inspector) and buyer.by != inspector.by
}

pub type Status = open | proposed | approved | begun | withdrawn

// `after` has the ids of the changeovers that have to begin first, or with the same batch. They
// were all submitted earlier, so there can't be a cycle.
pub data Changeover {
  title: Title,
  engineer: Text,
  changes: Changes,
  after: Dependencies,
  status: Status = :open,
  proposal: Proposal? = none,
}
  where match status {
    :open | :withdrawn => proposal is none
    :proposed => proposal is not none
    :approved | :begun => proposal is some(chosen) and chosen.is_signed()
  }

// Nothing is approved until two different people have signed for purchasing and for quality.
pub proof fn approval_has_two_signers(row: Changeover) {
  claim if row.status is :approved | :begun {
    row.proposal?.purchasing is some(buyer)
      and row.proposal?.quality is some(inspector)
      and buyer.by != inspector.by
  }
}

// The parts that a change removes or adds.
pub fn Change.parts(self) -> List<Code> {
  var parts = List<Code>()
  if @remove is some(fitting) { parts.push(fitting.part) }
  if @add is some(fitting) { parts.push(fitting.part) }
  parts
}

pub fn Changeover.old_parts(self) -> List<Code> {
  @changes.filter_map(change => change.remove?.part)
}

pub fn alters(changes: [Change], module: Str) -> Bool {
  changes.any(change => change.module == module)
}

// How many more of a part go into each of a module.
pub fn extra_per_module(changes: [Change], module: Str, part: Str) -> Int {
  claim result == changes.sum(change => promises.effect(change, module, part))

  changes.sum(change => if change.module == module { change.extra(part) } else { 0 })
}

// Returns a module with those of `changes` that are for it. They have to fit.
pub fn redesign(module: Str, design: Module, changes: [Change]) -> Module {
  claim every part: Code {
    (result.parts.get(part) else 0)
      == (design.parts.get(part) else 0)
        + changes.sum(change => promises.effect(change, module, part))
  }

  var counts = Map<Code, Int>()
  for part, count in design.parts { counts[part] = count }
  for done, change in changes {
    invariant every part: Code {
      (counts.get(part) else 0)
        == (design.parts.get(part) else 0)
          + changes[..done].sum(earlier => promises.effect(earlier, module, part))
    }

    if change.module != module { continue }
    if change.remove is some(fitting) { counts.get_or_insert(fitting.part, 0) -= fitting.quantity }
    if change.add is some(fitting) { counts.get_or_insert(fitting.part, 0) += fitting.quantity }
  }

  var parts = Map<Code, PerModule>()
  for part, count in counts {
    if count != 0 {
      parts[part] = PerModule.of(count) else panic("an approved change fits")
    }
  }

  Module { parts: Frozen.of(parts) }
}

// The changes that a customer with this contract is shown.
pub fn Changeover.changes_under(self, contract: Contract) -> List<Change> {
  claim every change in result { @changes.has(change) and contract.modules.has(change.module) }
  claim every change in @changes {
    if contract.modules.has(change.module) { result.has(change) }
  }

  @changes.filter(change => contract.modules.has(change.module))
}

// The modules of those changes, in order.
pub fn Changeover.modules_under(self, contract: Contract) -> List<Code> {
  claim every module: Code {
    result.has(module)
      == (contract.modules.has(module) and any change in @changes { change.module == module })
  }

  modules_of(@changes_under(contract))
}

pub fn modules_of(changes: [Change]) -> List<Code> {
  Set.of(changes.map(change => change.module)).keys().sorted()
}

// The most that a contract requires for any of the changed modules. It's none if it has none of
// them.
pub fn Changeover.requirement_under(self, contract: Contract) -> Requirement? {
  requirements = @changes_under(contract).filter_map(change => contract.modules.get(change.module))
  requirements.max_by(requirement => Int(requirement))
}

// How many more of a part go into each module. It's negative for a part that's removed.
pub fn Change.extra(self, part: Str) -> Int {
  if @add is some(added) and added.part == part { return added.quantity }
  if @remove is some(removed) and removed.part == part { return -removed.quantity }
  0
}

// Fails with 409 unless its start has still to be settled.
pub fn Changeover.check_undecided(self) {
  if not (@status is :open | :proposed) {
    fail error.conflict("it's already {@status}", code: "decided")
  }
}
