// The factory's future as one plain value, and the stock that it leads to.
import ./advice
import ./changeover { Change }
import ./consent { Answer, Lot }
import ./factory { Batch, Code, Contract, Delivery, Module, Part }
import ./promises

pub data Planned { code: Text, batch: Batch }

// A changeover that applies to the batch at position `start`, and to every later one. `after`
// has those that it depends on and that haven't begun, and `answers` and `lots` are by customer.
pub data Scheduled {
  id: Text,
  start: Size,
  changes: List<Change>,
  after: List<Text>,
  answers: Map<Text, Answer>,
  lots: Map<Text, Lot>,
}

// A changeover whose starts are being compared, and so isn't in the plan. Its approval can
// alter the orders of the `old_parts_with_buyer`, which another changeover buys (buyers.stet).
pub data Candidate {
  changes: List<Change>,
  after: List<Text>,
  answers: Map<Text, Answer>,
  lots: Map<Text, Lot>,
  old_parts_with_buyer: List<Code> = [],
}

// `batches` are in the order that they'll be built, and `deliveries` in that of their codes.
// `modules` has them as they're built today, before any of the `approved` changeovers. Those that
// have begun are left to history.stet.
pub data Plan {
  parts: Map<Text, Part>,
  modules: Map<Text, Module>,
  contracts: Map<Text, Contract>,
  batches: List<Planned>,
  deliveries: List<(Text, Delivery)>,
  approved: List<Scheduled>,
}

// Whether a changeover is approved to start no later than the batch at position `at`.
pub fn Plan.has_started(self, id: Str, at: Int) -> Bool {
  claim result == promises.starts_by(self, id, at)

  @approved.any(scheduled => scheduled.id == id and scheduled.start <= at)
}

// Whether a customer may have this batch, if it includes a changeover with these answers and lots.
pub fn Plan.may_assign(
  self,
  batch: Batch,
  customer: Str,
  answers: Map<Text, Answer>,
  lots: Map<Text, Lot>,
) -> Bool {
  claim result == promises.is_enough(
    answers.get(customer),
    lots.get(customer),
    @contracts.get(customer),
    batch,
  )

  contract = @contracts.get(customer) else return false
  requirement = contract.modules.get(batch.module) else return false
  consent.is_given(requirement, answers.get(customer), lots.get(customer), batch)
}

// From the batch at `start`, each `module` takes `extra` more of some part, or fewer if it's
// negative.
data Step { start: Size, module: Text, extra: Int }

fn Step.extra_at(self, module: Str, at: Int) -> Int {
  if @start <= at and @module == module { @extra } else { 0 }
}

// The approved changes to one part. Finding them once saves a search for each batch.
fn Plan.steps_for(self, part: Str) -> List<Step> {
  claim every module: Text, at: Int {
    result.sum(step => step.extra_at(module, at))
      == @approved.sum(scheduled => promises.effect_at(scheduled, module, part, at))
  }

  var steps = List<Step>()
  for scheduled in @approved {
    steps.append(steps_of(scheduled.changes, scheduled.start, part))
  }

  steps
}

fn steps_of(changes: [Change], start: Size, part: Str) -> List<Step> {
  claim every module: Text, at: Int {
    result.sum(step => step.extra_at(module, at))
      == if start <= at { changes.sum(change => promises.effect(change, module, part)) } else { 0 }
  }

  var steps = List<Step>()
  for change in changes {
    extra = change.extra(part)
    if extra != 0 { steps.push(Step { start, module: change.module, extra }) }
  }

  steps
}

// How many of a part go into a module as it's built today.
fn Plan.fitted(self, module: Str, part: Str) -> Int {
  design = @modules.get(module) else return 0
  design.parts.get(part) else 0
}

// How many of a part go into a module at the time of the batch at position `at`.
pub fn Plan.per_module(self, module: Str, part: Str, at: Int) -> Int {
  claim result == promises.per_module(self, module, part, at)

  @fitted(module, part) + @steps_for(part).sum(step => step.extra_at(module, at))
}

// How many of a part the batches would use if all were built once more, after all of the approved
// changeovers had begun, and `candidate` too.
pub fn Plan.used_again(self, part: Str, candidate: Candidate) -> Int {
  claim result == advice.used_again(self, candidate, part)

  end = @batches.size
  (steps, own_steps) = (@steps_for(part), steps_of(candidate.changes, end, part))
  @batches.sum(planned => {
    module = planned.batch.module
    count = @fitted(module, part)
      + steps.sum(step => step.extra_at(module, end))
      + own_steps.sum(step => step.extra_at(module, end))
    planned.batch.quantity * max(count, 0)
  })
}

pub fn Plan.deliveries_of(self, part: Str) -> List<Delivery> {
  claim identical(result, promises.deliveries_of(self, part))

  @deliveries.filter(((_, delivery)) => delivery.part == part).map(((_, delivery)) => delivery)
}

// The stock of a part just after each batch.
pub fn Plan.project(self, part: Str) -> List<Int> {
  claim result.size == @batches.size
  claim every at in 0..@batches.size { result[at] == promises.stock_after(self, part, at) }

  steps = @steps_for(part)
  incoming = @deliveries_of(part)
  on_hand: Int = @parts.get(part)?.stock else 0
  var levels = List<Int>(), used = 0
  for at, planned in @batches {
    invariant levels.size == at
    invariant used == range_list(0, at).sum(earlier => promises.used_by(self, part, earlier))
    invariant every earlier in 0..at {
      levels[earlier] == promises.stock_after(self, part, earlier)
    }

    batch = planned.batch
    per_module = @fitted(batch.module, part) + steps.sum(step => step.extra_at(batch.module, at))
    prove per_module == promises.per_module(self, batch.module, part, at)
    used += batch.quantity * per_module
    prove used == range_list(0, at + 1).sum(earlier => promises.used_by(self, part, earlier))
    arrived =
      incoming.sum(delivery => if delivery.date <= batch.date { Int(delivery.quantity) } else { 0 })
    prove on_hand + arrived - used == promises.stock_after(self, part, at)
    levels.push(on_hand + arrived - used)
  }

  levels
}
