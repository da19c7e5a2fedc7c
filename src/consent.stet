// What customers say about a changeover.
import json { Json }
import time { Date }
import server/store
import ./factory { Batch, Code, Requirement }

// `samples` is the lot that they approved, and `from` is the date of the earliest batch in which
// they'll take the change.
//
// `modules` has those whose changes their notice showed, sorted. It's none only in an earlier
// release's answer, until upgrade.stet fills it in. It's Frozen because each edit of the plan
// gathers the answers to check it.
pub data Answer is Json {
  agrees: Bool,
  samples: Code?,
  from: Date?,
  by: Text,
  at: Moment,
  modules: Frozen<List<Code>>? = none,
}

// The lot of samples that quality last recorded for a customer. Earlier releases saved only its
// code, and let a yes to any earlier lot stand. Their plans may rely on that, so it still does
// until another lot is recorded.
pub data Lot { code: Code, is_from_earlier_release: Bool }

pub Lot is store.Row {
  version = 2
  fn upgrade(take old: Code) -> Lot { Lot { code: old, is_from_earlier_release: true } }
}

// For a module that it doesn't cover, the customer counts as having said nothing.
pub fn Answer.covers(self, module: Str) -> Bool {
  @modules is some(shown) and shown.any(code => code == module)
}

// Whether they've said yes to a batch of this date.
fn Answer.allows(self, date: Date) -> Bool { @agrees and (@from else date) <= date }

// Whether they've said no to the change in this batch, or not so soon.
pub fn Answer.refuses(self, batch: Batch) -> Bool {
  @covers(batch.module) and not @allows(batch.date)
}

fn Answer.approves(self, lot: Lot?) -> Bool {
  sent = lot else return false
  @samples is some(named) and (named == sent.code or sent.is_from_earlier_release)
}

// Whether a customer who was last sent `lot` may be assigned this batch, if it's changed.
pub fn is_given(requirement: Requirement, answer: Answer?, lot: Lot?, batch: Batch) -> Bool {
  if requirement is :notice { return true }
  given = answer else return false
  given.covers(batch.module)
    and given.allows(batch.date)
    and (requirement is :signature or given.approves(lot))
}

// Whether an edit fills in an old answer's modules, and leaves what the customer said as it was.
pub fn is_filled_in(was: Answer?, now: Answer?) -> Bool {
  now is some(answer) and was == Answer { ..answer, modules: none }
}
