// What customers say about a changeover.
import json { Json }
import time { Date }
import server/store
import ./factory { Code, Requirement }

// `samples` is the lot that they approved, and `from` is the date of the earliest batch in which
// they'll take the change.
//
// `modules` has those whose changes their notice showed, sorted. It's none only in an earlier
// release's answer, until upgrade.stet fills it in. It's Frozen because each edit of the plan
// gathers the answers to check it.
pub data Answer is Json {
  agrees: Bool,
  samples: Code?,
  from: Date?,
  by: Text,
  at: Moment,
  modules: Frozen<List<Code>>? = none,
}

// The lot of samples that quality last recorded for a customer. Earlier releases saved only its
// code, and let a yes to any earlier lot stand. Their plans may rely on that, so it still does
// until another lot is recorded.
pub data Lot { code: Code, is_from_earlier_release: Bool }

pub Lot is store.Row {
  version = 2
  fn upgrade(take old: Code) -> Lot { Lot { code: old, is_from_earlier_release: true } }
}

// What a customer has said about the change to one module. It's none if their answer doesn't cover
// that module, just as if they hadn't answered.
pub fn answer_for(answers: Map<Text, Answer>, customer: Str, module: Str) -> read Answer? {
  answer = try answers.get(customer)
  if answer.covers(module) { answer } else { none }
}

pub fn Answer.covers(self, module: Str) -> Bool {
  @modules is some(shown) and shown.any(code => code == module)
}

// Whether they've said yes to a batch of this date.
pub fn Answer.allows(self, date: Date) -> Bool { @agrees and (@from else date) <= date }

fn Answer.approves(self, lot: Lot?) -> Bool {
  sent = lot else return false
  @samples is some(named) and (named == sent.code or sent.is_from_earlier_release)
}

// Whether a customer who was last sent `lot` may be assigned a changed module from a batch of this
// date.
pub fn is_given(requirement: Requirement, answer: Answer?, lot: Lot?, date: Date) -> Bool {
  if requirement is :notice { return true }
  given = answer else return false
  given.allows(date) and (requirement is :signature or given.approves(lot))
}

// Whether an edit fills in an old answer's modules, and leaves what the customer said as it was.
pub fn is_filled_in(was: Answer?, now: Answer?) -> Bool {
  now is some(answer) and was == Answer { ..answer, modules: none }
}
