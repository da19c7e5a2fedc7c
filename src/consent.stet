// What customers say about a changeover.
import json { Json }
import time { Date }
import ./factory { Code, Requirement }

// `samples` is the lot that they approved, and `from` is the date of the earliest batch in which
// they'll take the change. `modules` has those whose changes their notice showed, in order. It's
// none in an answer that was saved before they were recorded. It's Frozen because each edit of the
// plan gathers an answer once for each of its changeover's modules.
pub data Answer is Json {
  agrees: Bool,
  samples: Code?,
  from: Date?,
  by: Text,
  at: Moment,
  modules: Frozen<List<Code>>? = none,
}

// Whether they've said yes to a batch of this date.
pub fn Answer.allows(self, date: Date) -> Bool { @agrees and (@from else date) <= date }

// Whether a customer may be assigned a changed module from a batch of this date.
pub fn is_given(requirement: Requirement, answer: Answer?, date: Date) -> Bool {
  if requirement is :notice { return true }
  given = answer else return false
  given.allows(date) and (requirement is :signature or given.samples is not none)
}
