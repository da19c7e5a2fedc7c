// What customers say about a changeover.
import json { Json }
import time { Date }
import ./factory { Code, Requirement }

// `samples` is the lot that they approved, and `from` is the date of the earliest batch in which
// they'll take the change.
pub data Answer is Json { agrees: Bool, samples: Code?, from: Date?, by: Text, at: Moment }

// Whether a customer may be assigned a changed module from a batch of this date.
pub fn is_given(requirement: Requirement, answer: Answer?, date: Date) -> Bool {
  if requirement is :notice { return true }
  given = answer else return false
  if given.from is some(earliest) and date < earliest { return false }
  given.agrees and (requirement is :signature or given.samples is not none)
}
