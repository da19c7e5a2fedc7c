// The jobs that people do.
import json { Json }
import ./factory { Code }

// An administrator isn't given a Role. They're a member with this rank in server/members.
pub const administrator_rank = 1

pub type Role = engineer | planner | purchasing | quality | customer(Code)
pub Role is Json

// What the maker's own people do. `see` is reading anything at all.
pub type Action = see | design | buy | plan | inspect | propose | sign | reopen

pub table may(role: Role, action: Action) -> Bool {
  :customer(_)            | _               => false
  _                       | :see or :reopen => true
  :engineer               | :design         => true
  :planner                | :plan           => true
  :engineer or :planner   | :propose        => true
  :purchasing or :quality | :sign           => true
  :quality                | :inspect        => true
  :purchasing             | :buy            => true
  _                       | _               => false
}
