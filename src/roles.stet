// The jobs that people do.
import json { Json }

// An administrator isn't given a Role. They're a member with this rank in server/members.
pub const administrator_rank = 1

pub type Role = engineer | planner | purchasing | quality
pub Role is Json
