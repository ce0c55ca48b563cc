// The team's roles. Each may do all that the ones before it may.
import json { Json }
import server/verbs

// A member is saved with their role's `level`. The owner is the first account, which comes from
// the settings. It's an administrator who can also manage the other administrators.
pub table Role | level: Int {
  reader       | 0
  uploader     | 1
  admin        | 2
  owner        | 3
}

pub Role is Json

pub fn Role.at_level(level: Int) -> Role {
  Role.all.first_where(role => role.level == level) else panic("only a Role's level is saved")
}

// A caller who is at least an uploader.
pub type Uploader = verbs.HasRole<Text, 1>
