// What someone is to the team. Each role includes those before it.
import json { Json }

// A level is what's saved with a member's account, so don't renumber them.
pub const writer_level = 1
pub const editor_level = 2
pub const admin_level = 3

pub table Role | level: Int {
  reader       | 0
  writer       | writer_level
  editor       | editor_level
  admin        | admin_level
}

pub Role is Json

pub fn of_level(level: Int) -> Role {
  Role.all.first_where(role => role.level == level) else panic("only a Role's level is saved")
}

expect Role.all.all(role => of_level(role.level) == role)
