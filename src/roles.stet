// Who may do what. Everyone on a server is in one team, and each role includes the ones before it.
import json { Json }
import server/verbs { HasRole }

// Anyone can join, so a new member is `waiting`, and sees nothing until an admin gives them a role.
// `level` is what's stored with the account.
pub table Role | level: Int {
  waiting      | 0
  reader       | 1
  author       | 2
  reviewer     | 3
  admin        | 4
}

pub Role is Json

pub fn Role.at_level(level: Int) -> Role {
  Role.all.first_where(role => role.level == level) else panic("every stored level is a role's")
}

// A handler takes one of these first, to say who may call it.
pub type Reader = HasRole<Text, 1>
pub type Author = HasRole<Text, 2>
pub type Reviewer = HasRole<Text, 3>
pub type Admin = HasRole<Text, 4>
