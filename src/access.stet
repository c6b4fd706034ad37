// Who may do what. A handler's first parameter is one of these callers.
import json { Json }
import server/http
import server/verbs

const admin_rank = 2

// Each role may do all that the ones before it may. Accounts store a role's rank.
pub table Role | rank: Int {
  cataloger    | 0
  officer      | 1
  admin        | admin_rank
}

pub Role is Json

pub type Cataloger = http.SignedIn<Text>
pub type Officer = http.Staff<Text>
pub type Admin = verbs.HasRole<Text, admin_rank>

pub fn is_officer(rank: Int) -> Bool { rank >= Role.officer.rank }

pub fn role_of(rank: Int) -> Role {
  Role.all.first_where(role => role.rank == rank) else panic("only a Role's rank is ever stored")
}
