// Who may do what. A handler's first parameter is one of these callers.
import server/http

// Each role may do all that the ones before it may. Accounts store a role's rank.
pub table Role | rank: Int {
  cataloger    | 0
  officer      | 1
  admin        | 2
}

pub type Cataloger = http.SignedIn<Text>
pub type Officer = http.Staff<Text>

pub fn is_officer(rank: Int) -> Bool { rank >= Role.officer.rank }
