// What a member of the team may do. Each role includes those with a lower rank.
import error
import json { Json }
import server/saved_state { Tx }
import server/verbs

// The rank is what's saved with an account, so don't change one.
pub table Role | rank: Int {
  analyst      | 0  // reads everything, and asks for outlooks and issues them
  contributor  | 1  // uploads runs, and deletes their own
  admin        | 2  // manages models and members, and deletes any run or issued outlook
}

pub Role is Json

// A route's caller who is a contributor or an admin. A route for admins takes `http.Staff`.
pub type Contributor = verbs.HasRole<Text, 1>

expect Role.contributor.rank == 1

// Fails with 403 unless the change is made for a member with at least this role. A route's caller
// has been checked already, but the proofs of `State.rules` only see what's tested in the change.
pub fn check_role(tx: Tx, needed: Role) {
  if tx.role < needed.rank { fail error.forbidden() }
}
