// Each account has one role, which is saved as its rank (`user.role`). An export that takes `Staff`
// in place of `User` refuses anyone whose rank is below the staff's.

// A customer is someone from a shipping line.
pub type Role = customer | staff | director

// A saved rank can't change its meaning, so the gap leaves room for more roles.
pub table Role.rank(self) -> Int {
  :customer => 0
  :staff    => 1
  :director => 5
}

// The claims about who may do what go by rank, so they'd miss a role that had another's.
pub proof fn each_role_outranks_the_last() {
  claim 0 == Role.customer.rank() < Role.staff.rank() < Role.director.rank()
}

pub fn with_rank(rank: Int) -> Role {
  Role.all.filter(role => role.rank() <= rank).max_by(role => role.rank()) else :customer
}
