// Each account has one role, which is saved as its rank (`user.role`). The roles aren't one above
// another, since an admin can't do an analyst's work. An export that takes `Staff` is for admins.

pub type Role = member | analyst | admin

// The gap is for roles that are added later, since a saved rank can't change its meaning.
pub table Role.rank(self) -> Int {
  :member  => 0
  :analyst => 1
  :admin   => 5
}

// The rules and the code both go by these ranks, so only this would notice if two were confused.
claim every role: Role {
  (role.rank() == Role.analyst.rank()) == (role is :analyst)
    and (role.rank() >= Role.admin.rank()) == (role is :admin)
}

pub fn with_rank(rank: Int) -> Role {
  Role.all.first_where(role => role.rank() == rank) else :member
}
