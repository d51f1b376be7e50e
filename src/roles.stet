// Each account has one role, which is saved as its rank (`user.role`). An export that takes `Staff`
// in place of `User` is for chairs alone.

pub type Role = delegate | chair

// The gap is for roles that are added later, since a saved rank can't change its meaning.
pub table Role.rank(self) -> Int {
  :delegate => 0
  :chair    => 5
}

pub fn with_rank(rank: Int) -> Role {
  if rank >= Role.chair.rank() { :chair } else { :delegate }
}
