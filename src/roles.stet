// Each account has one role, which is saved as its rank (`user.role`). An export that takes `Staff`
// in place of `User` is only for group leaders.
pub type Role = member | leader

// The gap is for roles that are added later, since a saved rank can't change its meaning.
pub table Role.rank(self) -> Int {
  :member => 0
  :leader => 5
}

pub fn is_leader(rank: Int) -> Bool { rank >= Role.leader.rank() }

pub fn with_rank(rank: Int) -> Role {
  if is_leader(rank) { :leader } else { :member }
}
