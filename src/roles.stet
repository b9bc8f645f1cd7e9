// Each account has one role, which is saved as its rank (`user.role`). An export that takes `Staff`
// in place of `User` refuses anyone but a foreman. A person's trade is kept apart, in `State.crew`.

pub type Role = member | foreman

// The gap is for roles that are added later, since a saved rank can't change its meaning.
pub table Role.rank(self) -> Int {
  :member  => 0
  :foreman => 5
}

pub fn is_foreman(rank: Int) -> Bool { rank >= Role.foreman.rank() }
