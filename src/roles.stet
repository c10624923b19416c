// Each account has one role, which is saved as its rank (`user.role`). An export that takes `Staff`
// in place of `User` refuses anyone whose rank is below a coordinator's.
import calls

pub type Role = resident | crew | coordinator | admin

// The gaps are for roles that are added later, since a saved rank can't change its meaning.
pub table Role.rank(self) -> Int {
  :resident    => 0
  :crew        => 1
  :coordinator => 3
  :admin       => 5
}

pub fn with_rank(rank: Int) -> Role {
  Role.all.filter(role => role.rank() <= rank).max_by(role => role.rank()) else :resident
}

pub fn is_at_least(rank: Int, least: Role) -> Bool { rank >= least.rank() }

pub fn check_at_least(rank: Int, least: Role) {
  if not is_at_least(rank, least) { fail calls.forbidden("You aren't allowed to do that.") }
}
