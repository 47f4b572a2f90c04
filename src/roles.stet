// Each account has one role, which is saved as its rank (`user.role`). An export that takes `Staff`
// in place of `User` refuses anyone whose rank is below the crew's.
import calls

pub type Role = homeowner | crew | admin

// Accounts are saved with these ranks, so none can change.
pub table Role.rank(self) -> Int {
  :homeowner => 0
  :crew      => 1
  :admin     => 5
}

pub fn with_rank(rank: Int) -> Role {
  Role.all.filter(role => role.rank() <= rank).max_by(role => role.rank()) else :homeowner
}

pub fn check_at_least(rank: Int, least: Role) {
  if rank < least.rank() { fail calls.forbidden("You aren't allowed to do that.") }
}
