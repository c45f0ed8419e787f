// Each account has one role, which is saved as its rank (`user.role`). An export that takes `Staff`
// in place of `User` refuses anyone whose rank is below a manager's.
import calls

// Someone who joins without an invitation is a newcomer until a manager lets them in.
pub type Role = newcomer | worker | manager | admin

// The gap is for roles that are added later, since a saved rank can't change its meaning.
pub table Role.rank(self) -> Int {
  :newcomer => 0
  :worker   => 1
  :manager  => 3
  :admin    => 5
}

pub fn with_rank(rank: Int) -> Role {
  Role.all.filter(role => role.rank() <= rank).max_by(role => role.rank()) else :newcomer
}

pub fn is_on_team(rank: Int) -> Bool { rank >= Role.worker.rank() }
pub fn is_manager(rank: Int) -> Bool { rank >= Role.manager.rank() }

pub fn check_at_least(rank: Int, least: Role) {
  if rank < least.rank() { fail calls.forbidden("You aren't allowed to do that.") }
}
