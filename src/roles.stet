// Each account has one role, which is saved as its rank (`user.role`). An export that takes `Staff`
// in place of `User` refuses anyone whose rank is below a host's.
import calls

pub type Role = resident | host | admin

// The gap is for roles that you add later, since a saved rank can't change its meaning.
pub table Role.rank(self) -> Int {
  :resident => 0
  :host     => 1
  :admin    => 5
}

// A new account's rank is 0. The rules and the privacy proofs ask `rank` who is a host, so they
// would all still pass if everyone were one.
claim Role.resident.rank() == 0 and 0 < Role.host.rank() < Role.admin.rank()

pub fn with_rank(rank: Int) -> Role {
  Role.all.filter(role => role.rank() <= rank).max_by(role => role.rank()) else :resident
}

pub fn check_at_least(rank: Int, least: Role) {
  if rank < least.rank() { fail calls.forbidden("You aren't allowed to do that.") }
}
