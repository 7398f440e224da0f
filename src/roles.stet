// Each account has one role, which is saved as its rank (`user.role`). An export that takes `Staff`
// in place of `User` refuses anyone whose rank is below a manager's.
import calls
import fields

pub type Role = client | manager | admin

pub Role is fields.Fields

// Each account's rank is saved, so these numbers can't change.
pub table Role.rank(self) -> Int {
  :client  => 0
  :manager => 1
  :admin   => 5
}

// The rules and the code both tell managers from clients by rank, and a new account's is 0.
claim Role.client.rank() == 0 and 0 < Role.manager.rank() < Role.admin.rank()

pub fn with_rank(rank: Int) -> Role {
  Role.all.filter(role => role.rank() <= rank).max_by(role => role.rank()) else :client
}

pub fn check_at_least(rank: Int, least: Role) {
  if rank < least.rank() { fail calls.forbidden("You aren't allowed to do that.") }
}
