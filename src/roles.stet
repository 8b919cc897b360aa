// Each account has one role, which is saved as its rank (`user.role`). An export that takes `Staff`
// in place of `User` refuses anyone whose rank is below an officer's.
import calls

pub type Role = trainee | officer | admin

// These numbers are saved with the accounts, so they can't change.
pub table Role.rank(self) -> Int {
  :trainee => 0
  :officer => 1
  :admin   => 5
}

// The rules, the claims and the code all go by these ranks, so none of them would notice a slip
// here. A new account's rank is 0.
pub proof fn ranks_are_in_order() {
  claim 0 == Role.trainee.rank() < Role.officer.rank() < Role.admin.rank()
}

pub fn with_rank(rank: Int) -> Role {
  Role.all.filter(role => role.rank() <= rank).max_by(role => role.rank()) else :trainee
}

pub fn check_at_least(rank: Int, least: Role) {
  if rank < least.rank() { fail calls.forbidden("You aren't allowed to do that.") }
}
