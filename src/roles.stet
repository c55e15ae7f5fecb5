// Each account has one role, which is saved as its rank (`user.role`). An export that takes `Staff`
// in place of `User` refuses anyone whose rank is below the staff's.
import calls

// Members are villagers, staff are officers, and an admin is a lead officer. A role on a walk is a
// roster.Role.
pub type AccountRole = member | staff | admin

// The gap is for roles that you add later, since a saved rank can't change its meaning.
pub table AccountRole.rank(self) -> Int {
  :member => 0
  :staff  => 1
  :admin  => 5
}

// The rules on who may do what go by rank, so they'd all still hold if a villager had an officer's.
claim AccountRole.member.rank() == 0
  and AccountRole.member.rank() < AccountRole.staff.rank() < AccountRole.admin.rank()

pub fn with_rank(rank: Int) -> AccountRole {
  AccountRole.all.filter(role => role.rank() <= rank).max_by(role => role.rank()) else :member
}

pub fn check_at_least(rank: Int, least: AccountRole) {
  if rank < least.rank() { fail calls.forbidden("You aren't allowed to do that.") }
}
