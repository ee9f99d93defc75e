// Each account has one role, which is saved as its rank (`user.role`). An export that takes `Staff`
// in place of `User` refuses anyone whose rank is below a moderator's.
import server/members { Members }

pub type Role = member | moderator | admin

// The gap is for roles that you add later, since a saved rank can't change its meaning.
pub table Role.rank(self) -> Int {
  :member    => 0
  :moderator => 1
  :admin     => 5
}

pub fn with_rank(rank: Int) -> Role {
  Role.all.filter(role => role.rank() <= rank).max_by(role => role.rank()) else :member
}

// The lowest role that can invite someone as this one.
pub table Role.least_inviter(self) -> Role {
  :member              => :moderator
  :moderator or :admin => :admin
}

// Whether this sender could send this invitation today.
pub fn could_invite(accounts: Members, sender_id: Str, invitee_id: Str) -> Bool {
  sender = accounts.get(sender_id) else return false
  invitee = accounts.get(invitee_id) else return false
  not sender.disabled and sender.role >= with_rank(invitee.role).least_inviter().rank()
}
