// Who may see and do what. An export that takes `Staff` is only for officers, and every other test
// of who the user is lives here.
import calls
import server/backend { Tx, User }
import ./roles { Role }

pub fn is_officer(user: User) -> Bool { user.role >= Role.officer.rank() }

// An owner who has become an officer still has their boat.
pub fn check_may_adjust(tx: Tx, owner_id: Str) {
  if owner_id == tx.user_id {
    fail calls.forbidden("Another officer has to adjust your own quota.")
  }
}
