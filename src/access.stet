// Who may see and do what. An export that takes `Staff` is only for officers, and every other test
// of who the user is lives here.
import server/backend { User }
import ./roles { Role }

pub fn is_officer(user: User) -> Bool { user.role >= Role.officer.rank() }
