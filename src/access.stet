// Who may see and do what. An export that's only for clerks takes `Staff`, and every other test of
// who the user is belongs here.
import server/backend { User }
import ./roles { Role }

pub fn is_clerk(user: User) -> Bool { user.role >= Role.clerk.rank() }
pub fn is_admin(user: User) -> Bool { user.role >= Role.admin.rank() }
