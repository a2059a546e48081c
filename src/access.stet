// Who may see and do what. Everyone who is signed in may read the whole board, and an export that
// changes it takes a `Staff`, who is an engineer or an admin.
import server/backend { User }
import ./roles { Role }

pub fn may_change_board(user: User) -> Bool { user.role >= Role.engineer.rank() }
