// Who may see and do what. Everyone who is signed in may read the whole board, and an export that
// changes it takes a `Staff`, who is an engineer or an admin.
import server/backend { User }
import server/private_rows
import ./roles { Role }
import ./state { Following, State }

pub fn may_change_board(user: User) -> Bool { user.role >= Role.engineer.rank() }

pub fn following(db: State, user: User) -> Following {
  claim before private_rows.read_as(owner) { owner == user.id }

  stored = db.following.get(user.id) else return Following {}
  copy (stored.read(private_rows.read_as(user.id)) else panic("a row is kept under its owner's id"))
}
