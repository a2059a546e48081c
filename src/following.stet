// Which reports and tables a person follows. Nobody else can see that.
import server/backend { Tx, User }
import server/private_rows { Private }
import ./access
import ./state { Following, Public, State }
import ./tables

// To stop following a table that has been removed is to dismiss its notice.
export mutation set_followed(
  user: User,
  edit db: State,
  edit tx: Tx,
  table_id: Text,
  is_followed: Bool,
) {
  following = with_choice(db.public(), access.following(db, user), table_id, is_followed)
  db.following.put(tx.user_id, Private(tx.user_id, following))
}

fn with_choice(
  db: Public,
  take following: Following,
  table_id: Str,
  is_followed: Bool,
) -> Following {
  // No other choice is lost, even of a table that has been removed.
  claim if succeeds {
    every id: Text {
      result.table_ids.has(id)
        == if id == table_id { is_followed } else { (old following).table_ids.has(id) }
    }
  }

  following.table_ids.retain(id => id != table_id)
  if is_followed {
    _ = tables.find(db, table_id)
    following.table_ids.push(table_id)
  }

  following
}
