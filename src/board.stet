// The whole board as it stands, which most screens draw from.
import server/backend { User }
import ./catalog { Kind, Table }
import ./state { State }

pub data ListedTable { key id: Text, name: Text, kind: Kind, description: Text }

pub data Board { tables: List<ListedTable> }

export query current(_user: User, db: State) -> Board {
  tables = db.tables.all().map(row => {
    Table { name, kind, description, .. } = row.value()
    ListedTable { id: row.key(), name, kind, description }
  })

  Board { tables }
}
