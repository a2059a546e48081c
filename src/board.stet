// The whole board as it stands, which most screens draw from.
import server/backend { User }
import ../share/days { Span }
import ./access
import ./catalog { Input, Kind, Table }
import ./standing { Standing }
import ./state { State }
import ./warnings

// A warning, and the days of one table that are still bad because of it.
pub data Cause { key warning: Int, title: Text, origin_id: Text, days: List<Span> }

pub data ListedTable {
  key id: Text,
  name: Text,
  kind: Kind,
  description: Text,
  inputs: List<Input>,
  bad: List<Span>,
  blocked: List<Span>,  // The bad days that have a bad input, so that a rebuild can't clear them.
  causes: List<Cause>,
  is_followed: Bool,
}

// A table comes after all of its inputs.
pub data Board { tables: List<ListedTable>, may_change: Bool }

export query current(user: User, db: State) -> Board {
  standing = Standing.of(db)
  followed = access.following(db, user).table_ids
  Board {
    tables: standing.catalog.tables.map(
      (id, table) => listed(db, standing, id, table, followed.has(id))
    ),
    may_change: access.may_change_board(user),
  }
}

fn listed(db: State, standing: Standing, id: Str, table: Table, is_followed: Bool) -> ListedTable {
  Table { name, kind, description, inputs } = table
  ListedTable {
    id,
    name,
    kind,
    description,
    inputs,
    is_followed,
    bad: standing.bad_days(id),
    blocked: standing.blocked_days(id),
    causes: standing.marks(id).map(mark => {
      (entry, warning) = warnings.find(db, mark.warning)
      Cause {
        warning: mark.warning,
        title: warning.title,
        origin_id: entry.table_id,
        days: mark.days,
      }
    }),
  }
}
