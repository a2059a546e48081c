// The whole board as it stands, which most screens draw from.
import server/backend { User }
import ../share/days { Day, Span, covers }
import ./access
import ./account
import ./catalog { Input, Kind, Table }
import ./lookups
import ./meaning { Saved }
import ./standing { Standing }
import ./state { Public, State }
import ./warnings

// A warning, and the days of one table that are still bad because of it.
pub data Cause { key warning: Int, title: Text, origin_id: Text, days: List<Span> }

pub data ListedTable {
  key id: Text,
  name: Text,
  kind: Kind,
  description: Text,
  inputs: List<Input>,
  bad: List<Span>,
  blocked: List<Span>,  // The bad days that have a bad input, so that a rebuild can't clear them.
  causes: List<Cause>,
  is_followed: Bool,
}

// A table that the reader followed, as it was when `author` removed it.
pub data RemovedTable { key id: Text, name: Text, author: Text, at: Moment, bad: List<Span> }

pub data Board {
  tables: List<ListedTable>,  // A table comes after all of its inputs.
  removed: List<RemovedTable>,
  removed_names: Map<Text, Text>,  // by id, whoever followed them
  may_change: Bool,
}

export query current(user: User, db: State) -> Board {
  claim succeeds and are_true(result.tables, db.saved(), db.next_number())

  // No day is shown as clean while a day that it's built from is bad.
  claim succeeds and every shown in result.tables {
    every day: Day {
      if db.has_bad_input(shown.id, day) { covers(shown.bad, day) }
    }
  }

  standing = Standing.of(db.public())
  followed = access.following(db, user).table_ids
  Board {
    tables: all_listed(db.public(), standing, followed),
    removed: all_removed(db.public(), followed),
    removed_names: lookups.removed_names(db.public()),
    may_change: access.may_change_board(user),
  }
}

fn all_listed(db: Public, standing: Standing, followed: [Text]) -> List<ListedTable> {
  proved require standing.is_current(db)
  claim succeeds and are_true(result, standing.saved, standing.end)

  var tables = List<ListedTable>()
  for id, table in standing.catalog.tables {
    tables.push(listed(db, standing, id, table, followed.has(id)))
  }

  tables
}

fn listed(db: Public, standing: Standing, id: Str, table: Table, is_followed: Bool) -> ListedTable {
  proved require standing.is_current(db)
  claim succeeds and result.id == id and identical(result.inputs, table.inputs)
  claim succeeds and result.has_true_days(standing.saved, standing.end)

  Table { name, kind, description, inputs } = table
  ListedTable {
    id,
    name,
    kind,
    description,
    inputs,
    is_followed,
    bad: standing.bad_days(id),
    blocked: standing.blocked_days(id),
    causes: standing.marks(id).map(mark => {
      (entry, warning) = warnings.find(db, mark.warning)
      Cause {
        warning: mark.warning,
        title: warning.title,
        origin_id: entry.table_id,
        days: mark.days,
      }
    }),
  }
}

fn all_removed(db: Public, followed: [Text]) -> List<RemovedTable> {
  followed.filter_map(id => {
    (entry, removal) = try lookups.removal_of(db, id)
    author = account.name_of(db, entry.author_id)
    RemovedTable { id, name: entry.table_name, author, at: entry.at, bad: removal.bad }
  })
}

// ## What the claims mean

// Every saved table is shown, and no other, with its own inputs and exactly its own days.
spec fn are_true(tables: [ListedTable], saved: Saved, end: Int) -> Bool {
  (every shown in tables { shown.is_true(saved, end) }) and every id: Text {
    if saved.tables.has(id) {
      any shown in tables { shown.id == id }
    }
  }
}

spec fn ListedTable.is_true(self, saved: Saved, end: Int) -> Bool {
  saved.tables.get(@id) is some(table)
    and identical(@inputs, table.inputs)
    and @has_true_days(saved, end)
}

spec fn ListedTable.has_true_days(self, saved: Saved, end: Int) -> Bool {
  opaque

  every day: Day {
    covers(@bad, day) == saved.is_bad(end, @id, day)
      and covers(@blocked, day) == saved.has_bad_input(end, @id, day)
      and (covers(@bad, day) or not covers(@blocked, day))
      and every warning: Int {
        saved.is_marked(end, @id, day, warning)
          == any cause in @causes { cause.warning == warning and covers(cause.days, day) }
      }
  }
}
