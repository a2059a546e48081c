// Calls to the server, as the page would make them.
import calls { Edit, Seen }
import server/scenarios { TestClient }
import ../../share/days { Span }
import ../../share/draws { Draw }
import ../activity { Happening, Page }
import ../backfills { Choice, Choices }
import ../board { ListedTable }
import ../catalog { Kind, Table, TableName }
import ../rebuilds { Outcome }
import ../tables
import ../take_backs
import ../warnings
import ./rows { table_of }

// ## Reading

pub fn listed_table(reader: TestClient, id: Str) -> ListedTable {
  tables = reader.send(Server.board.current()).tables
  tables.first_where(table => table.id == id) else panic("it isn't listed")
}

pub fn bad_days(reader: TestClient, id: Str) -> List<Span> { listed_table(reader, id).bad }

pub fn id_of(reader: TestClient, name: Str) -> Text {
  listed = reader.send(Server.board.current()).tables
  listed.first_where(table => table.name == name)?.id else panic("it isn't listed")
}

// The first page of the whole board's history, which has the newest entries.
pub fn history_page(reader: TestClient) -> Page { reader.send(Server.activity.page(none, "")) }

pub fn latest_entry(reader: TestClient) -> Happening { history_page(reader).happenings[0] }

// ## Changing

// Returns its id.
pub fn add_table(
  engineer: TestClient,
  name: TableName,
  sources: [(Text, Draw)] = [],
  kind: Kind = :table,
) -> Text {
  engineer.send(Server.tables.add(table_of(name, sources, kind)))
}

pub fn relink(engineer: TestClient, id: Str, sources: [(Text, Draw)], is_correction: Bool = false) {
  seen = engineer.send(Server.tables.details(id))
  change = Edit.of(seen, table_of(seen.name, sources, seen.kind))
  _ = engineer.send(Server.tables.update(id, change, is_correction: is_correction))
}

pub fn rename(engineer: TestClient, id: Str, name: TableName) {
  seen = engineer.send(Server.tables.details(id))
  _ = engineer.send(Server.tables.update(id, Edit.of(seen, Table { ..seen, name })))
}

pub fn remove_table(engineer: TestClient, id: Str) {
  engineer.send(Server.tables.remove(id, Seen.of(engineer.send(Server.tables.details(id)))))
}

pub fn warn(
  engineer: TestClient,
  table_id: Str,
  warned: Span,
  title: Str = "Scale was off",
) -> Int {
  engineer.send(Server.warnings.post(table_id, warned.first_date(), warned.last_date(), title))
}

// Returns the call that a screen would send if it were opened now.
pub fn rebuilding(engineer: TestClient, table_id: Str, rebuilt: Span) -> calls.ExportCall<Outcome> {
  seen = listed_table(engineer, table_id).causes.map(cause => cause.warning)
  Server.rebuilds.record(table_id, Seen.of(seen), rebuilt.first_date(), rebuilt.last_date())
}

pub fn rebuild(engineer: TestClient, table_id: Str, rebuilt: Span) -> Outcome {
  engineer.send(rebuilding(engineer, table_id, rebuilt))
}

// Returns what a form would send if it were opened now and all ticked, though with the inputs last.
pub fn all_bad_days(engineer: TestClient) -> Choices {
  tables = engineer.send(Server.board.current()).tables.filter(table => not table.bad.is_empty())
  Map.of(tables.reversed(), table => {
    (copy table.id, Choice { days: table.bad, seen: table.causes.map(cause => cause.warning) })
  })
}

pub fn take_back(engineer: TestClient, number: Int) {
  engineer.send(Server.take_backs.record(number, "Job failed"))
}
