// Rows to send to the server, or to put straight into a State.
import ../../share/draws { Draw }
import ../catalog { Input, Kind, Table, TableName }
import ../history { Entry, Event }
import ../state { State }

pub fn table_of(name: TableName, sources: [(Text, Draw)] = [], kind: Kind = :table) -> Table {
  var inputs = List<Input>()
  for row, (source_id, draw) in sources { inputs.push(Input { row, source_id, draw }) }
  Table { name, kind, inputs }
}

// No rule is checked, so this can add what an earlier release saved.
pub fn add_entry(edit db: State, table_id: Str, table_name: Str, event: Event) {
  entry = Entry { table_id, table_name, author_id: "eve", at: Moment.epoch(), event }
  db.history.put(db.next_number(), entry)
}
