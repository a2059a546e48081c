// Finds tables on the board, and follows the links between them. As on the server, a link is one of
// a table's inputs, and never a hyperlink.
import ../../share/draws { Draw }
import ../../src/board { ListedTable }

pub fn find(tables: [ListedTable], id: Str) -> ListedTable? {
  tables.first_where(table => table.id == id)
}

pub fn name_of(tables: [ListedTable], id: Str) -> Text {
  find(tables, id)?.name else "a removed table"
}

pub fn draw_text(draw: Draw) -> Text {
  match draw {
    :daily => "daily copy"
    :rolling(length) => "{length}-day window"
    :monthly => "monthly total"
  }
}

// Returns these ids, and those of all that they're built from. One pass is enough here and below,
// since the board lists each table after its inputs.
pub fn upstream(tables: [ListedTable], ids: [Text]) -> Set<Text> {
  var found = Set.of(ids)
  for table in reverse tables {
    if found.has(table.id) { found.extend(table.inputs.map(input => input.source_id)) }
  }

  found
}

// Returns a table, all that it's built from, and all that's built from it.
pub fn around(tables: [ListedTable], id: Text) -> List<ListedTable> {
  var below = Set.of([id])
  for table in tables {
    if table.inputs.any(input => below.has(input.source_id)) { below.add(table.id) }
  }

  above = upstream(tables, [id])
  tables.filter(table => above.has(table.id) or below.has(table.id))
}
