// Finding one's way around the board.
import ../../share/draws { Draw }
import ../../src/board { ListedTable }

pub fn find(tables: [ListedTable], id: Str) -> ListedTable? {
  tables.first_where(table => table.id == id)
}

pub fn name_of(tables: [ListedTable], id: Str) -> Text {
  find(tables, id)?.name else "a removed table"
}

pub fn draw_text(draw: Draw) -> Text {
  match draw {
    :daily => "daily copy"
    :rolling(length) => "{length}-day window"
    :monthly => "monthly total"
  }
}
