import test_tabs
import server/scenarios { TestClient, anonymous }
import ./account { joined }
import ./main { play }

pub fn listed_table(reader: TestClient, id: Str) -> ListedTable {
  tables = reader.send(Server.board.current()).tables
  tables.first_where(table => table.id == id) else panic("it isn't listed")
}

pub fn bad_days(reader: TestClient, id: Str) -> List<Span> { listed_table(reader, id).bad }

test "a new board is empty, and a visitor can't see it" with scenarios, test_tabs {
  play(() => {
    expect joined("ann").open_tab("/").is_visible("No tables are listed yet.")
    expect anonymous().send(Server.board.current()) fails e and e.kind is :signed_out
  })
}
