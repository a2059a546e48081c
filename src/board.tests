import test_tabs
import server/scenarios { TestClient, anonymous }
import ./account { joined }
import ./main { play }

pub fn bad_days(reader: TestClient, table_id: Str) -> List<Span> {
  tables = reader.send(Server.board.current()).tables
  tables.first_where(table => table.id == table_id)?.bad else panic("it isn't listed")
}

test "a new board is empty, and a visitor can't see it" with scenarios, test_tabs {
  play(() => {
    expect joined("ann").open_tab("/").is_visible("No tables are listed yet.")
    expect anonymous().send(Server.board.current()) fails e and e.kind is :signed_out
  })
}
