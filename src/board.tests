import test_tabs
import server/scenarios { anonymous }
import ./account { joined }
import ./main { play }

test "a new board is empty, and a visitor can't see it" with scenarios, test_tabs {
  play(() => {
    expect joined("ann").open_tab("/").is_visible("No tables are listed yet.")
    expect anonymous().send(Server.board.current()) fails e and e.kind is :signed_out
  })
}
