// What becomes of bad days when a table's inputs change.
import server/scenarios { TestClient }
import ../share/days { Span, span }
import ./account { signed_in }
import ./board { bad_days }
import ./catalog { table_of }
import ./main { play }
import ./tables { relink }
import ./warnings { warn }

with scenarios

pub fn feb_2026(first: Int, last: Int) -> Span {
  span("2026-02-{first.zero_pad(2)}", "2026-02-{last.zero_pad(2)}")
}

// Shipments is a daily copy of Old, Weekly is a 7-day window on Shipments, and Monthly is its
// monthly total. Nothing draws on New. The warning is about February 10 in Old.
pub data Depot {
  eve: TestClient,
  old_source: Text,
  new_source: Text,
  shipments: Text,
  weekly: Text,
  monthly: Text,
  warning: Int,
}

pub fn Depot.new(eve: TestClient) -> Depot {
  old_source = eve.send(Server.tables.add(table_of("Old")))
  new_source = eve.send(Server.tables.add(table_of("New")))
  shipments = eve.send(Server.tables.add(table_of("Shipments", [(old_source, :daily)])))
  weekly = eve.send(Server.tables.add(table_of("Weekly", [(shipments, :rolling(7))], :report)))
  monthly = eve.send(Server.tables.add(table_of("Monthly", [(shipments, :monthly)], :report)))
  warning = warn(eve, old_source, feb_2026(10, 10))
  Depot { eve, old_source, new_source, shipments, weekly, monthly, warning }
}

fn Depot.move_shipments(self) { relink(@eve, @shipments, [(@new_source, :daily)]) }

test "moving a table to a new source leaves its bad days, and its reports'" {
  play(() => {
    depot = Depot(signed_in("admin"))
    depot.move_shipments()
    expect bad_days(depot.eve, depot.shipments) == [feb_2026(10, 10)]
    expect bad_days(depot.eve, depot.weekly) == [feb_2026(10, 16)]
  })
}

test "a window that's narrowed keeps its bad days" {
  play(() => {
    Depot { eve, shipments, weekly, .. } = Depot(signed_in("admin"))
    relink(eve, weekly, [(shipments, :rolling(3))])
    expect bad_days(eve, weekly) == [feb_2026(10, 16)]
  })
}
