import server/scenarios { TestClient }
import ../share/days { feb_2027, span }
import ./account { signed_in }
import ./board { bad_days }
import ./main { play }
import ./people { invited }

// Loads the example, and returns the admin who did. Its Tuesday is February 23.
pub fn with_example() -> TestClient {
  admin = signed_in("admin")
  admin.send(Server.example.load())
  admin
}

pub fn id_of(reader: TestClient, name: Str) -> Text {
  listed = reader.send(Server.board.current()).tables
  listed.first_where(table => table.name == name)?.id else panic("it isn't listed")
}

test "the example has reports that are clean, and others that are bad" with scenarios {
  play(() => {
    admin = with_example()
    expect bad_days(admin, id_of(admin, "On-Time Delivery")).is_empty()
    expect bad_days(admin, id_of(admin, "Carrier Scorecard"))
      == [feb_2027(11, 16), feb_2027(23, 27)]
    expect bad_days(admin, id_of(admin, "Truck Utilization")) == [span("2027-02-23", "2027-03-03")]
  })
}

test "only an admin loads the example, and only onto an empty board" with scenarios {
  play(() => {
    expect invited("eve", :engineer).0.send(Server.example.load()) fails e and e.kind is :forbidden
    expect with_example().send(Server.example.load()) fails e and e.message.contains("empty board")
  })
}
