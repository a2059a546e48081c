import server/scenarios
import ../share/days { feb_2027, span }
import ./helpers/boards { with_example }
import ./helpers/requests { bad_days, id_of }
import ./main { play }
import ./people { invited }

test "the example has reports that are clean, and others that are bad" with scenarios {
  play(() => {
    admin = with_example()
    expect bad_days(admin, id_of(admin, "On-Time Delivery")).is_empty()
    expect bad_days(admin, id_of(admin, "Carrier Scorecard"))
      == [feb_2027(11, 16), feb_2027(23, 27)]
    expect bad_days(admin, id_of(admin, "Truck Utilization")) == [span("2027-02-23", "2027-03-03")]
  })
}

test "only an admin loads the example, and only onto an empty board" with scenarios {
  play(() => {
    expect invited("eve", :engineer).0.send(Server.example.load()) fails e and e.kind is :forbidden
    expect with_example().send(Server.example.load()) fails e and e.message.contains("empty board")
  })
}
