import test_tabs { css }
import server/scenarios { anonymous, becomes_true }
import ../share/days { span }
import ./account { joined, signed_in }
import ./helpers/boards { with_example }
import ./helpers/requests { add_table, id_of, warn }
import ./helpers/tabs { open_table }
import ./main { play }

test "a new board is empty, and a visitor can't see it" with scenarios, test_tabs {
  play(() => {
    expect joined("ann").open_tab("/tables").is_visible("No tables are listed yet.")
    expect anonymous().send(Server.board.current()) fails e and e.kind is :signed_out
  })
}

test "the list of tables gives each one's bad days" with scenarios, test_tabs {
  play(() => {
    tab = signed_in("admin").open_tab("/tables")
    tab.click("Load an example")
    expect tab.count(css("tbody a")) == 13
    expect tab.texts(css("tbody a"))[..4]
      == ["Carrier Scorecard", "carrier_invoices", "Daily Dispatch", "deliveries"]
    expect tab.texts(css("tbody .status"))[..4] == ["Affected", "Affected", "Affected", "Clean"]
    expect tab.texts(css("tbody td:nth-child(4)"))[..3]
      == ["Feb 11–16, Feb 23–27", "Feb 11–12", "Feb 23"]
  })
}

test "a report's screen shows when it's bad, and why" with scenarios, test_tabs {
  play(() => {
    tab = open_table(with_example(), "Carrier Scorecard")
    expect tab.is_visible("Don't rely on 11 days: Feb 11–16, Feb 23–27")
    expect tab.texts(css(".day.bad")).join(" ") == "11 12 13 14 15 16 23 24 25 26 27"
    expect tab.texts(css(".causes small"))
      == ["Started in carrier_invoices", "Started in scale_readings"]
    expect tab.texts(css(".cause-days")) == ["Feb 11–16", "Feb 23–27"]
    expect tab.attribute(css(".day", text: "16"), "data-tip")
      == "Feb 16: Northway's invoices were loaded twice"
  })
}

test "a calendar puts days under their weekdays, and can go further back"
    with scenarios, test_tabs {
  play(() => {
    admin = with_example()
    tab = open_table(admin, "gps_pings")
    expect tab.is_visible("No day is known to be bad.")
    _ = warn(admin, id_of(admin, "gps_pings"), span("2026-07-31", "2027-01-01"))
    expect becomes_true(15s, () => tab.count(css(".month")) == 6)
    expect tab.count(css(".month:last-child .blank")) == 4  // January 1 is a Friday.
    tab.click("Show earlier months")
    expect tab.texts(css(".month h3"))[0] == "July 2026" and tab.count(css(".day.bad")) == 155
  })
}

test "a table's diagram has just what's upstream and downstream of it" with scenarios, test_tabs {
  play(() => {
    tab = open_table(with_example(), "lane_loads")
    expect tab.texts(css(".box .name"))
      == ["scale_readings", "orders", "shipments", "lane_loads", "Truck Utilization"]
    expect tab.texts(css(".box .days"))
      == ["Clean", "Clean", "Feb 23", "Feb 23 – Mar 1", "Feb 23 – Mar 3"]
    expect tab.texts(css(".link-label")) == ["7-day window", "3-day window"]
    expect tab.count(css(".link-line")) == 4 and tab.count(css(".link-line.bad")) == 2
    expect tab.count(css(".box.bad")) == 3
    tab.click("shipments: Feb 23")
    expect tab.texts(css("h1")) == ["shipments"]
  })
}

test "where two links cross, neither's label hides the other's" with scenarios, test_tabs {
  play(() => {
    eve = signed_in("admin")
    orders = add_table(eve, "orders")
    loads = add_table(eve, "loads")
    _ = add_table(eve, "Revenue", [(orders, :daily), (loads, :rolling(7))])
    _ = add_table(eve, "Costs", [(orders, :monthly), (loads, :daily)])

    tab = eve.open_tab("/diagram")
    levels = ["7-day window", "monthly total"].map(label => {
      tab.attribute(css(".link-label", text: label), "y")?.to_int() else never
    })

    expect (levels[0] - levels[1]).abs() >= 14
  })
}

test "the diagram narrows to the reader's reports, or to what's bad" with scenarios, test_tabs {
  play(() => {
    tab = with_example().open_tab("/")
    tab.click("Follow On-Time Delivery")
    tab.click("Diagram")
    expect tab.count(css(".box")) == 13 and tab.count(css(".link-line")) == 13
    tab.click("Behind my reports")
    expect tab.texts(css(".box .name")) == ["orders", "gps_pings", "deliveries", "On-Time Delivery"]
    tab.click("Only bad data")
    expect tab.count(css(".box")) == 8 and tab.count(css(".box.bad")) == 8
  })
}
