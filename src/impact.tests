import test_tabs { css }
import server/scenarios
import ../share/days { feb_2027 }
import ./account { joined, signed_in }
import ./helpers/boards { with_example }
import ./helpers/requests { add_table, rebuild, remove_table, warn }
import ./main { play }

with scenarios, test_tabs

test "the warnings are listed with the open ones first" {
  play(() => {
    tab = joined("ann").open_tab("/warnings")
    expect tab.is_visible("Nobody has posted a warning.")
    _ = with_example()
    tab.reload()
    expect tab.texts(css("td:nth-child(2)"))
      == ["scale_readings", "carrier_invoices", "orders", "gps_pings"]
    expect tab.texts(css("td:nth-child(3)")) == ["Feb 23", "Feb 11–12", "Feb 21", "Feb 3–4"]
    expect tab.texts(css("td:nth-child(4)")) == ["Open", "Open", "Withdrawn", "Cleared"]
    expect tab.texts(css("td:nth-child(5)")) == ["7", "4", "0", "0"]
  })
}

test "a warning's screen shows its own days in each table, and no other warning's" {
  play(() => {
    tab = with_example().open_tab("/warnings")
    tab.click("Tuesday's shipment weights were wrong")
    expect tab.is_visible("Still bad in 4 reports and 3 tables.")
    expect tab.texts(css(".spread a")).join(", ")
      == "scale_readings, shipments, lane_loads, freight_costs, Daily Dispatch, Truck Utilization, Freight Spend, Carrier Scorecard"
    widening =
      "Rebuilt, Feb 23, Feb 23 – Mar 1, Feb 23, Feb 23, Feb 23 – Mar 3, All of February, Feb 23–27"
    expect tab.texts(css(".outcome")).join(", ") == widening
    expect tab.texts(css(".box .days")).join(", ") == widening
  })
}

test "a bar is split into the days that are still bad and those that were rebuilt" {
  play(() => {
    eve = signed_in("admin")
    id = add_table(eve, "weights")
    number = warn(eve, id, feb_2027(11, 20))
    _ = rebuild(eve, id, feb_2027(1, 13))
    tab = eve.open_tab("/warnings/{number}")
    expect tab.attribute(css(".bar.bad"), "style") == "left: 30%; width: 70%;"
    expect tab.attribute(css(".bar:not(.bad)"), "style") == "left: 0%; width: 30%;"

    remove_table(eve, id)
    tab.reload()
    expect tab.is_visible("Its table has been removed from the board.")
  })
}
