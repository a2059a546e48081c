import test_tabs { css }
import server/scenarios
import ../share/days { feb }
import ./board { open_table }
import ./example { id_of, with_example }
import ./main { play }
import ./rebuilds { rebuild }
import ./tables { remove_table }

with scenarios, test_tabs

test "a table's history says what each rebuild cleared, and what was held back" {
  play(() => {
    eve = with_example()
    for name in ["shipments", "freight_costs"] { _ = rebuild(eve, id_of(eve, name), feb(12, 25)) }
    tab = open_table(eve, "freight_costs")
    expect tab.texts(css(".history p"))
      == ["Admin rebuilt Feb 12–25 in freight_costs", "Admin listed freight_costs"]
    expect tab.texts(css(".history small")) == [
      "Cleared Feb 23. A bad input held back Feb 12.",
      "Built from shipments (daily copy), carrier_invoices (daily copy).",
    ]
  })
}

test "the board's history comes in pages, and remembers a table that was removed" {
  play(() => {
    eve = with_example()
    remove_table(eve, id_of(eve, "Daily Dispatch"))
    tab = eve.open_tab("/history")
    expect tab.texts(css(".history p"))[0] == "Admin removed Daily Dispatch"
    tab.click("Older")
    expect tab.texts(css(".history p a"))
      == ["gps_pings", "carrier_invoices", "orders", "scale_readings"]
  })
}
