import test_tabs { css }
import server/scenarios
import ../share/days { feb_2026, feb_2027 }
import ./account { joined }
import ./backfills
import ./helpers/boards { with_example }
import ./helpers/requests { all_bad_days, history_page, id_of, rebuild, remove_table, warn }
import ./helpers/tabs { open_table }
import ./helpers/warehouse { Warehouse }
import ./main { play }

with scenarios, test_tabs

test "a table's history says what each rebuild cleared, and what was held back" {
  play(() => {
    eve = with_example()
    for name in ["shipments", "freight_costs"] {
      _ = rebuild(eve, id_of(eve, name), feb_2027(12, 25))
    }

    tab = open_table(eve, "freight_costs")
    expect tab.texts(css(".history p"))
      == ["Admin rebuilt Feb 12–25 in freight_costs", "Admin listed freight_costs"]
    expect tab.texts(css(".history small")) == [
      "Cleared Feb 23. A bad input held back Feb 12.",
      "Built from shipments (daily copy), carrier_invoices (daily copy).",
    ]
  })
}

test "the board's history comes in pages, and remembers a table that was removed" {
  play(() => {
    eve = with_example()
    remove_table(eve, id_of(eve, "Daily Dispatch"))
    tab = eve.open_tab("/history")
    expect tab.texts(css(".history p"))[0] == "Admin removed Daily Dispatch"
    tab.click("Older")
    expect tab.texts(css(".history p a"))
      == ["gps_pings", "carrier_invoices", "orders", "scale_readings"]
  })
}

test "a backfill is one item, which opens to give each table's days, and a table has its part" {
  play(() => {
    Warehouse { eve, other, weekly, monthly, .. } = Warehouse([:monthly, :costs])
    choices = all_bad_days(eve)
    _ = warn(eve, other, feb_2026(11, 11))
    number = eve.send(Server.backfills.record(choices, "Job 4411"))
    remove_table(eve, monthly)

    tab = joined("ann").open_tab("/history")
    expect tab.texts(css(".history p"))[..3] == [
      "eve removed Monthly",
      "eve recorded a backfill of 5 tables",
      "eve warned about Feb 11 2026 in Other",
    ]
    expect tab.texts(css(".history li:nth-child(2) small")) == ["Job 4411"]
    tab.click("a backfill of 5 tables")
    expect tab.has_text(css("hgroup"), "Recorded by eve on Mar 1, 2027, 9:00")
    expect tab.is_visible("Job 4411") and tab.is_visible("Days were held back in 1 table.")
    expect tab.texts(css(".parts p")) == ["Raw", "Daily", "Weekly", "Monthly", "Costs"]
    expect tab.texts(css(".parts a")) == ["Raw", "Daily", "Weekly", "Costs"]
    expect tab.texts(css(".parts small"))[3..] == [
      "Rebuilt all of February 2026. Cleared all of February 2026.",
      "Rebuilt Feb 10–12 2026. Cleared Feb 10 2026, Feb 12 2026. A bad input held back Feb 11 2026.",
    ]

    tab.visit("/tables/{weekly}")
    expect tab.texts(css(".history p")) == [
      "eve rebuilt Feb 10–18 2026 in Weekly, as part of a backfill of 5 tables",
      "eve listed Weekly",
    ]
    expect tab.texts(css(".history small"))[0] == "Cleared Feb 10–18 2026. Job 4411"
    tab.visit("/backfills/{number + 1}")
    expect tab.texts(css("h1")) == ["There's no such backfill."]
  })
}

test "a backfill takes one place on a page of the history, wherever the page ends" {
  play(() => {
    Warehouse { eve, other, .. } = Warehouse([:monthly, :costs])
    _ = eve.send(Server.backfills.record(all_bad_days(eve)))
    later = each(18..=20)
    for _ in 0..later { _ = warn(eve, other, feb_2026(1, 1)) }
    newest = history_page(eve)
    older = eve.send(Server.activity.page(none, newest.next else ""))
    all = newest.happenings + older.happenings
    expect newest.happenings.size == 20 and all.size == later + 1 + 7
    expect all.filter_map(it => it.backfill)
      == [Backfill { number: 8, table_count: 5, taken_back_count: 0 }]
  })
}
