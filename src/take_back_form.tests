// Taking back a rebuild through the page. Dates are in February 2026.
import test_tabs { BrowserTab, css }
import server/scenarios { becomes_true, kill, start, wait }
import ../share/days { feb_2026 }
import ./account { joined }
import ./following
import ./helpers/requests { remove_table, take_back, warn }
import ./helpers/tabs { read }
import ./helpers/warehouse { Warehouse, as_warned, downstream }
import ./main { play }

with scenarios, test_tabs

fn button_for(days: Str, table_name: Str) -> Text {
  "Take back the rebuild of {days} 2026 in {table_name}"
}

fn send_reason(tab: BrowserTab) {
  tab.type("Reason", "Job failed")
  tab.click("Take back rebuild")
  wait(2s)
}

test "a rebuild is taken back once, with a reason, and is then marked in both histories" {
  set_time_limit(2m)
  play(() => {
    house = Warehouse([:monthly])
    _ = house.rebuilt(house.raw, 1, 20)
    tab = house.eve.open_tab("/history")
    tab.click(button_for("Feb 1–20", "Raw"))
    expect tab.has_text(css("dialog"), "It cleared Feb 10–12 2026.")
    tab.type("Reason", each("", "  "))
    tab.click("Take back rebuild")
    expect read(tab, "dialog .field-error") == ["Say it in a line of up to 120 characters."]
    expect house.bad() == downstream and house.take_back_count() == 0

    tab.type("Reason", "Job failed")
    tab.set_network(each(:ok, :lost_reply(1)))
    tab.double_click("Take back rebuild")
    wait(45s)
    expect tab.count(css("dialog[open]")) == 0
    for address in ["/history", "/tables/{house.raw}"] {
      expect house.bad() == as_warned and house.take_back_count() == 1
      tab.visit(address)
      expect read(tab, ".history p")[..2] == [
        "eve took back a rebuild that had cleared Feb 10–12 in Raw",
        "eve rebuilt Feb 1–20 in Raw",
      ]
      expect read(tab, ".history small")[..2] == ["Job failed", "Cleared Feb 10–12."]
      expect tab.count(css(".history li:first-child time")) == 1
      expect read(tab, ".history li:nth-child(2) .taken-back") == ["Taken back by eve"]
      expect tab.count(css(".taken-back")) == 1 and tab.count(css(".take-back")) == 0
      kill()
      start([])
    }

    expect read(tab, ".causes a") == ["Wrong weights"]
  })
}

test "one part of a backfill is taken back from its screen, and an analyst sees that at once" {
  set_time_limit(2m)
  play(() => {
    (house, ann) = (Warehouse([:monthly]), joined("ann"))
    number = house.backfilled()
    ann.send(Server.following.set_followed(house.weekly, true))
    analyst = ann.open_tab("/")
    expect read(analyst, ".bad-days") == ["No known problems"]

    tab = house.colleague.open_tab("/backfills/{number}")
    tab.click(button_for("Feb 10–18", "Weekly"))
    send_reason(tab)
    expect becomes_true(15s, () => read(analyst, ".bad-days") == ["Feb 10–18"])
    expect house.bad() == "Weekly 10–18"
    expect read(tab, ".parts li:nth-child(3) .taken-back") == ["Taken back by Admin"]
    expect tab.count(css(".taken-back")) == 1 and tab.count(css(".take-back")) == 3

    tab.click("Rebuilds")
    expect read(tab, ".ready div a") == ["Weekly"]
    tab.visit("/warnings/{house.warning}")
    expect tab.is_visible("Still bad in 1 report.")
    tab.click("History")
    expect read(tab, ".history li:nth-child(2) .taken-back") == ["Taken back in 1 table"]

    // A table's own history offers its part too.
    tab.visit("/tables/{house.monthly}")
    tab.click(button_for("all of February", "Monthly"))
    send_reason(tab)
    expect house.bad() == "Weekly 10–18, Monthly 1–28"
    _ = house.backfilled()
    tab.click("History")
    expect read(tab, ".taken-back") == ["Taken back in 2 tables"]
  })
}

test "it isn't offered for a rebuild that cleared nothing, or to an analyst" {
  play(() => {
    house = Warehouse([:monthly])
    _ = house.rebuilt(house.daily, 10, 12)
    _ = house.rebuilt(house.raw, 10, 12)
    number = house.backfilled()
    tab = house.eve.open_tab("/history")
    expect tab.count(css(".take-back")) == 1 and tab.is_visible(button_for("Feb 10–12", "Raw"))

    analyst = joined("ann").open_tab("/history")
    expect analyst.count(css(".history li")) > 3 and analyst.count(css(".take-back")) == 0
    analyst.visit("/backfills/{number}")
    expect analyst.count(css(".parts li")) == 3 and analyst.count(css(".take-back")) == 0
  })
}

test "if a colleague gets there first, the press says who, even once the row has left the page" {
  set_time_limit(2m)
  play(() => {
    house = Warehouse([:monthly])
    number = house.rebuilt(house.raw, 10, 12)
    tab = house.eve.open_tab("/history")
    tab.click(button_for("Feb 10–12", "Raw"))
    for _ in 0..each(0, 20) { _ = warn(house.colleague, house.weekly, feb_2026(1, 1)) }
    take_back(house.colleague, number)
    wait(15s)
    send_reason(tab)
    expect read(tab, "dialog .form-error") == ["Admin has already taken back this rebuild."]
    expect house.take_back_count() == 1
  })
}

test "if a colleague removes the table, the press says so, and its part no longer offers it" {
  play(() => {
    house = Warehouse([:monthly])
    tab = house.eve.open_tab("/backfills/{house.backfilled()}")
    tab.click(button_for("all of February", "Monthly"))
    remove_table(house.colleague, house.monthly)
    wait(15s)
    send_reason(tab)
    expect read(tab, "dialog .form-error")
      == ["Monthly has been removed, so its rebuild can't be taken back."]
    tab.click("Cancel")
    expect tab.count(css(".take-back")) == 3 and tab.count(css("li:nth-child(4) .take-back")) == 0
    expect house.take_back_count() == 0
  })
}

test "a reason that was typed for one rebuild doesn't appear in another's form" {
  play(() => {
    house = Warehouse([:monthly])
    tab = house.eve.open_tab("/backfills/{house.backfilled()}")
    tab.click(button_for("Feb 10–12", "Raw"))
    tab.type("Reason", "Job failed")
    if each(true, false) { tab.click("Cancel") } else { tab.reload() }
    tab.click(button_for("Feb 10–12", "Daily"))
    expect tab.value("Reason") == "" and house.bad() == ""
  })
}
