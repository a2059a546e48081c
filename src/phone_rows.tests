// Rows that have a table's name and its days, on a phone.
import test_tabs { BoundingBox, BrowserTab, css }
import server/scenarios { wait }
import ../share/days { feb_2026 }
import ./account { signed_in }
import ./board
import ./following
import ./helpers/backfill_tabs { is_stopped_for, overtake, press }
import ./helpers/requests { add_table, relink, warn }
import ./helpers/tabs { open_at, phone }
import ./helpers/warehouse { Warehouse, long_names, stem }
import ./main { play }

with scenarios, test_tabs

fn is_one_line(text: BoundingBox) -> Bool { text.height < 28.0 }
fn is_below(lower: BoundingBox, upper: BoundingBox) -> Bool { lower.y >= upper.y + upper.height }

test "a table that's ready to rebuild has its name on one line, and the rest below" {
  play(() => {
    tab = open_at(Warehouse.with_long_names().colleague, phone, "/rebuilds")
    name = tab.bounding_box(css(".ready a", text: "{stem}raw"))
    expect is_one_line(name)
    expect tab.texts(css(".ready .cause-days")) == ["Feb 1 2026, Feb 10–12 2026, Feb 20 2026"]
    expect is_below(tab.bounding_box(css(".ready .cause-days")), name)
    expect is_below(tab.bounding_box(css("a", text: "Record a rebuild")), name)
    expect not tab.overflows_horizontally(css("html"))
  })
}

test "how the dates widen has each name on one line, and its bar below" {
  play(() => {
    Warehouse { colleague: admin, warning, .. } = Warehouse.with_long_names()
    tab = open_at(admin, phone, "/warnings/{warning}")
    expect tab.texts(css(".spread a")) == long_names
    bars = tab.bounding_boxes(css(".track"))
    for i, name in tab.bounding_boxes(css(".spread a")) {
      expect is_one_line(name) and is_below(bars[i], name)
    }

    expect not tab.overflows_horizontally(css("html"))
  })
}

test "no row squeezes a name on a phone, however many days it has" {
  set_time_limit(2m)
  play(() => {
    Warehouse { colleague: admin, raw, weekly, monthly, warning, .. } = Warehouse.with_long_names()
    admin.send(Server.following.set_followed(weekly, true))
    for day in 3..3 + 2 * each(0, 2, 11) by 2 { _ = warn(admin, raw, feb_2026(day, day)) }
    relink(admin, monthly, [])  // so that it has kept days

    tab = open_at(admin, phone, "/")
    var squeezed = List<Text>()
    screens: List<Text> = [
      "/",
      "/rebuilds",
      "/rebuilds/backfill",
      "/history",
      "/tables/{weekly}",
      "/warnings/{warning}",
      "/tables/{raw}/warn",
    ]
    for address in screens {
      tab.visit(address)
      if address.ends_with("/warn") { tab.type("First bad day", "2026-02-03") }
      names = css("main a:not(.box), .causes small, .rows .name", showing: stem)
      for i, box in tab.bounding_boxes(names) {
        if not is_one_line(box) { squeezed.push("{tab.texts(names)[i]} on {tab.title()}") }
      }

      expect not tab.overflows_horizontally(css("html"))
    }

    expect squeezed == []
  })
}

fn expect_stop_in_view(tab: BrowserTab) {
  (stop, menu) = (tab.bounding_box(css(".form-error")), tab.bounding_box(css("nav")))
  expect is_below(menu, stop) and stop.y >= 0.0
  expect not stop.overlaps(tab.bounding_box(css(".shell > header")))
}

test "all of the message that stops a backfill's press is in view, above the menu" {
  set_time_limit(2m)
  play(() => {
    house = Warehouse([:monthly])
    tab = open_at(house.eve, phone, "/warnings/{house.warning}/backfill")
    tab.click("Tick all")

    // If the page hasn't heard of the warning, the server stops the press, and the rows then grow.
    has_heard = each(true, false)
    if not has_heard { tab.set_network(:late_reply(10s), only: "/_calls/live") }
    house.eve.send(Server.following.set_followed(house.raw, true))  // The page then asks again.
    wait(2s)
    _ = warn(house.colleague, house.raw, feb_2026(12, 13), "Late file")
    wait(2s)

    // The button is at the page's end, or else only just above the menu.
    tab.focus("Record backfill")
    (button, menu) = (tab.bounding_box("Record backfill"), tab.bounding_box(css("nav")))
    tab.scroll_by("Record backfill", 0.0, button.y + button.height + each(200.0, 2.0) - menu.y)
    wait(1s)
    expect is_below(menu, tab.bounding_box("Record backfill"))
    expect tab.has_text(css("form"), "Late file") == has_heard
    press(tab)
    wait(15s)
    expect is_stopped_for(tab, "“Late file” has reached Raw, Daily, Weekly, Monthly.")
    expect_stop_in_view(tab)
  })
}

test "in a backfill of 301 tables, a name has its row beside its tick box, and a refusal fits" {
  set_time_limit(5m)
  play(() => {
    eve = signed_in("admin")
    source = add_table(eve, "{stem}raw")
    var inputs = List.filled(50, source)
    for layer in 0..6 {
      for i in 0..50 {
        inputs[i] = add_table(eve, "{stem}{layer}_{i}", [(inputs[i], :daily)])
      }
    }

    tab = open_at(eve, phone, "/warnings/{warn(eve, source, feb_2026(10, 10))}/backfill")
    tab.click("Tick all")
    (ticks, names) =
      (tab.bounding_boxes(css(".rows input")), tab.bounding_boxes(css(".rows .name")))
    (rows, dates) = (tab.bounding_boxes(css(".rows li")), tab.bounding_boxes(css(".rows .days")))
    expect names.size == 301 and not tab.overflows_horizontally(css("html"))
    for i, name in names {
      expect is_one_line(name) and is_below(dates[i], name) and not is_below(name, ticks[i])
      expect name.x > ticks[i].x and name.width > rows[i].width - 40.0
    }

    overtake(tab, () => _ = warn(eve, source, feb_2026(10, 10), "Late file"))
    expect tab.has_text(css(".form-error"), "“Late file” has reached {stem}raw, ")
    expect tab.has_text(css(".form-error"), "and 291 more tables.")
    expect_stop_in_view(tab)
    expect not tab.overflows_horizontally(css("html"))
    tab.click("Record backfill")
    expect tab.count(css(".parts li")) == 301 and not tab.overflows_horizontally(css("html"))
    expect eve.send(Server.board.current()).tables.all(table => table.bad.is_empty())
    tab.click("History")
    expect tab.texts(css(".history p"))[..2]
      == ["Admin recorded a backfill of 301 tables", "Admin warned about Feb 10 2026 in {stem}raw"]
  })
}
