// What a diagram's boxes say, as Chromium draws them.
import test_tabs { BoundingBox, BrowserTab, css }
import server/scenarios { TestClient, becomes_true }
import ./account { signed_in }
import ./catalog { table_of }
import ./following
import ./kept_days { feb_2026 }
import ./main { play }
import ./tables
import ./warnings { warn }

with scenarios, test_tabs

pub const stem = "warehouse.freight.shipments_"
pub const freight_names: List<Text> = ["{stem}raw", "{stem}daily", "{stem}weekly", "{stem}monthly"]

// Daily is a copy of raw, and the two reports draw on daily. Raw has warnings about February 1, 10
// and 20, and `warning` is the first of those.
pub data Freight { eve: TestClient, raw: Text, weekly: Text, warning: Int }

pub fn Freight.new() -> Freight {
  eve = signed_in("admin")
  raw = eve.send(Server.tables.add(table_of("{stem}raw")))
  daily = eve.send(Server.tables.add(table_of("{stem}daily", [(raw, :daily)])))
  weekly = eve.send(Server.tables.add(table_of("{stem}weekly", [(daily, :rolling(7))], :report)))
  _ = eve.send(Server.tables.add(table_of("{stem}monthly", [(daily, :monthly)], :report)))
  warnings = [1, 10, 20].map(day => warn(eve, raw, feb_2026(day, day)))
  Freight { eve, raw, weekly, warning: warnings[0] }
}

// Opens an address in a window that already has this width.
pub fn open_at(reader: TestClient, width: Int, address: Text) -> BrowserTab {
  tab = reader.open_tab("/account")
  tab.resize(width, 800)
  tab.visit(address)
  tab
}

pub const phone = 390
pub const laptop = 1280

// Allows half a pixel for rounding.
pub fn is_inside(inner: BoundingBox, outer: BoundingBox) -> Bool {
  inner.x >= outer.x - 0.5
    and inner.y >= outer.y - 0.5
    and inner.x + inner.width <= outer.x + outer.width + 0.5
    and inner.y + inner.height <= outer.y + outer.height + 0.5
}

fn expect_nothing_cut_or_covered(tab: BrowserTab) {
  expect not tab.overflows_horizontally(css(".box, .box *"))
  (boxes, labels) = (tab.bounding_boxes(css(".box")), tab.bounding_boxes(css(".link-label")))
  (names, dates) = (tab.bounding_boxes(css(".box .name")), tab.bounding_boxes(css(".box .days")))
  places = tab.bounding_boxes(css("foreignObject"))
  for i, box in boxes {
    expect is_inside(names[i], box) and is_inside(dates[i], box) and is_inside(box, places[i])
    expect names[i].y + names[i].height <= dates[i].y + 0.5
    expect not (boxes[..i] + labels).any(other => other.overlaps(box))
  }
}

test "a box shows its whole name, with a star too, and even if it has 80 characters" {
  play(() => {
    Freight { eve, weekly, .. } = Freight()
    tab = open_at(eve, laptop, "/diagram")
    expect tab.texts(css(".box .name")) == freight_names
    expect_nothing_cut_or_covered(tab)

    eve.send(Server.following.set_followed(weekly, true))
    long_names: List<Text> = ["{"shipment".repeat(10)[1..]}1", "{"shipment".repeat(10)[1..]}2"]
    for name in long_names { _ = eve.send(Server.tables.add(table_of(name))) }
    tab.reload()
    expect tab.texts(css(".box:has(.star) .name")) == ["{stem}weekly"]
    expect tab.texts(css(".box .name")).sorted() == (freight_names + long_names).sorted()
    expect_nothing_cut_or_covered(tab)
  })
}

test "a box shows whole runs of days, and counts those that it leaves out" {
  play(() => {
    eve = Freight().eve
    weights = eve.send(Server.tables.add(table_of("Weights")))
    for day in 1..=23 by 2 { _ = warn(eve, weights, feb_2026(day, day)) }
    tab = open_at(eve, laptop, "/diagram")
    expect not tab.overflows_horizontally(css(".box .days"))
    expect tab.texts(css(".box[href$='{weights}'] .days")) == ["Feb 1 2026, Feb 3 2026, +10 more"]

    weekly = css(".box", showing: "weekly")
    expect tab.has_text(weekly, "Feb 1–7 2026, +2 more")
    all_runs = "Feb 1–7 2026, Feb 10–16 2026, Feb 20–26 2026"
    expect tab.attribute(weekly, "data-tip") == "{stem}weekly: {all_runs}"
    tab.click(weekly)
    expect tab.texts(css(".verdict strong")) == [all_runs]
  })
}
