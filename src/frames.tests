// What part of a diagram is in its frame, and how large, as Chromium draws it.
import test_tabs { BrowserTab, css }
import server/scenarios { TestClient, becomes_true, wait }
import ./account { joined, signed_in }
import ./boxes { is_inside, laptop, open_at, phone }
import ./catalog { table_of }
import ./example { id_of, with_example }
import ./following
import ./kept_days { feb_2026 }
import ./main { play }
import ./tables
import ./warnings { warn }

with scenarios, test_tabs

const frame = ".zoomable-frame"
const more = "There's more. Drag to see it."

fn box_of(name: Str) -> Text { css(".box[aria-label^='{name}:']") }

fn is_in_view(tab: BrowserTab, name: Str) -> Bool {
  is_inside(tab.bounding_box(box_of(name)), tab.bounding_box(css(frame)))
}

fn count_in_view(tab: BrowserTab) -> Int {
  edges = tab.bounding_box(css(frame))
  tab.bounding_boxes(css(".box")).count(box => is_inside(box, edges))
}

// In pixels on the screen. A line is a quarter taller than its type.
fn type_size(tab: BrowserTab) -> F64 {
  lines = tab.bounding_boxes(css(".box .name, .box .days"))
  (lines.map(line => line.height).min() else never) / 1.25
}

// Drags the diagram by the frame's corner, as often as it takes to bring a box into view.
fn move_to(tab: BrowserTab, name: Str) {
  for _ in 0..40 {
    if is_in_view(tab, name) { return }
    (box, edges) = (tab.bounding_box(box_of(name)), tab.bounding_box(css(frame)))
    (x, y) = (edges.width / 2.0, edges.height / 2.0)
    across = (edges.x + x - box.x - box.width / 2.0).clamp(10.0 - x, x - 10.0)
    down = (edges.y + y - box.y - box.height / 2.0).clamp(10.0 - y, y - 10.0)
    tab.point_at(css(frame), x - across, y - down)
    tab.pointer_down()
    tab.point_at(css(frame), x, y)
    tab.point_at(css(frame), x + across, y + down)
    wait(1s)  // A drag that's still moving when it's let go would glide on.
    tab.pointer_up()
  }

  expect is_in_view(tab, name)
}

test "the example opens whole on a laptop, and at the reader's bad report on a phone" {
  play(() => {
    (_, ann) = (with_example(), joined("ann"))
    wide = open_at(ann, laptop, "/diagram")
    expect count_in_view(wide) == 13 and type_size(wide) >= 10.0 and not wide.is_visible(more)

    for name in ["On-Time Delivery", "Freight Spend"] {
      ann.send(Server.following.set_followed(id_of(ann, name), true))
    }

    tab = open_at(ann, phone, "/diagram")
    expect is_in_view(tab, "Freight Spend") and type_size(tab) >= 10.0 and tab.is_visible(more)
    move_to(tab, "gps_pings")
    tab.click(box_of("gps_pings"))
    expect tab.texts(css("h1")) == ["gps_pings"]

    tab.back()
    tab.click("Show all")
    wait(1s)
    expect count_in_view(tab) == 13 and not tab.is_visible(more)
  })
}

test "on a phone, a table's diagram opens at that table, and a warning's at the warned one" {
  play(() => {
    eve = with_example()
    tab = open_at(eve, phone, "/tables/{id_of(eve, "Truck Utilization")}")
    expect is_in_view(tab, "Truck Utilization") and type_size(tab) >= 10.0

    tab.click("Tuesday's shipment weights were wrong")
    expect is_in_view(tab, "scale_readings") and type_size(tab) >= 10.0
  })
}

// Lists T1, T2 and so on, each a daily copy of the one before.
fn add_copies(eve: TestClient, count: Int) -> List<Text> {
  var ids: List<Text> = [eve.send(Server.tables.add(table_of("T1")))]
  for number in 2..=count {
    ids.push(eve.send(Server.tables.add(table_of("T{number}", [(ids[number - 2], :daily)]))))
  }

  ids
}

test "a long chain opens at its bad table, and a warning leaves the reader where she has moved to" {
  play(() => {
    eve = signed_in("admin")
    ids = add_copies(eve, 12)
    _ = warn(eve, ids[11], feb_2026(10, 10))
    tab = open_at(joined("ann"), laptop, "/diagram")
    expect is_in_view(tab, "T12") and type_size(tab) >= 10.0

    move_to(tab, "T1")
    _ = warn(eve, ids[0], feb_2026(3, 3))
    expect becomes_true(15s, () => tab.has_text(box_of("T1"), "Feb 3 2026"))
    expect is_in_view(tab, "T1") and not is_in_view(tab, "T12")
  })
}
