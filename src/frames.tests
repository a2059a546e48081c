// What part of a diagram is in its frame, and how large, as Chromium draws it.
import test_tabs { BoundingBox, BrowserTab, css }
import server/scenarios { TestClient, becomes_true, wait }
import ../share/days { feb_2026 }
import ../share/draws { Draw }
import ./account { joined, signed_in }
import ./following
import ./helpers/boards { with_example }
import ./helpers/requests { add_table, id_of, rebuild, relink, remove_table, warn }
import ./helpers/tabs { is_inside, laptop, open_at, phone }
import ./main { play }

with scenarios, test_tabs

const frame = ".zoomable-frame"
const more = "There's more. Drag to see it."

fn box_of(name: Str) -> Text { css(".box[aria-label^='{name}:']") }

fn is_in_view(tab: BrowserTab, name: Str) -> Bool {
  is_inside(tab.bounding_box(box_of(name)), tab.bounding_box(css(frame)))
}

fn count_in_view(tab: BrowserTab) -> Int {
  edges = tab.bounding_box(css(frame))
  tab.bounding_boxes(css(".box")).count(box => is_inside(box, edges))
}

// In pixels on the screen. A line is a quarter taller than its type.
fn type_size(tab: BrowserTab) -> F64 {
  lines = tab.bounding_boxes(css(".box .name, .box .days"))
  (lines.map(line => line.height).min() else never) / 1.25
}

// Drags the diagram so that a box is in the frame's middle, or as near as one drag can get it.
fn drag_toward(tab: BrowserTab, name: Str) {
  (box, edges) = (tab.bounding_box(box_of(name)), tab.bounding_box(css(frame)))
  (x, y) = (edges.width / 2.0, edges.height / 2.0)
  across = ((edges.x + x - box.x - box.width / 2.0) / 2.0).clamp(10.0 - x, x - 10.0)
  down = ((edges.y + y - box.y - box.height / 2.0) / 2.0).clamp(10.0 - y, y - 10.0)
  tab.point_at(css(frame), x - across, y - down)
  tab.pointer_down()
  tab.point_at(css(frame), x, y)
  tab.point_at(css(frame), x + across, y + down)
  wait(1s)  // A drag that's still moving when it's let go would glide on.
  tab.pointer_up()
}

fn move_to(tab: BrowserTab, name: Str) {
  for _ in 0..40 {
    if is_in_view(tab, name) { return }
    drag_toward(tab, name)
  }

  expect is_in_view(tab, name)
}

test "the example opens whole on a laptop, and at the reader's bad report on a phone" {
  play(() => {
    (_, ann) = (with_example(), joined("ann"))
    wide = open_at(ann, laptop, "/diagram")
    expect count_in_view(wide) == 13 and type_size(wide) >= 10.0 and not wide.is_visible(more)

    for name in ["On-Time Delivery", "Freight Spend"] {
      ann.send(Server.following.set_followed(id_of(ann, name), true))
    }

    tab = open_at(ann, phone, "/diagram")
    expect is_in_view(tab, "Freight Spend") and type_size(tab) >= 10.0 and tab.is_visible(more)
    move_to(tab, "gps_pings")
    tab.click(box_of("gps_pings"))
    expect tab.texts(css("h1")) == ["gps_pings"]

    tab.back()
    tab.click("Show all")
    wait(1s)
    expect count_in_view(tab) == 13 and not tab.is_visible(more)
  })
}

test "on a phone, a table's diagram opens at that table, and a warning's at the warned one" {
  play(() => {
    eve = with_example()
    tab = open_at(eve, phone, "/tables/{id_of(eve, "Truck Utilization")}")
    expect is_in_view(tab, "Truck Utilization") and type_size(tab) >= 10.0

    tab.click("Tuesday's shipment weights were wrong")
    expect is_in_view(tab, "scale_readings") and type_size(tab) >= 10.0
  })
}

// Lists T1, T2 and so on, a layer at a time. Each is a daily copy of one in the layer before.
fn add_copies(eve: TestClient, layers: Int, rows: Int = 1) -> List<Text> {
  var ids = List<Text>()
  for at in 0..layers * rows {
    sources: List<(Text, Draw)> = if at < rows { [] } else { [(ids[at - rows], :daily)] }
    ids.push(add_table(eve, "T{at + 1}", sources))
  }

  ids
}

test "a long chain opens at its bad table, and a warning leaves the reader where she has moved to" {
  play(() => {
    eve = signed_in("admin")
    ids = add_copies(eve, 12)
    _ = warn(eve, ids[11], feb_2026(10, 10))
    tab = open_at(joined("ann"), laptop, "/diagram")
    expect is_in_view(tab, "T12") and type_size(tab) >= 10.0

    move_to(tab, "T1")
    _ = warn(eve, ids[0], feb_2026(3, 3))
    expect becomes_true(15s, () => tab.has_text(box_of("T1"), "Feb 3 2026"))
    expect is_in_view(tab, "T1") and not is_in_view(tab, "T12")
  })
}

table Shape | layers: Int | rows: Int {
  single    | 1           | 1
  short     | 3           | 1
  long      | 100         | 1
  tall      | 1           | 40
  large     | 6           | 10
}

fn expect_opening_at(tab: BrowserTab, name: Str) {
  expect type_size(tab) >= 10.0 and is_in_view(tab, name)
  expect not tab.overflows_horizontally(css("html"))
  expect count_in_view(tab) == tab.count(css(".box")) or tab.is_visible(more)
}

// Waits for a colleague's change to show in a box, which mustn't move or change its size.
fn expect_in_place(tab: BrowserTab, name: Str, change: fn()) {
  (before, words) = (tab.bounding_box(box_of(name)), tab.texts(box_of(name)))
  change()
  expect becomes_true(15s, () => tab.texts(box_of(name)) != words)
  after = tab.bounding_box(box_of(name))
  expect is_inside(before, after) and is_inside(after, before)
}

test "whatever the board and the screen, a diagram opens readable, and stays where it's put" {
  set_time_limit(5m)
  play(() => {
    (eve, shape) = (signed_in("admin"), each(Shape.all))
    ids = add_copies(eve, shape.layers, rows: shape.rows)
    last: Text = "T{ids.size}"
    _ = warn(eve, ids[ids.size - 1], feb_2026(10, 10))
    for width in [320, 768, laptop] {
      tab = open_at(eve, width, "/diagram")
      expect_opening_at(tab, last)
      window = BoundingBox { x: 0.0, y: 0.0, width: F64(width), height: 800.0 }
      expect is_inside(tab.bounding_box(css(".zoomable")), window)

      // It only opens in part if the whole would be too small.
      opening_size = type_size(tab)
      if tab.is_visible(more) {
        tab.click("Show all")
        wait(1s)
        expect type_size(tab) < 10.0
      }

      expect count_in_view(tab) == ids.size and not tab.is_visible(more)

      tab.reload()
      name: Text = "T{max(1, ids.size - 13)}"
      id = id_of(eve, name)
      move_to(tab, name)
      expect_in_place(tab, name, () => { _ = warn(eve, id, feb_2026(3, 3)) })
      tab.click("Zoom in")
      wait(1s)
      expect type_size(tab) > 1.5 * opening_size
      expect_in_place(tab, name, () => {
        for table_id in ids[max(0, ids.size - 14)..] { _ = rebuild(eve, table_id, feb_2026(3, 3)) }
      })

      tab.close()
    }
  })
}

test "a diagram opens at the box that matters most" {
  play(() => {
    eve = signed_in("admin")
    ids = add_copies(eve, 12)
    eve.send(Server.following.set_followed(ids[2], true))
    tab = open_at(eve, phone, "/diagram")
    expect type_size(tab) >= 10.0 and count_in_view(tab) > 0

    // A followed table only comes first if it has bad days.
    warning = warn(eve, ids[5], feb_2026(10, 10))
    tab.reload()
    expect_opening_at(tab, "T6")
    eve.send(Server.following.set_followed(ids[10], true))
    tab.reload()
    expect_opening_at(tab, "T11")
    tab.visit("/tables/{ids[3]}")
    expect_opening_at(tab, "T4")
    tab.visit("/warnings/{warning}")
    expect_opening_at(tab, "T6")

    relink(eve, ids[6], [])
    remove_table(eve, ids[5])
    tab.reload()
    expect_opening_at(tab, "T11")
  })
}

test "when a warning brings more tables into a diagram, it stays readable and in place" {
  play(() => {
    eve = signed_in("admin")
    ids = add_copies(eve, 20)
    _ = warn(eve, ids[18], feb_2026(10, 10))
    tab = open_at(eve, laptop, "/diagram?show=bad")
    _ = warn(eve, ids[9], feb_2026(10, 10))
    expect becomes_true(15s, () => tab.count(css(".box")) == 11)
    expect_opening_at(tab, "T19")

    for _ in 0..2 { drag_toward(tab, "T14") }
    expect_in_place(tab, "T14", () => { _ = warn(eve, ids[0], feb_2026(3, 3)) })
    expect tab.count(css(".box")) == 20

    // Nor does a turn of the screen lose the reader's place.
    tab.resize(800, 390)
    wait(1s)
    expect_opening_at(tab, "T14")
  })
}

test "Tab brings each box into view, and paper gets them all" {
  play(() => {
    eve = signed_in("admin")
    source = add_table(eve, "T0")
    for number in 1..=30 { _ = add_table(eve, "T{number}", [(source, :daily)]) }

    tab = open_at(eve, phone, "/tables/{source}")
    tab.focus(css(frame))
    for number in 0..=30 {
      tab.press("tab")
      expect tab.is_focused(box_of("T{number}")) and is_in_view(tab, "T{number}")
      expect 0.0 < tab.bounding_box(box_of("T{number}")).y < 800.0
    }

    tab.set_printing(true)
    expect count_in_view(tab) == 31
  })
}
