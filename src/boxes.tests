// What a diagram's boxes say, as Chromium draws them.
import calls { Edit }
import random { Rng }
import test_tabs { BrowserTab, css }
import server/scenarios { TestClient, becomes_true }
import ../share/days { Span, date, feb_2026 }
import ../share/draws { Draw }
import ./account { signed_in }
import ./board
import ./catalog { Kind, Table }
import ./following
import ./helpers/requests { add_table, warn }
import ./helpers/tabs { is_inside, laptop, open_at, phone }
import ./helpers/warehouse { Warehouse, long_names, stem }
import ./main { play }
import ./tables

with scenarios, test_tabs

fn expect_nothing_cut_or_covered(tab: BrowserTab) {
  expect not tab.overflows_horizontally(css(".box, .box span"))
  (boxes, labels) = (tab.bounding_boxes(css(".box")), tab.bounding_boxes(css(".link-label")))
  (names, dates) = (tab.bounding_boxes(css(".box .name")), tab.bounding_boxes(css(".box .days")))
  places = tab.bounding_boxes(css("foreignObject"))
  for i, box in boxes {
    expect is_inside(names[i], box) and is_inside(dates[i], box) and is_inside(box, places[i])
    expect names[i].y + names[i].height <= dates[i].y + 0.5
    expect not (boxes[..i] + labels).any(other => other.overlaps(box))
  }
}

test "a box shows its whole name, with a star too, and even if it has 80 characters" {
  play(() => {
    Warehouse { colleague: admin, weekly, .. } = Warehouse.with_long_names()
    tab = open_at(admin, laptop, "/diagram")
    expect tab.texts(css(".box .name")) == long_names
    expect_nothing_cut_or_covered(tab)

    admin.send(Server.following.set_followed(weekly, true))
    longest: List<Text> = ["{"shipment".repeat(10)[1..]}1", "{"shipment".repeat(10)[1..]}2"]
    for name in longest { _ = add_table(admin, name) }
    tab.reload()
    expect tab.texts(css(".box:has(.star) .name")) == ["{stem}weekly"]
    expect tab.texts(css(".box .name")).sorted() == (long_names + longest).sorted()
    expect_nothing_cut_or_covered(tab)
  })
}

test "a box shows whole runs of days, and counts those that it leaves out" {
  play(() => {
    admin = Warehouse.with_long_names().colleague
    weights = add_table(admin, "Weights")
    for day in 1..=23 by 2 { _ = warn(admin, weights, feb_2026(day, day)) }
    tab = open_at(admin, laptop, "/diagram")
    expect not tab.overflows_horizontally(css(".box .days"))
    expect tab.texts(css(".box[href$='{weights}'] .days")) == ["Feb 1 2026, Feb 3 2026, +10 more"]

    weekly = css(".box", showing: "weekly")
    expect tab.has_text(weekly, "Feb 1–7 2026, +2 more")
    all_runs = "Feb 1–7 2026, Feb 10–18 2026, Feb 20–26 2026"
    expect tab.attribute(weekly, "data-tip") == "{stem}weekly: {all_runs}"
    tab.click(weekly)
    expect tab.texts(css(".verdict strong")) == [all_runs]
  })
}

// No guess at a letter's width would suit all of these.
const alphabets: List<Text> = [
  "abcdefghijklmnop._", "WM@", "il ", "Wide words ", "表格", "📦", "﷽‱⸻a",
]

fn draw_name(edit rng: Rng, number: Int) -> Text {
  letters = alphabets[number % alphabets.size].chars.list()
  var name = ""
  for _ in 0..if rng.chance(0.5) { 78 } else { rng.below(79) } {
    name.push_char(letters[rng.below(letters.size)])
  }

  "{name}{number.zero_pad(2)}".words().list().join(" ")
}

// Lists tables with names of every length, and warns about runs of days in and across two years.
// Returns a warning that reaches them all.
fn draw_board(eve: TestClient, edit rng: Rng) -> Int {
  var ids = List<Text>()
  for number in 0..14 {
    draws: List<Draw> = [:daily, :daily, :rolling(3), :rolling(366), :monthly]
    sources = rng.sample(ids, min(ids.size, 2)).map(id => (id, draws[rng.below(draws.size)]))
    kind = if rng.chance(0.5) { Kind.report } else { :table }
    id = add_table(eve, draw_name(edit rng, number), sources, kind)
    eve.send(Server.following.set_followed(id, rng.chance(0.5)))
    ids.push(id)
    for _ in 0..rng.below(5) {
      first = date("2025-01-01").day_number() + rng.below(760)
      _ = warn(eve, id, Span { first, last: first + rng.below(20) })
    }
  }

  warn(eve, ids[0], Span {
    first: date("2020-12-28").day_number(),
    last: date("2021-05-28").day_number(),
  })
}

// A box gives the first of its tip's runs, at least, and then how many it has left out.
fn expect_whole_runs(tab: BrowserTab, table_id: Str, name: Str) -> Int {
  box: Text = ".box[href$='{table_id}']"
  tip = tab.attribute(css(box), "data-tip") else never
  runs = (tip.strip_prefix("{name}: ") else never).split_text(", ").list()
  endings = List.filled_by(runs.size, left => {
    runs[..runs.size - left].join(", ") + if left == 0 { "" } else { ", +{left} more" }
  })

  expect tab.texts(css("{box} .name")) == [name]
  expect endings.has(tab.texts(css("{box} .days"))[0])
  runs.size
}

test "whatever the names and the days, no box cuts anything short or covers anything" {
  set_time_limit(2m)
  play(() => {
    var rng = random.new(each(0..4))
    eve = signed_in("admin")
    warning = draw_board(eve, edit rng)
    listed = eve.send(Server.board.current()).tables
    tab = open_at(eve, if rng.chance(0.5) { phone } else { laptop }, "/diagram")
    expect_nothing_cut_or_covered(tab)
    for table in listed {
      expect expect_whole_runs(tab, table.id, table.name) == table.bad.size
    }

    // A colleague's changes are drawn as fully as the first ones were.
    renamed = eve.send(Server.tables.details(listed[2].id))
    _ = eve.send(Server.tables.update(listed[2].id, Edit.of(renamed, Table {
      ..renamed,
      name: "W".repeat(80),
    })))

    expect becomes_true(15s, () => tab.is_visible("W".repeat(80)))
    expect_nothing_cut_or_covered(tab)

    screens: List<Text> = ["/tables/{listed[0].id}", "/warnings/{warning}"]
    for address in screens {
      tab.visit(address)
      expect_nothing_cut_or_covered(tab)
    }
  })
}
