// Rows that have a table's name and its days, on a phone.
import test_tabs { BoundingBox, css }
import server/scenarios
import ./boxes { Freight, freight_names, open_at, phone, stem }
import ./main { play }

with scenarios, test_tabs

fn is_one_line(text: BoundingBox) -> Bool { text.height < 28.0 }
fn is_below(lower: BoundingBox, upper: BoundingBox) -> Bool { lower.y >= upper.y + upper.height }

test "a table that's ready to rebuild has its name on one line, and the rest below" {
  play(() => {
    tab = open_at(Freight().eve, phone, "/rebuilds")
    name = tab.bounding_box(css(".ready a", text: "{stem}raw"))
    expect is_one_line(name)
    expect tab.texts(css(".ready .cause-days")) == ["Feb 1 2026, Feb 10 2026, Feb 20 2026"]
    expect is_below(tab.bounding_box(css(".ready .cause-days")), name)
    expect is_below(tab.bounding_box(css("a", text: "Record a rebuild")), name)
    expect not tab.overflows_horizontally(css("html"))
  })
}

test "how the dates widen has each name on one line, and its bar below" {
  play(() => {
    Freight { eve, warning, .. } = Freight()
    tab = open_at(eve, phone, "/warnings/{warning}")
    expect tab.texts(css(".spread a")) == freight_names
    bars = tab.bounding_boxes(css(".track"))
    for i, name in tab.bounding_boxes(css(".spread a")) {
      expect is_one_line(name) and is_below(bars[i], name)
    }

    expect not tab.overflows_horizontally(css("html"))
  })
}
