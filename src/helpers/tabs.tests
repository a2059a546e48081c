// Opening the page, and reading what it shows.
import test_tabs { BoundingBox, BrowserTab, css }
import server/scenarios { TestClient }
import ./requests { id_of }

pub fn open_table(reader: TestClient, name: Str) -> BrowserTab {
  reader.open_tab("/tables/{id_of(reader, name)}")
}

pub const phone = 390
pub const laptop = 1280

// Opens an address in a window that already has this width.
pub fn open_at(reader: TestClient, width: Int, address: Text) -> BrowserTab {
  tab = reader.open_tab("/account")
  tab.resize(width, 800)
  tab.visit(address)
  tab
}

// Gives the text of each match, without the year 2026.
pub fn read(tab: BrowserTab, selector: Str) -> List<Text> {
  tab.texts(css(selector)).map(text => text.replace(" 2026", ""))
}

// Allows half a pixel for rounding.
pub fn is_inside(inner: BoundingBox, outer: BoundingBox) -> Bool {
  inner.x >= outer.x - 0.5
    and inner.y >= outer.y - 0.5
    and inner.x + inner.width <= outer.x + outer.width + 0.5
    and inner.y + inner.height <= outer.y + outer.height + 0.5
}
