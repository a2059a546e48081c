// Opening the page, and reading what it shows.
import test_tabs { BoundingBox, BrowserTab, css }
import server/scenarios { TestClient, wait }
import ./requests { id_of }

pub fn open_table(reader: TestClient, name: Str) -> BrowserTab {
  reader.open_tab("/tables/{id_of(reader, name)}")
}

pub const phone = 390
pub const laptop = 1280

// Opens an address in a window that already has this width.
pub fn open_at(reader: TestClient, width: Int, address: Text) -> BrowserTab {
  tab = reader.open_tab("/account")
  tab.resize(width, 800)
  tab.visit(address)
  tab
}

pub type Way = reload | hyperlink | back | new_tab | new_tab_and_hyperlink

// Leaves a form and comes back to it. `route` is the hyperlinks that lead there, from the menu on.
pub fn leave_and_return(
  reader: TestClient,
  edit tab: BrowserTab,
  way: Way,
  route: [Str],
  meanwhile: fn() = do_nothing,
) {
  address = tab.address()
  match way {
    :reload => {}
    :hyperlink | :back => tab.click(route[0])
    :new_tab | :new_tab_and_hyperlink => tab.close()
  }

  meanwhile()
  match way {
    :reload => tab.reload()
    :hyperlink => for label in route[1..] { tab.click(label) }
    :back => tab.back()
    :new_tab => tab = reader.open_tab(address)
    :new_tab_and_hyperlink => {
      tab = reader.open_tab("/")
      for label in route { tab.click(label) }
    }
  }

  wait(2s)
}

pub fn do_nothing() {}

// Types a month, a day and a year, or the first part of them.
pub fn type_keys(tab: BrowserTab, label: Str, digits: Str) {
  tab.focus(label)
  for digit in digits.chars { tab.press("{digit}") }
}

// Gives the text of each match, without the year 2026.
pub fn read(tab: BrowserTab, selector: Str) -> List<Text> {
  tab.texts(css(selector)).map(text => text.replace(" 2026", ""))
}

// Allows half a pixel for rounding.
pub fn is_inside(inner: BoundingBox, outer: BoundingBox) -> Bool {
  inner.x >= outer.x - 0.5
    and inner.y >= outer.y - 0.5
    and inner.x + inner.width <= outer.x + outer.width + 0.5
    and inner.y + inner.height <= outer.y + outer.height + 0.5
}
