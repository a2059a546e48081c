// An engineer types something that isn't a date, leaves the form and comes back. These run in
// Chromium, whose date fields have parts.
import test_tabs { BrowserTab, css }
import server/scenarios { wait }
import ../share/days { Span, span }
import ./backfill_form { press }
import ./board { bad_days }
import ./corrections { Yard }
import ./kept_days { feb_2026 }
import ./main { play }
import ./warnings { warn }

with scenarios, test_tabs

fn march() -> Span { span("2026-03-05", "2026-03-06") }

// Raw gets a second warning, and is ticked.
fn open_form(yard: Yard) -> BrowserTab {
  _ = warn(yard.eve, yard.raw, march(), "Late file")
  tab = yard.eve.open_tab("/rebuilds/backfill")
  _ = tab.bounding_box("First day")  // This moves the test to Chromium.
  tab.click("Raw")
  tab
}

// Types a month, a day and a year, or the first part of them.
fn type_keys(tab: BrowserTab, label: Str, digits: Str) {
  tab.focus(label)
  for digit in digits.chars { tab.press("{digit}") }
}

test "a last day that doesn't exist has to be entered again after a reload" {
  play(() => {
    yard = Yard()
    tab = open_form(yard)
    type_keys(tab, "Last day", "02292026")
    press(tab)
    tab.reload()
    press(tab)
    expect bad_days(yard.eve, yard.raw) == [feb_2026(10, 12), march()]
    expect tab.texts(css(".field-error"))
      == ["The last day was mistyped or half typed, and has to be entered again."]

    type_keys(tab, "Last day", "02282026")
    press(tab)
    expect bad_days(yard.eve, yard.raw) == [march()]
  })
}
