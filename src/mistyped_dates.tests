// An engineer types something that isn't a date, leaves the form and comes back. These run in
// Chromium, whose date fields have parts.
import test_tabs { BrowserTab, css }
import server/scenarios { wait }
import ../share/days { Span, feb_2026, span }
import ./helpers/backfill_tabs { press }
import ./helpers/requests { bad_days, history_page, latest_entry, warn }
import ./helpers/tabs { Way, leave_and_return, type_keys }
import ./helpers/warehouse { Warehouse }
import ./main { play }

with scenarios, test_tabs

fn march() -> Span { span("2026-03-05", "2026-03-06") }

// Raw gets a second warning, and is ticked.
fn open_form(house: Warehouse) -> BrowserTab {
  _ = warn(house.eve, house.raw, march(), "Late file")
  tab = house.eve.open_tab("/rebuilds/backfill")
  _ = tab.bounding_box("First day")  // This moves the test to Chromium.
  tab.click("Raw")
  tab
}

test "a last day that doesn't exist has to be entered again after a reload" {
  play(() => {
    house = Warehouse([:staging])
    tab = open_form(house)
    type_keys(tab, "Last day", "02292026")
    press(tab)
    tab.reload()
    press(tab)
    expect bad_days(house.eve, house.raw) == [feb_2026(10, 12), march()]
    expect tab.texts(css(".field-error"))
      == ["The last day was mistyped or half typed, and has to be entered again."]

    if each(true, false) {
      type_keys(tab, "Last day", "02282026")
    } else {
      tab.type("Last day", "2026-02-28")  // all at once, as from the browser's calendar
    }

    press(tab)
    expect bad_days(house.eve, house.raw) == [march()]
  })
}

test "Delete in a backfill's empty last day leaves it blank, once that has come back mistyped" {
  play(() => {
    house = Warehouse([:staging])
    tab = open_form(house)
    type_keys(tab, "Last day", "02292026")
    tab.reload()
    press(tab)
    expect house.backfill_count() == 0 and tab.count(css(".field-error")) == 1

    tab.press_in("Last day", "delete")
    press(tab)
    expect house.backfill_count() == 1 and bad_days(house.eve, house.raw).is_empty()
    for id in [house.staging, house.daily] {
      expect bad_days(house.eve, id) == [feb_2026(10, 12), march()]
    }
  })
}

table Form | button: Str       | first: Str          | last: Str {
  backfill | "Record backfill" | "First day"         | "Last day"
  rebuild  | "Record rebuild"  | "First day rebuilt" | "Last day rebuilt"
  warning  | "Post warning"    | "First bad day"     | "Last, if there are several"
}

type Slip = no_such_day | no_year | short_year | part_erased

fn Form.address(self, house: Warehouse) -> Text {
  match self {
    :backfill => "/rebuilds/backfill"
    :rebuild => "/tables/{house.raw}/rebuild"
    :warning => "/tables/{house.raw}/warn"
  }
}

fn Form.route(self) -> List<Str> {
  match self {
    :backfill => ["Rebuilds", "Record a backfill"]
    :rebuild => ["Tables", "Raw", "Record a rebuild"]
    :warning => ["Tables", "Raw", "Post a warning"]
  }
}

// Fills in enough that a press would be recorded.
fn Form.fill_in(self, tab: BrowserTab) {
  _ = tab.bounding_box(@first)  // This moves the test to Chromium.
  match self {
    :backfill => tab.click("Raw")
    :rebuild => tab.type("Note", "Job 4411")
    :warning => {
      tab.type("What's wrong", "Late file")
      type_keys(tab, @first, "02112026")
    }
  }
}

fn Form.press(self, tab: BrowserTab) {
  tab.click(@button)
  wait(2s)
}

fn make_slip(tab: BrowserTab, label: Str, slip: Slip) {
  if not tab.value(label).is_empty() { tab.type(label, "") }
  tab.focus(css("textarea"))  // so that typing begins at the month
  type_keys(tab, label, match slip {
    :no_such_day => "02292026"
    :no_year => "0211"
    :short_year => "021126"
    :part_erased => "02112026"
  })

  if slip is :part_erased { tab.press("backspace") }
}

fn expect_nothing_recorded(form: Form, label: Str, slip: Slip, way: Way, is_pressed_first: Bool) {
  house = Warehouse([:staging])
  before = history_page(house.eve)
  var tab = house.eve.open_tab(form.address(house))
  form.fill_in(tab)
  make_slip(tab, label, slip)
  if is_pressed_first { form.press(tab) }
  leave_and_return(house.eve, edit tab, way, form.route())

  // Nor does it help to pass through the field, or to press again.
  for _ in 0..2 {
    form.press(tab)
    expect history_page(house.eve) == before
    expect tab.attribute(label, "aria-invalid") == "true"
    tab.press_in(label, "tab")
  }
}

test "no form is recorded without a date that was mistyped, however it comes back" {
  set_time_limit(10m)
  play(() => {
    (form, slip, way) = (each(Form.all), each(Slip.all), each(Way.all))

    // Each slip and each way still meets both fields, with a press first and without.
    mix = (Int(slip) + Int(way)) % 4
    expect_nothing_recorded(
      form,
      if mix < 2 { form.first } else { form.last },
      slip,
      way,
      mix % 2 == 0,
    )
  })
}

test "a form comes back and is recorded by one press, if its last day was left blank or put right" {
  set_time_limit(5m)
  play(() => {
    (house, form, way) = (Warehouse([:staging]), each(Form.backfill, Form.warning), each(Way.all))
    var tab = house.eve.open_tab(form.address(house))
    form.fill_in(tab)
    typed = each("", "02", "02122026")
    type_keys(tab, form.last, typed)
    if typed == "02" {
      for key in ["left", "backspace"] { tab.press(key) }
    }

    leave_and_return(house.eve, edit tab, way, form.route())
    form.press(tab)
    latest = latest_entry(house.eve)
    expect latest.number == house.warning + 1 and match latest.event {
      :rebuilt(it) => it.days == [feb_2026(10, 12)]
      :warned(it) => it.days == feb_2026(11, if typed.size == 8 { 12 } else { 11 })
      else => false
    }
  })
}
