// The board that most scenes start from. Daily is a copy of Raw, Weekly is a 7-day window on Daily,
// and Other has no inputs. The admin has warned about February 10 to 12, 2026 in Raw.
import server/scenarios { TestClient }
import ../../share/days { feb_2026 }
import ../account { signed_in }
import ../backfills
import ../board
import ../catalog { Kind }
import ../people { invited }
import ./requests {
  add_table, all_bad_days, history_page, latest_entry, rebuild, relink, remove_table, rename, warn,
}

// The tables that a scene may ask for as well. Staging is a copy of Raw, Monthly is Daily's monthly
// total, and Costs is a copy of both Daily and Other.
pub type Extra = staging | monthly | costs

// Eve is an engineer, and her colleague is the admin. An extra that isn't listed has a blank id.
pub data Warehouse {
  eve: TestClient,
  colleague: TestClient,
  raw: Text,
  other: Text,
  staging: Text,
  daily: Text,
  weekly: Text,
  monthly: Text,
  costs: Text,
  warning: Int,
}

// `kind` is that of Weekly and Monthly.
pub fn Warehouse.new(extras: [Extra], kind: Kind = :report) -> Warehouse {
  (colleague, (eve, _)) = (signed_in("admin"), invited("eve", :engineer))
  raw = add_table(eve, "Raw")
  other = add_table(eve, "Other")
  var staging = "", monthly = "", costs = ""
  if extras.has(:staging) { staging = add_table(eve, "Staging", [(raw, :daily)]) }
  daily = add_table(eve, "Daily", [(raw, :daily)])
  weekly = add_table(eve, "Weekly", [(daily, :rolling(7))], kind)
  if extras.has(:monthly) {
    monthly = add_table(eve, "Monthly", [(daily, :monthly)], kind)
  }

  if extras.has(:costs) {
    costs = add_table(eve, "Costs", [(daily, :daily), (other, :daily)])
  }

  warning = warn(colleague, raw, feb_2026(10, 12), "Wrong weights")
  Warehouse { eve, colleague, raw, other, staging, daily, weekly, monthly, costs, warning }
}

pub const stem = "warehouse.freight.shipments_"
pub const long_names: List<Text> = ["{stem}raw", "{stem}daily", "{stem}weekly", "{stem}monthly"]

// For tests of layout. It has just those four tables, and warnings about February 1 and 20 too.
pub fn Warehouse.with_long_names() -> Warehouse {
  house = Warehouse([:monthly])
  Warehouse { eve, raw, other, daily, weekly, monthly, .. } = house
  remove_table(eve, other)
  for at, id in [copy raw, copy daily, copy weekly, copy monthly] {
    rename(eve, id, long_names[at])
  }

  for day in [1, 20] { _ = warn(eve, raw, feb_2026(day, day)) }
  house
}

// Gives each warning's bad days by their days of the month, and names any warning but the first, as
// in "Raw 10–10 12–12, Daily 10–12; Late file: Raw 25–25".
pub fn Warehouse.bad(self) -> Text {
  var by_warning = Map<(Int, Text), List<Text>>()
  for table in @colleague.send(Server.board.current()).tables {
    expect table.bad == days.merged(table.causes.flat_map(cause => cause.days))
    for cause in table.causes {
      runs = cause.days.map(run => "{run.first_date().day}–{run.last_date().day}")
      by_warning.get_or_insert((cause.warning, cause.title), [])
        .push("{table.name} {runs.join(" ")}")
    }
  }

  lines = by_warning.keys().sorted().map(((number, title)) => {
    tables = by_warning[(number, title)].join(", ")
    if number == @warning { tables } else { "{title}: {tables}" }
  })

  lines.join("; ")
}

// What `bad` gives at first if Monthly is listed, and the part of that which isn't Raw's.
pub const as_warned: Text = "Raw 10–12, {downstream}"
pub const as_warned_with_costs: Text = "{as_warned}, Costs 10–12"
pub const downstream = "Daily 10–12, Weekly 10–18, Monthly 1–28"

// Eve makes Daily a copy of just these tables.
pub fn Warehouse.move_daily(self, sources: [Text], is_correction: Bool = false) {
  relink(@eve, @daily, sources.map(id => (copy id, :daily)), is_correction: is_correction)
}

// Eve rebuilds the warning's own days in each of these tables, in turn.
pub fn Warehouse.rebuild_each(self, table_ids: [Text]) {
  for id in table_ids { _ = rebuild(@eve, id, feb_2026(10, 12)) }
}

// Eve records a rebuild. Returns the number of its entry.
pub fn Warehouse.rebuilt(self, table_id: Str, first: Int, last: Int) -> Int {
  _ = rebuild(@eve, table_id, feb_2026(first, last))
  latest_entry(@eve).number
}

// Eve rebuilds all that's bad, inputs first. Returns the number of the first table's entry.
pub fn Warehouse.backfilled(self) -> Int { @eve.send(Server.backfills.record(all_bad_days(@eve))) }

pub fn Warehouse.backfill_count(self) -> Int {
  history_page(@colleague).happenings.count(it => it.backfill is not none)
}

pub fn Warehouse.take_back_count(self) -> Int {
  history_page(@colleague).happenings.count(it => it.event is :taken_back(_))
}
