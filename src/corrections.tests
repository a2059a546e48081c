// What a correction of inputs takes away, after other changes. Dates are in February 2026.
import test_tabs { css }
import server/scenarios { TestClient }
import ../share/days { feb_2026 }
import ./account { signed_in }
import ./backfills
import ./board
import ./helpers/requests {
  add_table, all_bad_days, latest_entry, rebuild, relink, take_back, warn,
}
import ./main { play }
import ./people { invited }

with scenarios

// Staging and Daily are copies of Raw, Weekly is a 7-day window on Daily, and Other stands alone.
// The warning is about February 10 to 12 in Raw.
pub data Yard {
  eve: TestClient,
  raw: Text,
  other: Text,
  staging: Text,
  daily: Text,
  weekly: Text,
  warning: Int,
}

pub fn Yard.new() -> Yard {
  (_, (eve, _)) = (signed_in("admin"), invited("eve", :engineer))
  raw = add_table(eve, "Raw")
  other = add_table(eve, "Other")
  staging = add_table(eve, "Staging", [(raw, :daily)])
  daily = add_table(eve, "Daily", [(raw, :daily)])
  weekly = add_table(eve, "Weekly", [(daily, :rolling(7))])
  warning = warn(eve, raw, feb_2026(10, 12), "Wrong weights")
  Yard { eve, raw, other, staging, daily, weekly, warning }
}

// Gives each table's bad days, once for each warning, and names any but the first.
pub fn Yard.bad(self) -> Text {
  tables = @eve.send(Server.board.current()).tables.sorted_by(table => table.name[..])
  lines = tables.flat_map(table => table.causes.map(cause => {
    runs = cause.days.map(run => "{run.first_date().day}–{run.last_date().day}")
    title: Text = if cause.warning == @warning { "" } else { " ({cause.title})" }
    "{table.name} {runs.join(" ")}{title}"
  }))

  lines.join(", ")
}

fn Yard.move_daily(self, sources: [Text], is_correction: Bool = false) {
  relink(@eve, @daily, sources.map(id => (copy id, :daily)), is_correction: is_correction)
}

fn Yard.rebuild(self, ids: [Text]) {
  for id in ids { _ = rebuild(@eve, id, feb_2026(10, 12)) }
}

test "days that came by a link which was really removed outlast a correction" with test_tabs {
  play(() => {
    yard = Yard()
    if each(false, true) { yard.move_daily([yard.raw, yard.staging]) }
    yard.move_daily([yard.staging])
    _ = warn(yard.eve, yard.staging, feb_2026(20, 20), "Late file")
    tab = yard.eve.open_tab("/warnings/{yard.warning}")
    expect tab.count(css(".kept")) == 0

    yard.move_daily([yard.other], is_correction: true)
    sources = "Raw 10–12, Staging 10–12, Staging 20–20 (Late file)"
    expect yard.bad() == "Daily 10–12, {sources}, Weekly 10–18"
    tab.reload()
    expect tab.texts(css(".kept a")) == ["Daily", "Weekly"]
    expect tab.texts(css(".kept .cause-days")) == ["Feb 10–12 2026", "Feb 10–18 2026"]

    yard.rebuild([yard.daily])
    expect yard.bad() == "{sources}, Weekly 10–18"
  })
}

test "they stay in a table further down, unless it has been rebuilt" {
  play(() => {
    yard = Yard()
    yard.rebuild([yard.raw, yard.staging, yard.daily])
    yard.move_daily([yard.staging])
    is_backfilled = each(false, true)
    if is_backfilled {
      _ = yard.eve.send(Server.backfills.record(all_bad_days(yard.eve)))
    }

    yard.move_daily([yard.other], is_correction: true)
    expect yard.bad() == if is_backfilled { "" } else { "Weekly 10–18" }
  })
}

test "if both links were mistakes, nothing stays" {
  play(() => {
    yard = Yard()
    for id in [copy yard.staging, copy yard.other] { yard.move_daily([id], is_correction: true) }
    expect yard.bad() == "Raw 10–12, Staging 10–12"
  })
}

test "they stay in a table whose own other link was the mistake" {
  play(() => {
    yard = Yard()
    Yard { eve, raw, staging, daily, weekly, .. } = yard
    relink(eve, weekly, [(daily, :rolling(7)), (staging, :monthly)])
    yard.rebuild([raw, daily])
    yard.move_daily([yard.other])
    relink(eve, weekly, [(daily, :rolling(7))], is_correction: true)
    expect yard.bad() == "Staging 10–12, Weekly 10–18"
  })
}

test "they stay if they came back with a take-back, before the link was removed or after" {
  play(() => {
    yard = Yard()
    daily_rebuild = yard.eve.send(Server.backfills.record(all_bad_days(yard.eve))) + 2
    is_move_first = each(false, true)
    if is_move_first { yard.move_daily([yard.staging]) }
    take_back(yard.eve, daily_rebuild)
    if not is_move_first { yard.move_daily([yard.staging]) }
    yard.move_daily([yard.other], is_correction: true)
    expect yard.bad() == "Daily 10–12, Weekly 10–18"
  })
}

test "days that were rebuilt, and only went bad again by the mistaken link, don't stay" {
  play(() => {
    yard = Yard()
    yard.rebuild([yard.raw, yard.daily])
    _ = rebuild(yard.eve, yard.weekly, feb_2026(10, 18))
    yard.move_daily([yard.raw, yard.staging])
    yard.move_daily([yard.staging])
    expect yard.bad() == "Daily 10–12, Staging 10–12, Weekly 10–18"
    yard.move_daily([yard.other], is_correction: true)
    expect yard.bad() == "Staging 10–12"
  })
}

test "a correction doesn't let a second rebuild stand in for one that was taken back" {
  play(() => {
    yard = Yard()
    Yard { eve, raw, other, staging, .. } = yard
    _ = warn(eve, other, feb_2026(10, 12), "Late file")
    yard.rebuild([raw, staging])
    first_rebuild = latest_entry(eve).number
    yard.rebuild([other, staging])
    take_back(eve, first_rebuild)
    relink(eve, staging, [(raw, :daily), (other, :daily), (yard.daily, :daily)])
    relink(eve, staging, [(raw, :daily), (other, :daily)], is_correction: true)
    expect yard.bad() == "Daily 10–12, Staging 10–12, Weekly 10–18"
  })
}
