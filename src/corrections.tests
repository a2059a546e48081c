// What a correction of inputs takes away, after other changes. Dates are in February 2026.
import test_tabs { css }
import server/scenarios
import ../share/days { feb_2026 }
import ./helpers/requests { latest_entry, rebuild, relink, take_back, warn }
import ./helpers/tabs { read }
import ./helpers/warehouse { Warehouse }
import ./main { play }

with scenarios

test "days that came by a link which was really removed outlast a correction" with test_tabs {
  play(() => {
    house = Warehouse([:staging])
    if each(false, true) { house.move_daily([house.raw, house.staging]) }
    house.move_daily([house.staging])
    _ = warn(house.eve, house.staging, feb_2026(20, 20), "Late file")
    tab = house.eve.open_tab("/warnings/{house.warning}")
    expect tab.count(css(".kept")) == 0

    house.move_daily([house.other], is_correction: true)
    (sources, late) = ("Raw 10–12, Staging 10–12", "Late file: Staging 20–20")
    expect house.bad() == "{sources}, Daily 10–12, Weekly 10–18; {late}"
    tab.reload()
    expect tab.texts(css(".kept a")) == ["Daily", "Weekly"]
    expect tab.texts(css(".kept .cause-days")) == ["Feb 10–12 2026", "Feb 10–18 2026"]

    house.rebuild_each([house.daily])
    expect house.bad() == "{sources}, Weekly 10–18; {late}"
  })
}

test "they stay in a table further down, unless it has been rebuilt" {
  play(() => {
    house = Warehouse([:staging])
    house.rebuild_each([house.raw, house.staging, house.daily])
    house.move_daily([house.staging])
    is_backfilled = each(false, true)
    if is_backfilled { _ = house.backfilled() }
    house.move_daily([house.other], is_correction: true)
    expect house.bad() == if is_backfilled { "" } else { "Weekly 10–18" }
  })
}

test "if both links were mistakes, nothing stays" {
  play(() => {
    house = Warehouse([:staging])
    for id in [copy house.staging, copy house.other] { house.move_daily([id], is_correction: true) }
    expect house.bad() == "Raw 10–12, Staging 10–12"
  })
}

test "they stay in a table whose own other link was the mistake" {
  play(() => {
    house = Warehouse([:staging])
    Warehouse { eve, raw, staging, daily, weekly, .. } = house
    relink(eve, weekly, [(daily, :rolling(7)), (staging, :monthly)])
    house.rebuild_each([raw, daily])
    house.move_daily([house.other])
    relink(eve, weekly, [(daily, :rolling(7))], is_correction: true)
    expect house.bad() == "Staging 10–12, Weekly 10–18"
  })
}

test "they stay if they came back with a take-back, before the link was removed or after" {
  play(() => {
    house = Warehouse([:staging])
    daily_rebuild = house.backfilled() + 2
    is_move_first = each(false, true)
    if is_move_first { house.move_daily([house.staging]) }
    take_back(house.eve, daily_rebuild)
    if not is_move_first { house.move_daily([house.staging]) }
    house.move_daily([house.other], is_correction: true)
    expect house.bad() == "Daily 10–12, Weekly 10–18"
  })
}

test "days that were rebuilt, and only went bad again by the mistaken link, don't stay" {
  play(() => {
    house = Warehouse([:staging])
    house.rebuild_each([house.raw, house.daily])
    _ = rebuild(house.eve, house.weekly, feb_2026(10, 18))
    house.move_daily([house.raw, house.staging])
    house.move_daily([house.staging])
    expect house.bad() == "Staging 10–12, Daily 10–12, Weekly 10–18"
    house.move_daily([house.other], is_correction: true)
    expect house.bad() == "Staging 10–12"
  })
}

test "a correction doesn't let a second rebuild stand in for one that was taken back" {
  play(() => {
    house = Warehouse([:staging])
    Warehouse { eve, raw, other, staging, .. } = house
    _ = warn(eve, other, feb_2026(10, 12), "Late file")
    house.rebuild_each([raw, staging])
    first_rebuild = latest_entry(eve).number
    house.rebuild_each([other, staging])
    take_back(eve, first_rebuild)
    relink(eve, staging, [(raw, :daily), (other, :daily), (house.daily, :daily)])
    relink(eve, staging, [(raw, :daily), (other, :daily)], is_correction: true)
    expect house.bad() == "Staging 10–12, Daily 10–12, Weekly 10–18"
  })
}

test "they stay if the mistaken link was further along the same path" with test_tabs {
  play(() => {
    house = Warehouse([:staging])
    Warehouse { eve, other, staging, weekly, warning, .. } = house
    house.move_daily([staging])
    relink(eve, weekly, [(other, :daily)], is_correction: true)
    above_weekly = "Raw 10–12, Staging 10–12, Daily 10–12"
    expect house.bad() == "{above_weekly}, Weekly 10–18"
    tab = eve.open_tab("/warnings/{warning}")
    expect read(tab, ".kept a") == ["Weekly"] and read(tab, ".kept .cause-days") == ["Feb 10–18"]

    expect rebuild(eve, weekly, feb_2026(10, 18)).cleared == [feb_2026(10, 18)]
    expect house.bad() == above_weekly
  })
}

test "a window that's corrected loses its later days, unless a real change came first" {
  play(() => {
    house = Warehouse([:staging])
    Warehouse { eve, daily, weekly, .. } = house
    is_changed_first = each(false, true)
    if is_changed_first { relink(eve, weekly, [(daily, :rolling(5))]) }
    relink(eve, weekly, [(daily, :rolling(3))], is_correction: true)
    last = if is_changed_first { 18 } else { 14 }
    expect house.bad() == "Raw 10–12, Staging 10–12, Daily 10–12, Weekly 10–{last}"
  })
}
