// A colleague changes the board while a backfill's form is open, or while its press is on its way.
import test_tabs
import server/scenarios { becomes_true, wait }
import ../share/days { feb_2026 }
import ./account { end_sessions, sign_in_by_form }
import ./helpers/backfill_tabs {
  all_ticked, first_rows, form_for_warning, is_stopped_for, overtake, press, rows,
}
import ./helpers/requests { rebuild, relink, remove_table, warn }
import ./helpers/tabs { read }
import ./helpers/warehouse { Warehouse, as_warned, as_warned_with_costs }
import ./main { play }
import ./warnings

with scenarios, test_tabs

test "a new warning adds no days, and stops one press, even a double click or after a sign-in" {
  play(() => {
    house = Warehouse([:monthly, :costs])
    (tab, is_signed_out) = (all_ticked(house), each(false, true))
    if is_signed_out { end_sessions("eve") }
    _ = warn(house.colleague, house.raw, feb_2026(12, 13), "Late file")
    _ = warn(house.colleague, house.other, feb_2026(1, 1), "Old rates")
    wait(15s)
    if is_signed_out { sign_in_by_form(tab, "eve", "a-password") }
    expect rows(tab) == first_rows and read(tab, ".warnings")[0] == "Wrong weights; Late file"
    expect read(tab, ".forecast")[2] == "This will clear Feb 10–12. Daily holds back Feb 13–18."

    tab.double_click("Record backfill")
    wait(2s)
    expect house.backfill_count() == 0
      and is_stopped_for(
        tab,
        "“Late file” has reached Raw, Daily, Weekly, Monthly, Costs. “Old rates” has reached Costs.",
      )
    press(tab)
    expect house.backfill_count() == 1
  })
}

test "a warning that goes and a table that's removed stop a press, though they aren't ticked" {
  play(() => {
    house = Warehouse([:monthly, :costs])
    formula = warn(house.colleague, house.weekly, feb_2026(1, 1), "Bad formula")
    tab = form_for_warning(house)
    tab.click("Daily")
    house.colleague.send(Server.warnings.withdraw(formula, "It was fine"))
    _ = rebuild(house.colleague, house.raw, feb_2026(10, 12))
    remove_table(house.colleague, house.costs)
    expect becomes_true(15s, () => rows(tab) == first_rows[..4])
    press(tab)
    expect is_stopped_for(
      tab,
      "“Wrong weights” is no longer on Raw. “Bad formula” is no longer on Weekly. Costs has been removed.",
    )
    press(tab)
    expect house.bad() == "Weekly 10–18, Monthly 1–28"
  })
}

test "a table's other warning stops a press once it spreads to the row's days" {
  play(() => {
    house = Warehouse([:monthly, :costs])
    _ = warn(house.colleague, house.other, feb_2026(8, 8), "Old rates")
    tab = all_ticked(house)
    relink(house.colleague, house.costs, [(house.daily, :daily), (house.other, :rolling(3))])
    wait(15s)
    press(tab)
    expect is_stopped_for(tab, "“Old rates” has reached Costs.")
  })
}

test "a new link reorders the rows, and stops nothing if it brings no other warning" {
  play(() => {
    house = Warehouse([:monthly, :costs])
    Warehouse { colleague, daily, other, weekly, costs, .. } = house
    tab = all_ticked(house)
    if each(true, false) {
      relink(colleague, costs, [(daily, :daily), (other, :daily), (weekly, :daily)])
      wait(15s)
      press(tab)
      expect house.bad() == "Costs 13–18"
    } else {
      relink(colleague, weekly, [(daily, :rolling(7)), (costs, :daily)])
      expect becomes_true(15s, () => rows(tab)[4] == "Weekly: Feb 10–18")
      press(tab)
      expect house.bad() == ""
    }
  })
}

test "a change that overtakes a press stops it, with nothing recorded, and no other" {
  play(() => {
    house = Warehouse([:monthly, :costs])
    tab = all_ticked(house)
    if each(true, false) {
      overtake(tab, () => _ = warn(house.colleague, house.weekly, feb_2026(15, 15), "Bad formula"))
      expect is_stopped_for(tab, "“Bad formula” has reached Weekly.")
      expect house.bad() == "{as_warned_with_costs}; Bad formula: Weekly 15–15"
    } else {
      overtake(tab, () => remove_table(house.colleague, house.costs))
      expect is_stopped_for(tab, "Costs has been removed.") and rows(tab) == first_rows[..4]
      expect house.bad() == as_warned
    }

    press(tab)
    expect house.bad() == "" and house.backfill_count() == 1
  })
}

test "a refusal is the stop for its warning on every row, but not for one that it didn't name" {
  play(() => {
    house = Warehouse([:monthly, :costs])
    (tab, is_another) = (form_for_warning(house), each(false, true))
    tab.click("Raw")
    overtake(tab, () => {
      _ = warn(house.colleague, house.raw, feb_2026(12, 12), "Late file")
      if is_another {
        _ = warn(house.colleague, house.weekly, feb_2026(1, 1), "Bad formula")
      }
    })

    expect is_stopped_for(tab, "“Late file” has reached Raw, Daily, Weekly, Monthly, Costs.")
    if is_another {
      press(tab)
      expect is_stopped_for(tab, "“Bad formula” has reached Weekly.")
    }

    press(tab)
    expect house.backfill_count() == 1
  })
}

test "a warning on an input that overtakes a press only holds a day back" {
  play(() => {
    house = Warehouse([:monthly, :costs])
    tab = all_ticked(house)
    overtake(tab, () => _ = warn(house.colleague, house.other, feb_2026(11, 11), "Old rates"))
    expect read(tab, ".parts small")[4]
      == "Rebuilt Feb 10–12. Cleared Feb 10, Feb 12. A bad input held back Feb 11."
    expect house.bad() == "Costs 11–11; Old rates: Other 11–11, Costs 11–11"
  })
}
