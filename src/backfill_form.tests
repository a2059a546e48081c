// The form for a backfill. Dates are in February 2026.
import random
import test_tabs { BrowserTab, css }
import server/scenarios { wait }
import ../share/days { feb_2026, span }
import ../share/draws { Draw }
import ./account { joined, signed_in }
import ./helpers/backfill_tabs { first_rows, form_for_board, form_for_warning, press, rows }
import ./helpers/requests { add_table, rebuild, relink, warn }
import ./helpers/tabs { read }
import ./helpers/warehouse { Warehouse, as_warned_with_costs }
import ./main { play }

with scenarios, test_tabs

fn record_all(tab: BrowserTab) {
  tab.click("Tick all")
  press(tab)
}

test "one press clears a warning from every table, and is recorded once" {
  set_time_limit(2m)
  play(() => {
    house = Warehouse([:monthly, :costs])
    (analyst, warning_screen) = (joined("ann").open_tab("/rebuilds"), "/warnings/{house.warning}")
    expect not analyst.is_visible("Record a backfill")
    analyst.visit(warning_screen)
    expect not analyst.is_visible("Record a backfill")
    analyst.visit("{warning_screen}/backfill")
    expect analyst.is_visible("Only an engineer can do this.") and rows(analyst).is_empty()

    tab = house.eve.open_tab(warning_screen)
    tab.click("Record a backfill")
    expect rows(tab) == first_rows and tab.count(css(":checked")) == 0
    press(tab)
    expect tab.has_text(css("form"), "No days are ticked, so nothing was recorded.")
    expect house.bad() == as_warned_with_costs

    tab.click("Tick all")
    tab.type("Note", "Job 4411")
    tab.double_click("Record backfill")
    wait(10m)
    expect house.bad() == "" and house.backfill_count() == 1
    expect tab.is_visible("No days were held back.") and tab.count(css(".parts li")) == 5

    tab.visit(warning_screen)
    expect tab.is_visible("Every day that it reaches has been rebuilt.")
    expect not tab.is_visible("Record a backfill")
    tab.click("Rebuilds")
    expect not tab.is_visible("Record a backfill")
    tab.click("History")
    expect read(tab, ".history p")[..2]
      == ["eve recorded a backfill of 5 tables", "Admin warned about Feb 10–12 in Raw"]
    expect read(tab, ".history small")[0] == "Job 4411"
    tab.visit("/tables/{house.weekly}")
    expect read(tab, ".history p")[0]
      == "eve rebuilt Feb 10–18 in Weekly, as part of a backfill of 5 tables"
  })
}

test "a whole month has no capital in mid-sentence, and a count of no reports is left out" {
  play(() => {
    house = Warehouse([:monthly], kind: :table)
    tab = house.eve.open_tab("/warnings/{house.warning}")
    expect tab.is_visible("Still bad in 4 tables.")
    tab.click("Record a backfill")
    tab.click("Monthly")
    expect read(tab, ".forecast")
      == ["This won't clear any days. Daily holds back all of February."]
    tab.click("Tick all")
    expect tab.texts(css(".forecast"))[3] == "This will clear all of February 2026."
    expect tab.texts(css(".rows .days"))[3] == "All of February 2026"
    press(tab)

    _ = warn(house.eve, house.monthly, feb_2026(1, 28))
    tab.visit("/tables/{house.monthly}")
    expect read(tab, ".history p")[..2] == [
      "eve warned about all of February in Monthly",
      "eve rebuilt all of February in Monthly, as part of a backfill of 4 tables",
    ]
    expect read(tab, ".history small")[1] == "Cleared all of February."
    tab.click("Record a rebuild")
    expect read(tab, ".forecast") == ["This will clear all of February."]
    tab.click("Record rebuild")
    expect tab.is_visible("Cleared in Monthly: all of February 2026.")

    _ = warn(house.eve, house.raw, feb_2026(1, 1))
    _ = warn(house.eve, house.raw, span("2026-04-01", "2026-04-01"))
    tab.visit("/tables/{house.monthly}/rebuild")
    tab.type("First day rebuilt", "2026-02-01")
    tab.type("Last day rebuilt", "2026-04-30")
    expect read(tab, ".forecast p")[1]
      == "All of February, all of April will stay bad, because of Daily."
  })
}

test "a row's forecast counts the other ticks, and a day that's held back never counts" {
  play(() => {
    house = Warehouse([:monthly, :costs])
    var tab = form_for_warning(house)
    for name in ["Raw", "Weekly"] { tab.click(name) }
    expect read(tab, ".forecast")
      == ["This will clear Feb 10–12.", "This won't clear any days. Daily holds back Feb 10–18."]
    tab.click("Daily")
    expect read(tab, ".forecast")[2] == "This will clear Feb 10–18."
    tab.click("Daily")
    press(tab)
    expect house.bad() == "Daily 10–12, Weekly 10–18, Monthly 1–28, Costs 10–12"

    tab = form_for_warning(house)
    tab.click("Tick all")
    tab.click("Untick all")
    tab.click("Daily")
    press(tab)
    expect house.bad() == "Weekly 10–18, Monthly 1–28, Costs 10–12"

    relink(house.colleague, house.weekly, [])  // It keeps its days.
    tab = form_for_warning(house)
    expect rows(tab).has("Weekly: Feb 10–18")
    tab.click("Weekly")
    press(tab)
    expect house.bad() == "Monthly 1–28, Costs 10–12"
  })
}

test "a first and a last day cut every row's days" {
  play(() => {
    house = Warehouse([:monthly, :costs])
    tab = form_for_warning(house)
    tab.click("Tick all")
    tab.type("First day", "2026-02-20")
    tab.type("Last day", "2026-02-11")
    press(tab)
    expect tab.has_text(css("form"), "The last day can't be before the first.")
    tab.type("First day", "2026-03-01")
    tab.type("Last day", "2026-03-05")
    press(tab)
    expect tab.has_text(css("form"), "No days are ticked") and house.backfill_count() == 0

    tab.type("First day", "2026-02-11")
    tab.type("Last day", "")
    expect read(tab, ".forecast")[2] == "This will clear Feb 17–18. Daily holds back Feb 11–16."
    press(tab)
    expect read(tab, ".parts small") == [
      "Rebuilt Feb 11–12. Cleared Feb 11–12.",
      "Rebuilt Feb 11–12. Cleared Feb 11–12.",
      "Rebuilt Feb 11–18. Cleared Feb 17–18. A bad input held back Feb 11–16.",
      "Rebuilt Feb 11–28. Cleared nothing. A bad input held back Feb 11–28.",
      "Rebuilt Feb 11–12. Cleared Feb 11–12.",
    ]
    expect house.bad() == "Raw 10–10, Daily 10–10, Weekly 10–16, Monthly 1–28, Costs 10–10"
  })
}

test "a date that's half typed isn't taken for no date" {
  play(() => {
    house = Warehouse([:monthly, :costs])
    tab = form_for_warning(house)
    _ = tab.bounding_box("First day")  // This moves the test to Chromium, whose dates have parts.
    tab.focus("First day")
    for key in ["0", "2", "1", "1"] { tab.press(key) }
    record_all(tab)
    expect tab.count(css(".field-error")) == 1 and house.backfill_count() == 0
  })
}

test "a ticked row that has no days left isn't recorded" {
  play(() => {
    tab = form_for_warning(Warehouse([:monthly, :costs]))
    tab.type("Last day", "2026-02-09")
    expect rows(tab)[2..4] == ["Weekly: No days in this range", "Monthly: Feb 1–9"]
    record_all(tab)
    expect read(tab, "h1") == ["A backfill of 1 table"] and read(tab, ".parts p") == ["Monthly"]
  })
}

test "a row names every warning on its days, and the input that holds any back" {
  play(() => {
    house = Warehouse([:monthly, :costs])
    _ = warn(house.colleague, house.other, feb_2026(12, 13), "Old rates")
    _ = warn(house.colleague, house.weekly, feb_2026(18, 19), "Bad formula")
    var tab = form_for_warning(house)
    expect rows(tab) == first_rows
    expect read(tab, ".warnings")[2..]
      == ["Wrong weights; Bad formula", "Wrong weights", "Wrong weights; Old rates"]
    tab.click("Tick all")
    expect read(tab, ".forecast")[4] == "This will clear Feb 10–11. Other holds back Feb 12."
    press(tab)
    expect house.bad()
      == "Costs 12–12; Old rates: Other 12–13, Costs 12–13; Bad formula: Weekly 19–19"
    expect rows(form_for_warning(house)) == ["Costs: Feb 12"]

    tab = form_for_board(house)
    expect rows(tab) == ["Other: Feb 12–13", "Weekly: Feb 19", "Costs: Feb 12–13"]
    record_all(tab)
    expect house.bad() == ""
  })
}

test "a row may have several runs of days, and no day between them is recorded" {
  play(() => {
    house = Warehouse([:monthly, :costs])
    _ = warn(house.colleague, house.raw, feb_2026(25, 25), "Late file")
    if each(true, false) {
      tab = form_for_board(house)
      expect rows(tab)[..3] == [
        "Raw: Feb 10–12, Feb 25",
        "Daily: Feb 10–12, Feb 25",
        "Weekly: Feb 10–18, Feb 25 – Mar 3",
      ]
      record_all(tab)
      expect house.bad() == ""
      expect read(tab, ".parts small")[2]
        == "Rebuilt Feb 10–18, Feb 25 – Mar 3. Cleared Feb 10–18, Feb 25 – Mar 3."
    } else {
      tab = form_for_warning(house)
      record_all(tab)
      expect read(tab, ".parts small")[3].ends_with("A bad input held back all of February.")
      late = "Late file: Raw 25–25, Daily 25–25, Weekly 25–3, Monthly 1–28, Costs 25–25"
      expect house.bad() == "Monthly 1–28; {late}"
    }
  })
}

// The page works out its forecast by itself, so this compares it with what the server then does.
fn check_forecasts(seed: Int) {
  var rng = random.new(u64(seed)), ids = List<Text>()
  eve = signed_in("admin")
  ways: List<Draw> = [:daily, :rolling(3), :monthly]
  for number in 0..8 {
    var sources = List<(Text, Draw)>()
    for source in ids {
      for way in ways {
        if rng.below(7) == 0 { sources.push((source, way)) }
      }
    }

    ids.push(add_table(eve, "t{number}", sources))
  }

  for day in [5, 10, 11, 20] {
    _ = warn(eve, ids[rng.below(4)], feb_2026(day, day + rng.below(3)))
  }

  tab = eve.open_tab("/rebuilds/backfill")
  for name in read(tab, ".rows .name") {
    if rng.below(6) > 0 { tab.click(name) }
  }

  if rng.below(2) == 0 { tab.type("First day", "2026-02-11") }
  _ = rebuild(eve, ids[rng.below(4)], feb_2026(1, 10))
  wait(15s)
  forecasts = read(tab, ".forecast")
  press(tab)
  if tab.is_visible("Record backfill") { press(tab) }  // The rebuild may have stopped the first.

  outcomes = read(tab, ".parts small")
  expect outcomes.size == forecasts.size and outcomes.size > 0
  for i, forecast in forecasts {
    cleared: Str = forecast.strip_prefix("This will clear ")?.cut('.').0 else "nothing"
    expect outcomes[i].contains("Cleared {cleared}.")
    expect outcomes[i].contains("held back") == forecast.contains("holds back")
  }
}

test "on any board, a press clears just the days that its rows said it would" {
  set_time_limit(5m)
  play(() => check_forecasts(each(0..12)))
}
