// An engineer leaves a backfill's form and comes back, or its press is lost on the way.
import test_tabs { BrowserTab, css }
import server/scenarios { wait }
import ../share/days { feb_2026 }
import ./helpers/backfill_tabs {
  all_ticked, first_rows, form_for_board, is_stopped_for, overtake, press, rows,
}
import ./helpers/requests { warn }
import ./helpers/tabs { Way, leave_and_return }
import ./helpers/warehouse { Warehouse }
import ./main { play }
import ./warnings

with scenarios, test_tabs

type Entering = nothing | unticked | one_tick | note | first_day | last_day

const route: [Str] = ["Rebuilds", "Record a backfill"]
const late_file = "“Late file” has reached Raw, Daily, Weekly, Monthly, Costs."

fn warn_late_file(house: Warehouse) {
  _ = warn(house.colleague, house.raw, feb_2026(12, 13), "Late file")
  wait(5s)
}

fn entries(tab: BrowserTab) -> List<Text> {
  ticks = ["Raw", "Daily", "Costs"].map(name => Text("{tab.is_checked(name)}"))
  ticks + ["First day", "Last day", "Note"].map(label => tab.value(label)) + rows(tab)
}

test "a backfill's form comes back whole and stops one press, or else is new and stops none" {
  set_time_limit(5m)
  play(() => {
    (house, entering, way) = (Warehouse([:monthly, :costs]), each(Entering.all), each(Way.all))
    var tab = form_for_board(house)
    match entering {
      :nothing => {}
      :unticked => for button in ["Tick all", "Untick all"] { tab.click(button) }
      :one_tick => tab.click("Daily")
      :note => tab.type("Note", "Job 4411")
      :first_day => tab.type("First day", "2026-02-11")
      :last_day => tab.type("Last day", "2026-02-20")
    }

    as_left = entries(tab)
    leave_and_return(house.eve, edit tab, way, route, meanwhile: () => warn_late_file(house))
    is_new = entering is :nothing | :unticked
    expect if is_new { rows(tab)[0] == "Raw: Feb 10–13" } else { entries(tab) == as_left }
    expect tab.has_text(css("form"), "More days have gone bad") != is_new

    // It doesn't grow even if it's emptied again.
    if entering is :one_tick { tab.click("Daily") }
    tab.click("Raw")
    if not is_new {
      press(tab)
      expect is_stopped_for(tab, late_file)
      as_pressed = entries(tab)
      leave_and_return(house.eve, edit tab, way, route)
      expect entries(tab) == as_pressed
    }

    press(tab)
    expect house.backfill_count() == 1 and house.bad().contains("13–13") != is_new
  })
}

test "after a reload, the second press records just the days that the form opened with" {
  play(() => {
    house = Warehouse([:monthly, :costs])
    tab = all_ticked(house)
    tab.type("Note", "Job 4411")
    warn_late_file(house)
    tab.reload()
    expect rows(tab) == first_rows and tab.count(css(":checked")) == 5
    expect tab.value("Note") == "Job 4411"
    press(tab)
    expect is_stopped_for(tab, late_file)
    press(tab)
    late = "Late file: Raw 13–13, Daily 13–13, Weekly 13–19, Monthly 1–28, Costs 13–13"
    expect house.bad() == "Weekly 13–18, Monthly 1–28; {late}"
  })
}

test "a warning that a refusal has named stops no press after a reload" {
  play(() => {
    house = Warehouse([:monthly, :costs])
    tab = all_ticked(house)
    overtake(tab, () => warn_late_file(house))
    expect is_stopped_for(tab, late_file)
    tab.reload()
    press(tab)
    expect house.backfill_count() == 1
  })
}

test "a form comes back even if a new one would have nothing to list" {
  play(() => {
    house = Warehouse([:monthly, :costs])
    tab = all_ticked(house)
    house.colleague.send(Server.warnings.withdraw(house.warning, "It was fine"))
    tab.reload()
    expect rows(tab) == first_rows and tab.count(css(":checked")) == 5
    tab.click("Discard")
    expect tab.is_visible("There's nothing to backfill.") and not tab.is_visible("Record backfill")
  })
}

test "each warning has a form of its own, and so has the Rebuilds screen" {
  play(() => {
    house = Warehouse([:monthly, :costs])
    second = warn(house.colleague, house.other, feb_2026(1, 1), "Old rates")
    forms: List<Text> = [
      "/warnings/{house.warning}/backfill",
      "/warnings/{second}/backfill",
      "/rebuilds/backfill",
    ]
    tab = house.eve.open_tab("/")
    for form in forms {
      tab.visit(form)
      expect tab.value("Note") == "" and not tab.is_checked("Costs")
      tab.type("Note", form)
      tab.click("Costs")
    }

    for i, form in forms {
      tab.visit(form)
      expect tab.value("Note") == form and tab.is_checked("Costs")
      expect rows(tab).size == [5, 2, 6][i]
    }
  })
}

test "a backfill's form that was canceled, discarded or recorded gives way to a new one" {
  play(() => {
    house = Warehouse([:monthly, :costs])
    tab = form_for_board(house)
    tab.click("Weekly")
    warn_late_file(house)
    tab.reload()
    press(tab)
    button = each("Cancel", "Discard", "Record backfill")
    if button == "Discard" { tab.reload() }
    tab.click(button)
    if button != "Discard" { tab.back() }
    wait(2s)
    expect rows(tab)[0] == "Raw: Feb 10–13" and tab.count(css(":checked")) == 0
  })
}

type Mishap = lost_reply | repeated | no_replies | no_requests | reload_before_reply

test "a backfill is recorded once, whatever becomes of its press" {
  set_time_limit(2m)
  play(() => {
    (house, mishap) = (Warehouse([:monthly, :costs]), each(Mishap.all))
    tab = all_ticked(house)
    tab.set_network(match mishap {
      :lost_reply => :lost_reply(1)
      :repeated => :repeat(1s)
      :no_replies | :reload_before_reply => :lost_reply(999)
      :no_requests => :lost_request(999)
    })

    press(tab)
    if mishap is :reload_before_reply { tab.reload() }
    wait(2m)
    tab.set_network(:ok)
    wait(1m)
    if mishap is :no_replies | :no_requests { press(tab) }
    expect house.bad() == ""
      and house.backfill_count() == 1
      and not tab.is_visible("Record backfill")
    expect tab.is_visible("No days were held back.") or mishap is :reload_before_reply
  })
}
