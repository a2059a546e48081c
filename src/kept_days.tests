// What becomes of bad days when a table's inputs change. Dates are in February 2026.
import calls { Edit }
import tasks
import test_tabs { css }
import server/scenarios { kill, start, wait }
import ../share/days { feb_2026 }
import ./account { joined }
import ./helpers/requests { add_table, latest_entry, rebuild, relink, remove_table, warn }
import ./helpers/rows { table_of }
import ./helpers/warehouse { Warehouse, as_warned, downstream }
import ./impact
import ./main { play }
import ./rebuilds { Outcome }
import ./tables
import ./warnings

with scenarios

test "a table that's moved keeps its bad days, and its reports theirs, until each is rebuilt" {
  play(() => {
    house = Warehouse([:monthly])
    Warehouse { eve, raw, daily, weekly, .. } = house
    house.move_daily([house.other])
    expect house.bad() == as_warned

    week = feb_2026(10, 18)
    expect rebuild(eve, weekly, week) == Outcome { cleared: [], held: [week] }
    expect rebuild(eve, daily, feb_2026(10, 12)).cleared == [feb_2026(10, 12)]
    expect rebuild(eve, weekly, week) == Outcome { cleared: [week], held: [] }
    expect house.bad() == "Raw 10–12, Monthly 1–28"

    _ = warn(eve, raw, feb_2026(20, 20), "Late file")
    expect house.bad() == "Raw 10–12, Monthly 1–28; Late file: Raw 20–20"
  })
}

test "kept days outlast their source and a restart, and go when the warning is withdrawn" {
  play(() => {
    house = Warehouse([:monthly])
    Warehouse { eve, raw, daily, warning, .. } = house
    house.rebuild_each([raw, daily])
    house.move_daily([house.other])
    remove_table(eve, raw)
    if each(false, true) {
      kill()
      start([])
    }

    expect house.bad() == "Weekly 10–18, Monthly 1–28"
    expect eve.send(Server.impact.one(warning)).summary.status is :open
    eve.send(Server.warnings.withdraw(warning, "It was fine"))
    expect house.bad() == ""
  })
}

test "fixing the old source doesn't clear a kept day" {
  play(() => {
    house = Warehouse([:monthly])
    house.move_daily([house.other])
    house.rebuild_each([house.raw])
    expect house.bad() == downstream
  })
}

test "a window that's narrowed keeps its bad days, and is rebuilt by its new length" {
  play(() => {
    house = Warehouse([:monthly])
    relink(house.eve, house.weekly, [(house.daily, :rolling(3))])
    expect house.bad() == as_warned
    expect rebuild(house.eve, house.weekly, feb_2026(10, 18))
      == Outcome { cleared: [feb_2026(15, 18)], held: [feb_2026(10, 14)] }
  })
}

test "a change that corrects a mistake keeps no days" {
  play(() => {
    house = Warehouse([:monthly])
    house.move_daily([house.other], is_correction: true)
    expect house.bad() == "Raw 10–12"
  })
}

test "kept days reach a new table, and outlast a later correction" {
  play(() => {
    house = Warehouse([:monthly])
    house.move_daily([house.other])
    _ = add_table(house.eve, "Digest", [(house.weekly, :rolling(2))])
    expect house.bad() == "{as_warned}, Digest 10–19"
    relink(house.eve, each(house.daily, house.monthly), [], is_correction: true)
    expect house.bad() == "{as_warned}, Digest 10–19"
  })
}

test "if a warning races a move, either all of its days are kept or it stays in the old source" {
  play(() => {
    Warehouse { eve, colleague, raw, other, daily, .. } = Warehouse([:monthly])
    saved = eve.send(Server.tables.details(daily))
    moving = Edit.of(saved, table_of("Daily", [(other, :daily)]))
    (day, first) = (feb_2026(20, 20).first_date(), each(0, 1))
    replies = tasks.map_index(2, i => {
      if i == first {
        eve.post_call(Server.tables.update(daily, moving))
      } else {
        colleague.post_call(Server.warnings.post(raw, day, day, "Late"))
      }
    })

    expect replies.all(reply => reply.status() == 200)
    was_move_last = latest_entry(eve).event is :relinked(_)
    late = eve.send(Server.impact.list()).first_where(it => it.title == "Late") else never
    expect late.bad_tables == if was_move_last { 4 } else { 1 }
  })
}

// ## Through the page

const mistake_box = "The old inputs were listed by mistake"

test "a move keeps its days unless the box is ticked, and the history says which" with test_tabs {
  play(() => {
    house = Warehouse([:monthly])
    tab = house.eve.open_tab("/tables/{house.daily}/edit")
    tab.type("Input 1", "Other")
    is_ticked = each(false, true)
    if is_ticked { tab.click(mistake_box) }
    tab.click("Save")
    expect house.bad() == if is_ticked { "Raw 10–12" } else { as_warned }
    deed: Str = if is_ticked { "corrected a mistake in" } else { "changed" }
    expect tab.texts(css(".history p"))[0] == "eve {deed} the inputs of Daily"

    tab.click("Edit")
    expect not tab.is_checked(mistake_box)
  })
}

test "the box is off each time that the editor opens, even if typing comes back" with test_tabs {
  play(() => {
    house = Warehouse([:monthly])
    tab = house.eve.open_tab("/tables/{house.daily}/edit")
    tab.type("Input 1", "Other")
    tab.click(mistake_box)
    expect tab.is_checked(mistake_box)
    if each(true, false) {
      tab.reload()
    } else {
      tab.click("History")
      tab.back()
    }

    wait(1s)
    expect tab.value("Input 1") == house.other and not tab.is_checked(mistake_box)
    tab.click("Save")
    expect house.bad() == as_warned
  })
}

test "a warning's screen lists its kept days, though its table has been removed" with test_tabs {
  play(() => {
    house = Warehouse([:monthly])
    Warehouse { eve, raw, daily, weekly, warning, .. } = house
    tab = joined("ann").open_tab("/warnings/{warning}")
    expect tab.count(css(".kept")) == 0
    house.rebuild_each([raw, daily])
    house.move_daily([house.other])
    remove_table(eve, raw)
    tab.reload()
    expect tab.is_visible("Still bad in 2 reports.")
    expect tab.has_text(css(".kept"), "These came through a link that has since changed")
    expect tab.texts(css(".kept a")) == ["Weekly", "Monthly"]
    expect tab.texts(css(".kept .cause-days")) == ["Feb 10–18 2026", "All of February 2026"]

    _ = rebuild(eve, weekly, feb_2026(10, 12))
    tab.reload()
    expect tab.texts(css(".kept .cause-days")) == ["Feb 13–18 2026", "All of February 2026"]
    expect eve.open_tab("/warnings/{warning}").is_visible("Withdraw")
  })
}
