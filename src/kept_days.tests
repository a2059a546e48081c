// What becomes of bad days when a table's inputs change.
import calls { Edit }
import tasks
import test_tabs { css }
import server/scenarios { TestClient, kill, start, wait }
import ../share/days { feb_2026 }
import ./account { joined, signed_in }
import ./board
import ./helpers/requests { add_table, latest_entry, rebuild, relink, remove_table, warn }
import ./helpers/rows { table_of }
import ./impact
import ./main { play }
import ./people { invited }
import ./rebuilds { Outcome }
import ./tables
import ./warnings

with scenarios

// Shipments is a daily copy of Old, Weekly is a 7-day window on Shipments, and Monthly is its
// monthly total. Nothing draws on New. The warning is about February 10 in Old.
pub data Depot {
  eve: TestClient,
  old_source: Text,
  new_source: Text,
  shipments: Text,
  weekly: Text,
  monthly: Text,
  warning: Int,
}

pub fn Depot.new(eve: TestClient) -> Depot {
  old_source = add_table(eve, "Old")
  new_source = add_table(eve, "New")
  shipments = add_table(eve, "Shipments", [(old_source, :daily)])
  weekly = add_table(eve, "Weekly", [(shipments, :rolling(7))], :report)
  monthly = add_table(eve, "Monthly", [(shipments, :monthly)], :report)
  warning = warn(eve, old_source, feb_2026(10, 10))
  Depot { eve, old_source, new_source, shipments, weekly, monthly, warning }
}

fn Depot.move_shipments(self, is_correction: Bool = false) {
  relink(@eve, @shipments, [(@new_source, :daily)], is_correction: is_correction)
}

// Gives each table's bad days in February, once for each warning, as in "Weekly 10–16".
fn Depot.bad(self) -> Text {
  tables = @eve.send(Server.board.current()).tables.sorted_by(table => table.name[..])
  var lines = List<Text>()
  for table in tables {
    for cause in table.causes {
      origin: Str = if cause.warning == @warning { "" } else { " (another warning)" }
      for it in cause.days {
        lines.push("{table.name} {it.first_date().day}–{it.last_date().day}{origin}")
      }
    }
  }

  lines.join(", ")
}

const as_warned = "Monthly 1–28, Old 10–10, Shipments 10–10, Weekly 10–16"

test "a table that's moved keeps its bad days, and its reports theirs, until each is rebuilt" {
  play(() => {
    depot = Depot(signed_in("admin"))
    Depot { eve, old_source, shipments, weekly, .. } = depot
    depot.move_shipments()
    expect depot.bad() == as_warned

    week = feb_2026(10, 16)
    expect rebuild(eve, weekly, week) == Outcome { cleared: [], held: [week] }
    expect rebuild(eve, shipments, feb_2026(10, 10)).cleared == [feb_2026(10, 10)]
    expect rebuild(eve, weekly, week) == Outcome { cleared: [week], held: [] }
    expect depot.bad() == "Monthly 1–28, Old 10–10"

    _ = warn(eve, old_source, feb_2026(20, 20))
    expect depot.bad() == "Monthly 1–28, Old 10–10, Old 20–20 (another warning)"
  })
}

test "kept days outlast their source and a restart, and go when the warning is withdrawn" {
  play(() => {
    depot = Depot(signed_in("admin"))
    Depot { eve, old_source, shipments, warning, .. } = depot
    for id in [copy old_source, copy shipments] { _ = rebuild(eve, id, feb_2026(10, 10)) }
    depot.move_shipments()
    remove_table(eve, old_source)
    if each(false, true) {
      kill()
      start([])
    }

    expect depot.bad() == "Monthly 1–28, Weekly 10–16"
    expect eve.send(Server.impact.one(warning)).summary.status is :open
    eve.send(Server.warnings.withdraw(warning, "It was fine"))
    expect depot.bad() == ""
  })
}

test "fixing the old source doesn't clear a kept day" {
  play(() => {
    depot = Depot(signed_in("admin"))
    depot.move_shipments()
    _ = rebuild(depot.eve, depot.old_source, feb_2026(10, 10))
    expect depot.bad() == "Monthly 1–28, Shipments 10–10, Weekly 10–16"
  })
}

test "a window that's narrowed keeps its bad days, and is rebuilt by its new length" {
  play(() => {
    depot = Depot(signed_in("admin"))
    relink(depot.eve, depot.weekly, [(depot.shipments, :rolling(3))])
    expect depot.bad() == as_warned
    expect rebuild(depot.eve, depot.weekly, feb_2026(10, 16))
      == Outcome { cleared: [feb_2026(13, 16)], held: [feb_2026(10, 12)] }
  })
}

test "a change that corrects a mistake keeps no days" {
  play(() => {
    depot = Depot(signed_in("admin"))
    depot.move_shipments(is_correction: true)
    expect depot.bad() == "Old 10–10"
  })
}

test "kept days reach a new table, and outlast a later correction" {
  play(() => {
    depot = Depot(signed_in("admin"))
    depot.move_shipments()
    _ = add_table(depot.eve, "Digest", [(depot.weekly, :rolling(2))])
    expect depot.bad() == "Digest 10–17, {as_warned}"
    relink(depot.eve, each(depot.shipments, depot.monthly), [], is_correction: true)
    expect depot.bad() == "Digest 10–17, {as_warned}"
  })
}

test "if a warning races a move, either all of its days are kept or it stays in the old source" {
  play(() => {
    depot = Depot(signed_in("admin"))
    Depot { eve, old_source, new_source, shipments, .. } = depot
    (raj, _) = invited("raj", :engineer)
    saved = eve.send(Server.tables.details(shipments))
    moving = Edit.of(saved, table_of("Shipments", [(new_source, :daily)]))
    (day, first) = (feb_2026(20, 20).first_date(), each(0, 1))
    replies = tasks.map_index(2, i => {
      if i == first {
        eve.post_call(Server.tables.update(shipments, moving))
      } else {
        raj.post_call(Server.warnings.post(old_source, day, day, "Late"))
      }
    })

    expect replies.all(reply => reply.status() == 200)
    was_move_last = latest_entry(eve).event is :relinked(_)
    late = eve.send(Server.impact.list()).first_where(it => it.title == "Late") else never
    expect late.bad_tables == if was_move_last { 4 } else { 1 }
  })
}

// ## Through the page

const mistake_box = "The old inputs were listed by mistake"

test "a move keeps its days unless the box is ticked, and the history says which" with test_tabs {
  play(() => {
    depot = Depot(signed_in("admin"))
    tab = depot.eve.open_tab("/tables/{depot.shipments}/edit")
    tab.type("Input 1", "New")
    is_ticked = each(false, true)
    if is_ticked { tab.click(mistake_box) }
    tab.click("Save")
    expect depot.bad() == if is_ticked { "Old 10–10" } else { as_warned }
    deed: Str = if is_ticked { "corrected a mistake in" } else { "changed" }
    expect tab.texts(css(".history p"))[0] == "Admin {deed} the inputs of Shipments"

    tab.click("Edit")
    expect not tab.is_checked(mistake_box)
  })
}

test "the box is off each time that the editor opens, even if typing comes back" with test_tabs {
  play(() => {
    depot = Depot(signed_in("admin"))
    tab = depot.eve.open_tab("/tables/{depot.shipments}/edit")
    tab.type("Input 1", "New")
    tab.click(mistake_box)
    expect tab.is_checked(mistake_box)
    if each(true, false) {
      tab.reload()
    } else {
      tab.click("History")
      tab.back()
    }

    wait(1s)
    expect tab.value("Input 1") == depot.new_source and not tab.is_checked(mistake_box)
    tab.click("Save")
    expect depot.bad() == as_warned
  })
}

test "a warning's screen lists its kept days, though its table has been removed" with test_tabs {
  play(() => {
    depot = Depot(signed_in("admin"))
    Depot { eve, old_source, shipments, weekly, warning, .. } = depot
    tab = joined("ann").open_tab("/warnings/{warning}")
    expect tab.count(css(".kept")) == 0
    for id in [copy old_source, copy shipments] { _ = rebuild(eve, id, feb_2026(10, 10)) }
    depot.move_shipments()
    remove_table(eve, old_source)
    tab.reload()
    expect tab.is_visible("Still bad in 2 reports.")
    expect tab.has_text(css(".kept"), "These came through a link that has since changed")
    expect tab.texts(css(".kept a")) == ["Weekly", "Monthly"]
    expect tab.texts(css(".kept .cause-days")) == ["Feb 10–16 2026", "All of February 2026"]

    _ = rebuild(eve, weekly, feb_2026(10, 12))
    tab.reload()
    expect tab.texts(css(".kept .cause-days")) == ["Feb 13–16 2026", "All of February 2026"]
    expect eve.open_tab("/warnings/{warning}").is_visible("Withdraw")
  })
}
