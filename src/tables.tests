import tasks
import test_tabs { css }
import server/scenarios
import ../share/days { span }
import ../share/draws { Draw }
import ./account { joined, signed_in }
import ./board
import ./catalog { TableName }
import ./helpers/boards { Chain, add_chain, with_example }
import ./helpers/requests { add_table, bad_days, listed_table, relink, remove_table, rename }
import ./helpers/rows { table_of }
import ./helpers/tabs { open_table }
import ./helpers/warehouse { Warehouse }
import ./main { play }
import ./people { invited }

with scenarios

test "a name that's taken, a missing or repeated input, and a loop are each explained" {
  play(() => {
    eve = signed_in("admin")
    Chain { weights, costs, .. } = add_chain(eve)
    expect add_table(eve, " WEIGHTS") fails e and e.message == "weights is already listed."
    expect relink(eve, costs, [("gone", :daily)]) fails e
      and e.message == "Choose a table that's on the board."
    expect relink(eve, costs, [(weights, :daily), (weights, :daily)]) fails e
      and e.message == "That input is listed twice."
    for source in [copy weights, copy costs] {
      expect relink(eve, weights, [(source, :daily)]) fails e and e.message.contains("make a loop")
    }

    relink(eve, costs, [(weights, :rolling(7)), (weights, :monthly)])
  })
}

test "a table can have 100 inputs, and no more" {
  play(() => {
    eve = Warehouse([:staging]).eve
    sources = List.filled_by(101, i => (add_table(eve, "T{i}"), Draw.daily))

    // No Table can hold them all, so this writes the call out.
    inputs = List.filled_by(101, i => "\{\"row\": {i}, \"source_id\": \"{sources[i].0}\"}")
    table = `{"name": "Wide", "inputs": [` + inputs.join(", ") + "]}"
    refusal = eve.post("/_calls/tables/add", "\{\"table\": {table}}")
    expect refusal.status() == 400 and refusal.contains("A table can have up to 100 inputs.")

    expect listed_table(eve, add_table(eve, "Wide", sources[..100])).inputs.size == 100
  })
}

test "the longest window carries a bad day into the next year" {
  play(() => {
    Warehouse { eve, raw, .. } = Warehouse([:staging])
    yearly = add_table(eve, "Yearly", [(raw, :rolling(366))])
    expect bad_days(eve, yearly) == [span("2026-02-10", "2027-02-12")]
  })
}

test "two engineers can't make a loop by each adding half of it at once" {
  play(() => {
    engineers = [signed_in("admin"), invited("eve", :engineer).0]
    names: List<Text> = ["a", "b"]
    ids = names.map(name => add_table(engineers[0], name))
    replies = tasks.map_index(2, i => {
      change = Edit.of(table_of(names[i]), table_of(names[i], [(ids[1 - i], :daily)]))
      engineers[i].post_call(Server.tables.update(ids[i], change))
    })

    expect replies.count(reply => reply.status() == 200) == 1
    expect replies.count(reply => reply.contains("make a loop")) == 1
  })
}

test "a table is only removed if nothing draws on it, and it's as the engineer saw it" {
  play(() => {
    eve = signed_in("admin")
    Chain { loads, costs, .. } = add_chain(eve)
    expect remove_table(eve, loads) fails e
      and e.message == "loads can't be removed while Costs draws on it."

    seen = eve.send(Server.tables.details(costs))
    relink(eve, costs, [])
    expect eve.send(Server.tables.remove(costs, Seen.of(seen))) fails e
      and e.code == "changed_elsewhere"
    expect eve.send(Server.tables.update(costs, Edit.of(seen, table_of("Spend")))) fails e
      and e.code == "changed_elsewhere"

    remove_table(eve, loads)
    expect eve.send(Server.tables.details(loads)) fails e and e.kind is :not_found
  })
}

test "an analyst can't list, change or remove a table" {
  play(() => {
    (eve, ann) = (signed_in("admin"), joined("ann"))
    costs = add_chain(eve).costs
    seen = eve.send(Server.tables.details(costs))
    expect add_table(ann, "mine") fails e and e.kind is :forbidden
    expect ann.send(Server.tables.update(costs, Edit.of(seen, table_of("mine")))) fails e
      and e.kind is :forbidden
    expect ann.send(Server.tables.remove(costs, Seen.of(seen))) fails e and e.kind is :forbidden
  })
}

test "a name that only differs by a zero-width space is a duplicate, and a line break is refused" {
  play(() => {
    Warehouse { eve, other, .. } = Warehouse([:staging])
    before = eve.send(Server.board.current())
    (name, why) = each(
      ("Raw\u{200b}", "Raw is already listed."),
      ("Raw\ndata", "A name can't have a line break in it."),
    )

    expect add_table(eve, name) fails e and e.message == why
    expect rename(eve, other, name) fails e and e.message == why
    expect eve.send(Server.board.current()) == before
  })
}

fn board_of(names: [TableName]) -> State {
  var db = State {}
  for name in names { db.tables.put(Text(name), table_of(name)) }
  db
}

test "nothing that a screen doesn't show makes a name new, wherever it's put" {
  db = board_of(["Café sales"])
  unseen = each(
    "\u{200b}",
    "\u{200d}",
    "\u{2060}",
    "\u{feff}",
    "\u{ad}",
    "\u{200e}",
    "\u{fe0f}",
    "\u{e0020}",
  )
  name: Text = each(
    "{unseen}Café sales",
    "Ca{unseen}fé sales",
    "CAFE{unseen}\u{301} SALES",
    "Café {unseen} sales",
    "Café\u{a0}sales {unseen}",
  )

  expect check_fits(db.public(), "new", table_of(name)) fails e
    and e.message == "Café sales is already listed."
  expect check_fits(db.public(), "new", table_of("{name}2")) succeeds
}

test "no kind of line break is accepted in a name" {
  line_break = each("\n", "\r", "\u{b}", "\u{c}", "\u{85}", "\u{2028}", "\u{2029}")
  name: Text = each("a{line_break}b", "a{line_break}")
  expect check_fits(State {}.public(), "new", table_of(name)) fails e
    and e.message.contains("line break")
}

test "a table that was saved with such a name can keep it, or be renamed" {
  db = board_of(["Raw", "Raw\u{200b}", "Two\nlines"])
  id: Text = each("Raw", "Raw\u{200b}", "Two\nlines")
  expect check_fits(db.public(), id, table_of(each(copy id, "Plain"), [], :report)) succeeds
}

// ## Through the page

test "an engineer lists a report with two inputs, and it has their bad days" with test_tabs {
  play(() => {
    tab = with_example().open_tab("/tables")
    tab.click("Add a table")
    tab.type("Name", "Orders")
    tab.type("Kind", "Report")
    tab.click("Add an input")
    tab.type("Input 1", "carrier_invoices")
    tab.click("Add an input")
    tab.type("Input 2", "shipments")
    tab.type("How input 2 is used", "over a rolling window")
    tab.type("Days in window 2", "1")
    tab.click("Add to the board")
    expect tab.is_visible("Choose a window of 2 to 366 days.")
    tab.type("Days in window 2", "4")
    tab.click("Add to the board")
    expect tab.is_visible("orders is already listed.")
    tab.type("Name", "Margins")
    tab.click("Add to the board")
    expect tab.is_visible("Don't rely on 6 days: Feb 11–12, Feb 23–26")
  })
}

test "an engineer takes away an input, and then the whole report" with test_tabs {
  play(() => {
    tab = open_table(with_example(), "Carrier Scorecard")
    tab.click("Edit")
    tab.click("Remove input 1")
    tab.click("Save")
    expect tab.is_visible("Don't rely on 11 days: Feb 11–16, Feb 23–27")
    expect tab.texts(css(".box .name"))
      == ["orders", "gps_pings", "deliveries", "Carrier Scorecard"]
    tab.click("Edit")
    tab.click("Remove from the board")
    tab.click("Remove")
    expect tab.address() == "/tables" and tab.count(css("tbody a")) == 12
  })
}

test "an analyst isn't offered the editor" with test_tabs {
  play(() => {
    _ = with_example()
    tab = open_table(joined("ann"), "shipments")
    expect not tab.is_visible("Edit")
    tab.visit("/tables/new")
    expect tab.is_visible("Only an engineer can do this.")
  })
}
