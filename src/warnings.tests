import test_tabs { BrowserTab, css }
import server/scenarios { kill, start, wait }
import ../share/days { date, feb_2027, span }
import ./account { joined, signed_in }
import ./board
import ./helpers/boards { Chain, add_chain, with_example }
import ./helpers/requests { add_table, bad_days, relink, remove_table, warn }
import ./helpers/warehouse { Warehouse }
import ./main { play }

with scenarios

test "an analyst sees a warning's days widen from table to table" {
  play(() => {
    (eve, ann) = (signed_in("admin"), joined("ann"))
    Chain { weights, loads, costs } = add_chain(eve)
    _ = warn(eve, weights, feb_2027(27, 27))
    expect bad_days(ann, weights) == [feb_2027(27, 27)]
    expect bad_days(ann, loads) == [span("2027-02-27", "2027-03-01")]
    expect bad_days(ann, costs) == [span("2027-02-01", "2027-03-31")]
  })
}

test "an earlier warning follows the links as they are now" {
  play(() => {
    eve = signed_in("admin")
    Chain { weights, loads, .. } = add_chain(eve)
    _ = warn(eve, weights, feb_2027(9, 9))
    late = add_table(eve, "late", [(loads, :rolling(2))])
    expect bad_days(eve, late) == [feb_2027(9, 12)]
    relink(eve, loads, [], is_correction: true)
    expect bad_days(eve, late).is_empty()
    relink(eve, loads, [(weights, :daily)])
    expect bad_days(eve, late) == [feb_2027(9, 10)]
  })
}

test "a false alarm is withdrawn once, and leaves the other warnings" {
  play(() => {
    eve = signed_in("admin")
    Chain { weights, loads, .. } = add_chain(eve)
    false_alarm = warn(eve, weights, feb_2027(9, 9))
    _ = warn(eve, weights, feb_2027(10, 10))
    eve.send(Server.warnings.withdraw(false_alarm, "It was fine"))
    expect bad_days(eve, loads) == [feb_2027(10, 12)]
    expect eve.send(Server.warnings.withdraw(false_alarm, "Again")) fails e
      and e.message == "Admin has already withdrawn this warning."
    expect eve.send(Server.warnings.withdraw(1, "It's a listing")) fails e and e.kind is :not_found
  })
}

test "a warning needs days that have begun, in order, of a table that's listed" {
  play(() => {
    eve = signed_in("admin")
    costs = add_chain(eve).costs
    backward = Server.warnings.post(costs, date("2027-02-10"), date("2027-02-09"), "Oops")
    expect eve.send(backward) fails e and e.message == "The last day can't be before the first."
    expect warn(eve, costs, span("0027-02-09", "2027-02-09")) fails e and e.field == "first"

    tomorrow = span("2027-03-02", "2027-03-02")
    expect warn(eve, costs, tomorrow) fails e and e.message == "That day hasn't come yet."
    expect warn(eve, costs, tomorrow) fails e and e.field == "first"
    expect warn(eve, costs, span("2027-03-01", "2027-03-02")) fails e and e.field == "last"
    wait(1h)
    _ = warn(eve, costs, tomorrow)

    remove_table(eve, costs)
    expect warn(eve, costs, feb_2027(9, 9)) fails e and e.kind is :not_found
    expect eve.send(Server.board.current()).tables.all(table => table.bad.is_empty())
  })
}

test "an analyst can't post or withdraw a warning" {
  play(() => {
    (eve, ann) = (signed_in("admin"), joined("ann"))
    weights = add_chain(eve).weights
    number = warn(eve, weights, feb_2027(9, 9))
    expect warn(ann, weights, feb_2027(9, 9)) fails e and e.kind is :forbidden
    expect ann.send(Server.warnings.withdraw(number, "No")) fails e and e.kind is :forbidden
  })
}

test "a warning is posted once, even if the server crashes or its disk fails" {
  play(() => {
    eve = signed_in("admin")
    day = date("2027-02-09")
    posting = Server.warnings.post(add_chain(eve).weights, day, day, "Scale was off")
    same_call = eve.with_header("idempotency-key", "first-warning")
    _ = simulate(() => same_call.post_call(posting))
    _ = same_call.send(posting)
    kill()
    start([])
    expect eve.send(Server.board.current()).tables[0].causes.size == 1
  })
}

// ## Through the page

test "an engineer previews a warning, posts it once, and withdraws it" with test_tabs {
  play(() => {
    tab = with_example().open_tab("/warnings")
    tab.click("Post a warning")
    tab.type("Table's name", "deliveri")
    tab.press("enter")
    tab.type("What's wrong", "Times are in the wrong zone")
    tab.type("First bad day", "2027-03-09")
    tab.click("Post warning")
    expect tab.is_visible("That day hasn't come yet.")

    tab.type("First bad day", "2027-02-01")
    expect tab.texts(css(".outcome")) == ["Feb 1", "Feb 1–14", "Feb 1–14"]
    tab.type("Last, if there are several", "2027-02-02")
    tab.set_network(each(:ok, :lost_reply(1)))
    tab.click("Post warning")
    wait(45s)
    expect tab.is_visible("Still bad in 2 reports and 1 table.")
    expect tab.texts(css(".outcome")) == ["Feb 1–2", "Feb 1–15", "Feb 1–15"]

    tab.click("Withdraw")
    tab.type("Reason", "I misread them.")
    tab.click("Withdraw warning")
    expect tab.is_visible("Withdrawn by Admin: I misread them.")
    tab.click("Warnings")
    expect tab.count(css("tbody a")) == 5
  })
}

test "an analyst isn't offered a way to post or withdraw" with test_tabs {
  play(() => {
    _ = with_example()
    tab = joined("ann").open_tab("/warnings")
    expect not tab.is_visible("Post a warning")
    tab.click("Tuesday's shipment weights were wrong")
    expect not tab.is_visible("Withdraw")
  })
}

test "each table has its own form for a warning, which comes back until it's canceled"
    with test_tabs {
  play(() => {
    Warehouse { eve, raw, other, .. } = Warehouse([:staging])
    tab = eve.open_tab("/tables/{other}/warn")
    tab.type("What's wrong", "Late file")
    tab.type("First bad day", "2026-02-20")
    expect reopen_form(tab, raw) == ["", ""]
    expect reopen_form(tab, other) == ["Late file", "2026-02-20"]

    tab.click("Cancel")
    expect reopen_form(tab, other) == ["", ""] and bad_days(eve, other).is_empty()
  })
}

// Returns its title and its first day.
fn reopen_form(tab: BrowserTab, table_id: Str) -> List<Text> {
  tab.click("Tables")
  tab.click(css("tbody a[href$='{table_id}']"))
  tab.click("Post a warning")
  wait(2s)
  ["What's wrong", "First bad day"].map(label => tab.value(label))
}
