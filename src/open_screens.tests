// An engineer leaves a screen open, while a colleague changes what it's about. Whatever happens to
// the tab meanwhile, one press is stopped after each such change, and no other press is.
import calls { Edit }
import test_tabs { BrowserTab }
import server/scenarios { TestClient, becomes_true, kill, start, wait }
import ../share/days { feb_2027 }
import ./account { end_sessions, sign_in_by_form, signed_in }
import ./catalog { Table }
import ./helpers/requests { add_table, latest_entry, warn }
import ./main { play }
import ./people { invited }
import ./tables

type Decision = rebuild | removal
type Interruption = hidden | offline | restart | signed_out | left_alone
type Timing = no_change | before | during | after

data Desk { decision: Decision, tab: BrowserTab, colleague: TestClient, table_id: Text }

fn Desk.open(decision: Decision) -> Desk {
  (colleague, (eve, _)) = (signed_in("admin"), invited("eve", :engineer))
  table_id = add_table(colleague, "weights")
  _ = warn(colleague, table_id, feb_2027(9, 12))
  screen = if decision is :rebuild { "rebuild" } else { "edit" }
  Desk { decision, tab: eve.open_tab("/tables/{table_id}/{screen}"), colleague, table_id }
}

fn Desk.change(self, then_wait: Duration = 15s) {
  match @decision {
    :rebuild => _ = warn(@colleague, @table_id, feb_2027(10, 10), "Rows are doubled")
    :removal => {
      saved = @colleague.send(Server.tables.details(@table_id))
      changed = Table { ..saved, description: "{saved.description} Still in use." }
      _ = @colleague.send(Server.tables.update(@table_id, Edit.of(saved, changed)))
    }
  }

  wait(then_wait)
}

fn Desk.interrupt(self, interruption: Interruption) {
  match interruption {
    :hidden => @tab.hide()
    :offline => @tab.set_network(:offline)
    :restart => {
      kill()
      start([])
    }
    :signed_out => {
      end_sessions("eve")
      expect becomes_true(2m, () => @tab.is_visible("Your session has ended."))
    }
    :left_alone => wait(11m)
  }
}

fn Desk.resume(self, interruption: Interruption) {
  match interruption {
    :hidden => @tab.show()
    :offline => @tab.set_network(:ok)
    :signed_out => sign_in_by_form(@tab, "eve", "a-password")
    :restart | :left_alone => {}
  }

  wait(1m)
}

fn Desk.click(self, is_double: Bool = false) {
  match @decision {
    :rebuild if is_double => @tab.double_click("Record rebuild")
    :rebuild => @tab.click("Record rebuild")
    :removal => {
      @tab.click("Remove from the board")
      @tab.click("Remove")
    }
  }
}

// Returns whether it was saved.
fn Desk.press(self, is_double: Bool = false) -> Bool {
  @click(is_double: is_double)
  wait(2s)
  latest_entry(@colleague).author == "eve"
}

test "a colleague's change stops one press, whatever has happened to the tab"
    with scenarios, test_tabs {
  set_time_limit(5m)
  play(() => {
    desk = Desk.open(each(Decision.all))
    (interruption, timing) = (each(Interruption.all), each(Timing.all))
    for _ in 0..2 {
      if timing is :before { desk.change() }
      desk.interrupt(interruption)
      if timing is :during { desk.change() }
      desk.resume(interruption)
      if timing is :after { desk.change() }
      if timing is not :no_change {
        // The second half of a double click mustn't get past the stop.
        expect not desk.press(is_double: true) and desk.tab.screen().contains("has changed since")
      }
    }

    expect desk.press()
  })
}

type Sequel = quiet | slow_double_click | reload | another_change | two_changes_at_once

test "a change that overtakes a press stops that press, and no other" with scenarios, test_tabs {
  set_time_limit(5m)
  play(() => {
    desk = Desk.open(each(Decision.all))
    (sequel, is_rebuild) = (each(Sequel.all), desk.decision is :rebuild)
    if is_rebuild and sequel is :reload { desk.tab.type("Note", "Reloaded.") }
    desk.tab.set_network(:late_request(1s))
    desk.click()
    for _ in 0..if sequel is :two_changes_at_once { 2 } else { 1 } { desk.change(then_wait: 0s) }
    desk.tab.set_network(:ok)
    refusal: Str = if is_rebuild { "A new warning has reached" } else { "has changed since" }
    expect becomes_true(15s, () => desk.tab.screen().contains(refusal))

    if is_rebuild and sequel is :slow_double_click {
      expect not desk.press() and desk.tab.screen().contains(refusal)
    }

    wait(1s)
    match sequel {
      :quiet | :slow_double_click => {}
      :reload => desk.tab.reload()
      :another_change => {
        desk.change()
        expect not desk.press(is_double: true)
      }
      // A refusal names only one warning, but a table's editor shows all that has changed.
      :two_changes_at_once => if is_rebuild { expect not desk.press(is_double: true) }
    }

    expect desk.press()
  })
}
