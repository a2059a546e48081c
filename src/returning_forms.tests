// An engineer leaves the rebuild form and comes back, while a colleague warns about another day. If
// anything that they typed is back, it's the same form. Otherwise it's a new one.
import test_tabs { BrowserTab, css }
import server/scenarios { TestClient, wait }
import ../share/days { feb_2027 }
import ./account { signed_in }
import ./helpers/requests { add_table, bad_days, latest_entry, warn }
import ./helpers/tabs { Way, leave_and_return }
import ./main { play }
import ./people { invited }

with scenarios, test_tabs

type Typing = nothing | erased_note | note | first_day | last_day | blank_day

const route: [Str] = ["Rebuilds", "Record a rebuild of Weights"]

data Visit { eve: TestClient, raj: TestClient, table_id: Text, tab: BrowserTab }

fn Visit.open(typing: Typing) -> Visit {
  (raj, (eve, _)) = (signed_in("admin"), invited("eve", :engineer))
  table_id = add_table(raj, "Weights")
  _ = warn(raj, table_id, feb_2027(9, 12))
  tab = eve.open_tab("/rebuilds")
  tab.click("Record a rebuild of Weights")
  match typing {
    :nothing => {}
    :erased_note => for text in ["Reloaded.", ""] { tab.type("Note", text) }
    :note => tab.type("Note", "Reloaded.")
    :first_day => tab.type("First day rebuilt", "2027-02-10")
    :last_day => tab.type("Last day rebuilt", "2027-02-11")
    :blank_day => tab.type("Last day rebuilt", "")
  }

  Visit { eve, raj, table_id, tab }
}

// The colleague's warning widens the days that a new form suggests, at both ends.
fn warn_wider(colleague: TestClient, table_id: Str) {
  _ = warn(colleague, table_id, feb_2027(8, 13), "Rows are doubled")
  wait(5s)
}

fn Visit.entries(self) -> List<Text> {
  ["First day rebuilt", "Last day rebuilt", "Note"].map(label => @tab.value(label))
}

const suggested: List<Text> = ["2027-02-08", "2027-02-13", ""]

// Returns whether it was saved.
fn Visit.press(self) -> Bool {
  @tab.click("Record rebuild")
  wait(2s)
  latest_entry(@raj).author == "eve"
}

test "a form comes back whole and stops one press, or else is new and stops none" {
  set_time_limit(5m)
  play(() => {
    (typing, way) = (each(Typing.all), each(Way.all))
    var visit = Visit.open(typing)
    as_left = visit.entries()
    (raj, table_id) = (copy visit.raj, copy visit.table_id)
    leave_and_return(
      visit.eve,
      edit visit.tab,
      way,
      route,
      meanwhile: () => warn_wider(raj, table_id),
    )
    if typing is :nothing | :erased_note {
      expect visit.entries() == suggested and visit.press()
      return
    }

    // It's the same form however often it comes back, and so doesn't stop a press twice.
    leave_and_return(visit.eve, edit visit.tab, way, route)
    expect visit.entries() == as_left
    if typing is :blank_day { visit.tab.type("Last day rebuilt", "2027-02-12") }
    as_pressed = visit.entries()
    expect not visit.press()
    leave_and_return(visit.eve, edit visit.tab, way, route)
    expect visit.entries() == as_pressed and visit.press()
    expect days.covers(bad_days(visit.raj, visit.table_id), feb_2027(13, 13).first)
  })
}

test "a form that was canceled or saved brings nothing back" {
  play(() => {
    var visit = Visit.open(:note)
    visit.tab.click(each("Cancel", "Record rebuild"))
    warn_wider(visit.raj, visit.table_id)
    if each(true, false) {
      visit.tab.back()
    } else {
      visit.tab.click("Record a rebuild of Weights")
    }

    wait(2s)
    expect visit.entries() == suggested and visit.press()
  })
}

test "a form that's reloaded while it's being sent is the same form, if it wasn't saved" {
  play(() => {
    visit = Visit.open(:note)
    as_left = visit.entries()
    visit.tab.set_network(:lost_request(99), only: "/_calls/rebuilds/record")
    visit.tab.click("Record rebuild")
    warn_wider(visit.raj, visit.table_id)
    visit.tab.reload()
    visit.tab.set_network(:ok)
    wait(15s)
    expect visit.tab.has_text(css("form"), "This wasn't saved.")
    expect visit.entries() == as_left and not visit.press()
    expect visit.press()
  })
}
