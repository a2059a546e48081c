// Opening a backfill's form, reading it and pressing its button.
import test_tabs { BrowserTab, css }
import server/scenarios { wait }
import ./tabs { read }
import ./warehouse { Warehouse }

pub fn form_for_warning(house: Warehouse) -> BrowserTab {
  house.eve.open_tab("/warnings/{house.warning}/backfill")
}

pub fn form_for_board(house: Warehouse) -> BrowserTab {
  tab = house.eve.open_tab("/rebuilds")
  tab.click("Record a backfill")
  tab
}

pub fn all_ticked(house: Warehouse) -> BrowserTab {
  tab = form_for_warning(house)
  tab.click("Tick all")
  tab
}

pub fn rows(tab: BrowserTab) -> List<Text> {
  (names, dates) = (read(tab, ".rows .name"), read(tab, ".rows .days"))
  List.filled_by(names.size, i => "{names[i]}: {dates[i]}")
}

// The rows of a new form, if Monthly and Costs are listed.
pub const first_rows: List<Text> = [
  "Raw: Feb 10–12",
  "Daily: Feb 10–12",
  "Weekly: Feb 10–18",
  "Monthly: All of February",
  "Costs: Feb 10–12",
]

// It waits afterwards, so that the next press isn't taken for the rest of a double click.
pub fn press(tab: BrowserTab) {
  tab.click("Record backfill")
  wait(2s)
}

// Presses, and lets a colleague's change reach the server first.
pub fn overtake(tab: BrowserTab, change: fn()) {
  tab.set_network(:late_request(1s))
  tab.click("Record backfill")
  change()
  tab.set_network(:ok)
  wait(15s)
}

// Says whether the form has stopped a press, for just these changes.
pub fn is_stopped_for(tab: BrowserTab, changes: Str) -> Bool {
  tab.texts(css(".form-error"))
    == ["Nothing was recorded. {changes} If the ticked rows are still right, record them again."]
}
