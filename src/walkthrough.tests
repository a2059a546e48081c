// The example in README.md, step by step. Change the two together.
import test_tabs { BrowserTab, css, open_tab }
import server/scenarios
import ./account { sign_in_by_form }
import ./main { play }

with scenarios, test_tabs

fn begin_table(tab: BrowserTab, name: Str) {
  tab.click("Tables")
  tab.click("Add a table")
  tab.type("Name", name)
}

test "a newcomer lists three tables, warns about one, and rebuilds until the report is clean" {
  play(() => {
    tab = open_tab("/")
    sign_in_by_form(tab, "admin", "a-password")
    begin_table(tab, "Raw")
    tab.click("Add to the board")

    begin_table(tab, "Daily")
    tab.click("Add an input")
    tab.type("Input 1", "Raw")
    tab.click("Add to the board")

    begin_table(tab, "Weekly")
    tab.type("Kind", "Report")
    tab.click("Add an input")
    tab.type("Input 1", "Daily")
    tab.type("How input 1 is used", "over a rolling window")
    tab.type("Days in window 1", "7")
    tab.click("Add to the board")
    tab.click("Follow Weekly")

    for label in ["Tables", "Raw", "Post a warning"] { tab.click(label) }
    tab.type("What's wrong", "Wrong weights")
    tab.type("First bad day", "2026-02-10")
    tab.type("Last, if there are several", "2026-02-12")
    tab.click("Post warning")
    expect tab.is_visible("Still bad in 1 report and 2 tables.")

    for name in ["Raw", "Daily", "Weekly"] {
      tab.click("My reports")
      expect tab.texts(css(".bad-days")) == ["Feb 10–18 2026"]
      tab.click("Rebuilds")
      expect tab.texts(css(".ready div a")) == [name]
      tab.click("Record a rebuild of {name}")
      tab.click("Record rebuild")
    }

    tab.click("My reports")
    expect tab.is_visible("Everything that you follow is clean.")
  })
}
