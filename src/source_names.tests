// Entries that an earlier release saved, which have no ids for their inputs.
import ./helpers/rows { add_entry, table_of }
import ./history { Withdrawal }
import ./state { State }

fn from(name: Text) -> List<Source> { [Source { name, draw: :daily }] }

// Daily is listed from Raw, as entry 3. Raw is then renamed, and a new one is listed.
fn renamed_board(other_name: Text) -> State {
  var db = State {}
  add_entry(edit db, "raw", "Raw", :listed([]))
  add_entry(edit db, "other", "Other", :listed([]))
  add_entry(edit db, "daily", "Daily", :listed(from("Raw")))
  add_entry(edit db, "new", "Raw", :listed([]))
  add_entry(edit db, "raw", "Raw", :withdrawn(Withdrawal { warning: 0, reason: "Fine" }))
  db.tables.put("raw", table_of("Raw_old"))
  db.tables.put("other", table_of(other_name))
  db.tables.put("daily", table_of("Daily", [("raw", :daily)]))
  db.tables.put("new", table_of("Raw"))
  db
}

fn move_daily(edit db: State, old_input_ids: List<Text>?) {
  db.tables.put("daily", table_of("Daily", [("new", :daily)]))
  relink = Relink { sources: from("Raw"), kept: Map(), is_correction: false, old_input_ids }
  add_entry(edit db, "daily", "Daily", :relinked(relink))
}

fn first_input(db: State) -> Text { renamed(db.public(), 3, "daily", from("Raw"))[0].name }

test "an input is known if the table still has it, or this release took it away" {
  var db = renamed_board("Other_2")
  if each(false, true) { move_daily(edit db, ["raw"]) }
  expect first_input(db) == "Raw_old"
}

test "otherwise it's known if just one table was renamed, and keeps its old name if two were" {
  other_name = each("Other", "Other_2")
  var db = renamed_board(other_name)
  move_daily(edit db, none)
  if each(false, true) {
    db.tables.remove("raw")
    add_entry(edit db, "raw", "Raw_old", :removed(none))
  }

  expect first_input(db) == if other_name == "Other" { "Raw_old" } else { "Raw" }
}

test "it's also known if the table was only renamed after its own next entry" {
  var db = renamed_board("Other_2")
  move_daily(edit db, none)
  add_entry(edit db, "raw", "Raw", :relinked(Relink {
    sources: [],
    kept: Map(),
    is_correction: false,
  }))

  expect first_input(db) == "Raw_old"
}
