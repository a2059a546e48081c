// What has since become of a table, a warning or a rebuild, found by the history's indexes.
import ./history { Entry, Removal }
import ./state { Public }

// Returns what the entry's table is called now.
pub fn table_name(db: Public, entry: Entry) -> Text {
  last_name(db, entry.table_id) else entry.table_name
}

// Returns a table's present name, or the one that it was removed with.
pub fn last_name(db: Public, table_id: Str) -> Text? {
  if db.tables.get(table_id) is some(table) { return Text(table.name) }
  removal_entry(db, table_id)?.table_name
}

pub fn removed_names(db: Public) -> Map<Text, Text> {
  Map.of(db.history.all_by(it => it.removes).values(), it => (copy it.table_id, copy it.table_name))
}

// Returns none for a table that's listed, or whose removal saved nothing for its followers.
pub fn removal_of(db: Public, table_id: Str) -> (Entry, Removal)? {
  entry = try removal_entry(db, table_id)
  :removed(removal) = entry.event else return none
  (copy entry, try removal)
}

fn removal_entry(db: Public, table_id: Str) -> Entry? {
  db.history.all_with_key(it => it.removes, table_id).values().pop()
}

pub fn withdrawal_of(db: Public, warning: Int) -> Entry? {
  (_, entry) = try db.history.find(it => it.withdraws, warning)
  entry
}

pub fn is_withdrawn(db: Public, end: Int, warning: Int) -> Bool {
  claim result == db.saved().is_withdrawn(end, warning)

  db.history.find(it => it.withdraws, warning) is some((number, _)) and number < end
}

pub fn take_back_of(db: Public, rebuild: Int) -> Entry? {
  claim (result is not none) == db.saved().is_taken_back(rebuild)

  (_, entry) = try db.history.find(it => it.takes_back, rebuild)
  entry
}
