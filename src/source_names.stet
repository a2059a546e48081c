// What the inputs in an old entry are called now. An entry only has their names at the time, but
// they stayed the table's inputs until its next change or its removal, which gives their ids.
import ./history { Entry, Relink, Removal, Source }
import ./lookups
import ./state { Public }

pub fn renamed(db: Public, number: Int, table_id: Text, sources: [Source]) -> List<Source> {
  ids = input_ids(db, number, table_id)
  List.filled_by(sources.size, at => {
    source = sources[at]
    id = if ids is some(known) {
      some(known[at])
    } else {
      only_one_called(db, number, table_id, source.name)
    }

    Source { ..source, name: id.map(it => lookups.last_name(db, it) else never) else source.name }
  })
}

// Returns none if an earlier release has changed them or removed the table.
fn input_ids(db: Public, number: Int, table_id: Text) -> List<Text>? {
  for row in db.history.all_with_key(it => it.table, table_id).after(number) {
    match row.value().event {
      :relinked(Relink { old_input_ids, .. }) => return old_input_ids
      :removed(removal) => return removal?.old_input_ids
      else => {}
    }
  }

  db.tables.get(table_id)?.input_ids()
}

// A rename isn't recorded, but each entry has its own table's name. So this is the table that had
// the name both before and after, or else the only other one that was renamed in between.
fn only_one_called(db: Public, number: Int, table_id: Text, name: Str) -> Text? {
  var changed = List<Text>()
  for id in db.tables.all().keys() + lookups.removed_names(db).keys() {
    earlier = first_naming(db, id, number, is_earlier: true) else continue
    if id == table_id or earlier.event is :removed(_) { continue }
    later = first_naming(db, id, number, is_earlier: false)?.table_name
      else lookups.table_name(db, earlier)
    if earlier.table_name != later { changed.push(id) } else if later == name { return id }
  }

  if changed.size == 1 { changed.pop() } else { none }
}

// Returns a table's nearest entry to one side. A withdrawal has the name from its warning.
fn first_naming(db: Public, id: Str, number: Int, is_earlier: Bool) -> Entry? {
  entries = db.history.all_with_key(it => it.table, id)
  for row in if is_earlier { entries.before(number).reversed() } else { entries.from(number) } {
    entry = row.value()
    if entry.event is not :withdrawn(_) { return entry }
  }

  none
}
