// How engineers take back a rebuild that was recorded by mistake.
import calls
import server/backend { Staff, Tx }
import ./account
import ./history { Entry, Headline, Rebuild, TakeBack }
import ./state { Public, State }

// A rebuild can't be edited, so the number of its entry says all that the engineer saw.
export mutation record(
  _engineer: Staff,
  edit db: State,
  edit tx: Tx,
  number: Int,
  reason: Headline,
) {
  (entry, rebuild) = find(db.public(), number)
  if obstacle(db.public(), number, entry, rebuild) is some(why) { fail calls.invalid(why) }
  check_links_are_the_same(db.public(), number, entry.table_id)
  take_back = TakeBack { rebuild: number, days: rebuild.cleared, reason }
  table_name = db.public().table_name(entry)
  _ = db.record(tx, entry.table_id, table_name, :taken_back(take_back))
}

fn find(db: Public, number: Int) -> (Entry, Rebuild) {
  if db.history.get(number) is some(entry) and entry.event is :rebuilt(rebuild) {
    return (copy entry, copy rebuild)
  }

  fail calls.not_found("There's no such rebuild.")
}

// Says why a rebuild isn't one to take back, if it isn't.
pub fn obstacle(db: Public, number: Int, entry: Entry, rebuild: Rebuild) -> Text? {
  if db.take_back_of(number) is some(earlier) {
    "{account.name_of(db, earlier.author_id)} has already taken back this rebuild."
  } else if not db.tables.has(entry.table_id) {
    "{entry.table_name} has been removed, so its rebuild can't be taken back."
  } else if rebuild.cleared.is_empty() {
    "This rebuild cleared no days, so there's nothing to take back."
  } else {
    none
  }
}

// The history is replayed over today's links, which only shows what a rebuild cleared at the time
// if none that leads to its table has changed.
fn check_links_are_the_same(db: Public, number: Int, table_id: Text) {
  catalog = db.catalog()
  var upstream = Set.of([table_id])
  for id in reverse catalog.tables.keys() {
    if upstream.has(id) {
      upstream.extend(catalog.tables[id].inputs.map(it => it.source_id))
    }
  }

  for entry in db.history.all().after(number).values() {
    if entry.event is :relinked(_) and upstream.has(entry.table_id) {
      fail calls.invalid(
        "The inputs of {db.table_name(entry)} have changed since this rebuild, so it's unclear which warnings it cleared. Nothing was taken back. Post a new warning about its days instead."
      )
    }
  }
}
