// How engineers take back a rebuild that was recorded by mistake.
import calls
import server/backend { Staff, Tx }
import ../share/days
import ./account
import ./history { Entry, Headline, Rebuild, TableDays, TakeBack }
import ./standing { Standing, add_lost, not_withdrawn }
import ./state { Public, State }

// A rebuild can't be edited, so the number of its entry says all that the engineer saw.
export mutation record(
  _engineer: Staff,
  edit db: State,
  edit tx: Tx,
  number: Int,
  reason: Headline,
) {
  (entry, rebuild) = find(db.public(), number)
  if obstacle(db.public(), number, entry, rebuild) is some(why) { fail calls.invalid(why) }
  kept = days_to_keep(db.public(), number, entry.table_id, rebuild)
  take_back = TakeBack { rebuild: number, days: rebuild.cleared, reason, kept }
  table_name = db.public().table_name(entry)
  _ = db.record(tx, entry.table_id, table_name, :taken_back(take_back))
}

fn find(db: Public, number: Int) -> (Entry, Rebuild) {
  if db.history.get(number) is some(entry) and entry.event is :rebuilt(rebuild) {
    return (copy entry, copy rebuild)
  }

  fail calls.not_found("There's no such rebuild.")
}

// Says why a rebuild isn't one to take back, if it isn't.
pub fn obstacle(db: Public, number: Int, entry: Entry, rebuild: Rebuild) -> Text? {
  if db.take_back_of(number) is some(earlier) {
    "{account.name_of(db, earlier.author_id)} has already taken back this rebuild."
  } else if not db.tables.has(entry.table_id) {
    "{entry.table_name} has been removed, so its rebuild can't be taken back."
  } else if rebuild.cleared.is_empty() {
    "This rebuild cleared no days, so there's nothing to take back."
  } else {
    none
  }
}

// A replay brings back what the rebuild clears by today's links. This returns whatever else it
// cleared at the time, unless that has been withdrawn.
fn days_to_keep(db: Public, number: Int, table_id: Text, rebuild: Rebuild) -> Map<Int, TableDays> {
  var kept = Map<Int, TableDays>()
  if rebuild.marks is some(marks) {
    counted = days.without(rebuild.days, rebuild.held)
    by_new_links = Standing.before(db, number).rebuild_of(table_id, counted, "").marks else never
    add_lost(edit kept, table_id, marks, by_new_links)
  } else {
    check_links_are_the_same(db, number, table_id)
  }

  not_withdrawn(db, db.next_number(), kept)
}

// If a rebuild's warnings weren't saved, only a replay can find them, and only by the same links.
fn check_links_are_the_same(db: Public, number: Int, table_id: Text) {
  catalog = db.catalog()
  var upstream = Set.of([table_id])
  for id in reverse catalog.tables.keys() {
    if upstream.has(id) {
      upstream.extend(catalog.tables[id].inputs.map(it => it.source_id))
    }
  }

  for entry in db.history.all().after(number).values() {
    if entry.event is :relinked(_) and upstream.has(entry.table_id) {
      fail calls.invalid(
        "The inputs of {db.table_name(entry)} have changed since this rebuild, so it's unclear which warnings it cleared. Nothing was taken back. Post a new warning about its days instead."
      )
    }
  }
}
