// How engineers take back a rebuild that was recorded by mistake.
part proofs/take_backs

import calls
import server/backend { Staff, Tx }
import ../share/days { Day, Span }
import ./account
import ./damage { Mark, is_marked }
import ./history { Entry, Headline, Rebuild, TakeBack }
import ./lookups
import ./meaning { Saved }
import ./removed_links
import ./standing { Standing }
import ./state { Public, State }
import ./warning_days { WarningDays, includes, of_marks }

// A rebuild can't be edited, so the number of its entry says all that the engineer saw.
export mutation record(
  _engineer: Staff,
  edit db: State,
  edit tx: Tx,
  number: Int,
  reason: Headline,
) {
  spec saved = (old db).saved()
  spec end = (old db).next_number()

  // It never makes a bad day clean, and never brings back a withdrawn warning.
  claim every id: Text {
    every day: Day {
      every warning: Int {
        if (old db).is_marked(id, day, warning) or saved.is_withdrawn(end, warning) {
          db.is_marked(id, day, warning) == (old db).is_marked(id, day, warning)
        }
      }
    }
  }

  // Each other warning comes back to just the days that it was cleared from, and those they reach.
  claim if succeeds {
    every id: Text {
      every day: Day {
        every warning: Int {
          db.is_marked(id, day, warning)
            == ((old db).is_marked(id, day, warning)
              or (not saved.is_withdrawn(end, warning)
                and (saved.reaches_from_cleared(number, id, day, warning)
                  or reaches_from_marks(saved, end, number, id, day, warning))))
        }
      }
    }
  }

  // Any rebuild that cleared days of a listed table can be taken back, once. Only one that was
  // saved without its warnings may still be refused.
  claim if succeeds {
    is_eligible(saved, number) and db.saved().is_taken_back(number)
  } else {
    identical(db, old db)
      and not (is_eligible(saved, number) and saved_marks(saved, number) is not none)
  }

  (entry, rebuild) = find(db.public(), number)
  if obstacle(db.public(), number, entry, rebuild) is some(why) { fail calls.invalid(why) }
  kept = days_to_keep(db.public(), number, entry.table_id, rebuild)
  spec the_rest = kept
  carried = days_carried(db.public(), number, entry.table_id, rebuild, kept)
  take_back = TakeBack { rebuild: number, days: rebuild.cleared, reason, kept, carried }
  table_name = lookups.table_name(db.public(), entry)
  _ = db.record(tx, entry.table_id, table_name, :taken_back(take_back))
  proof brings_back_all_it_cleared(saved, db.saved(), end, number, the_rest)
}

fn find(db: Public, number: Int) -> (Entry, Rebuild) {
  if db.history.get(number) is some(entry) and entry.event is :rebuilt(rebuild) {
    if number >= db.next_number() { panic("entries are numbered from 1, with no gaps") }
    return (copy entry, copy rebuild)
  }

  fail calls.not_found("There's no such rebuild.")
}

// Says why a rebuild isn't one to take back, if it isn't.
pub fn obstacle(db: Public, number: Int, entry: Entry, rebuild: Rebuild) -> Text? {
  claim (result is none)
    == (rebuild.cleared.size > 0
      and db.tables.contents().has(entry.table_id)
      and not db.saved().is_taken_back(number))

  if lookups.take_back_of(db, number) is some(earlier) {
    "{account.name_of(db, earlier.author_id)} has already taken back this rebuild."
  } else if not db.tables.has(entry.table_id) {
    "{lookups.table_name(db, entry)} has been removed, so its rebuild can't be taken back."
  } else if rebuild.cleared.is_empty() {
    "This rebuild cleared no days, so there's nothing to take back."
  } else {
    none
  }
}

// A replay brings back what the rebuild clears by today's links. This returns whatever else it
// cleared at the time, unless that has been withdrawn.
fn days_to_keep(db: Public, number: Int, table_id: Text, rebuild: Rebuild) -> WarningDays {
  spec saved = db.saved()
  proved require saved.history.get(number) is some(entry)
    and entry.table_id == table_id
    and identical(entry.event, :rebuilt(rebuild))
  claim succeeds or rebuild.marks is none
  claim if succeeds { is_the_rest(result, saved, db.next_number(), number) }

  var kept = WarningDays()
  if rebuild.marks is some(marks) {
    counted = days.without(rebuild.days, rebuild.held)
    by_new_links = Standing.before(db, number).rebuild_of(table_id, counted, "").marks else never
    kept = warning_days.without(of_marks(table_id, marks), of_marks(table_id, by_new_links))
  } else {
    check_links_are_the_same(db, number, table_id)
  }

  warning_days.not_withdrawn(db, db.next_number(), kept)
}

// Returns whatever else it cleared that had come by a link which has really been removed since.
fn days_carried(
  db: Public,
  number: Int,
  table_id: Text,
  rebuild: Rebuild,
  kept: WarningDays,
) -> WarningDays {
  cleared = of_marks(table_id, rebuild.marks else [])
  rest = warning_days.not_withdrawn(db, db.next_number(), warning_days.without(cleared, kept))
  removed_links.carried_since(db, number, table_id, rest)
}

// If a rebuild's warnings weren't saved, only a replay can find them, and only by the same links.
fn check_links_are_the_same(db: Public, number: Int, table_id: Text) {
  upstream = db.catalog().upstream([table_id])
  for entry in db.history.all().after(number).values() {
    if entry.event is :relinked(_) and upstream.has(entry.table_id) {
      fail calls.invalid(
        "The inputs of {lookups.table_name(db, entry)} have changed since this rebuild, so it's unclear which warnings it cleared. Nothing was taken back. Post a new warning about its days instead."
      )
    }
  }
}

// ## What the claims mean

spec fn is_eligible(saved: Saved, number: Int) -> Bool {
  saved.history.get(number) is some(entry)
    and entry.event is :rebuilt(rebuild)
    and rebuild.cleared.size > 0
    and saved.tables.has(entry.table_id)
    and not saved.is_taken_back(number)
}

spec fn saved_marks(saved: Saved, number: Int) -> List<Mark>? {
  some(:rebuilt(rebuild)) = saved.history.get(number)?.event else return none
  rebuild.marks
}

// Says whether this day is reached from one that the rebuild was saved as clearing the warning
// from.
spec fn reaches_from_marks(
  saved: Saved,
  end: Int,
  number: Int,
  id: Text,
  day: Day,
  warning: Int,
) -> Bool {
  saved.is_warning(end, warning)
    and saved.history.get(number) is some(entry)
    and saved_marks(saved, number) is some(marks)
    and any origin_day: Day {
      is_marked(marks, origin_day, warning)
        and meaning.reaches(
          saved.tables,
          entry.table_id,
          Span { first: origin_day, last: origin_day },
          id,
          day,
        )
    }
}
