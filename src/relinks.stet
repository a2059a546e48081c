// How a change of a table's inputs keeps the days that really came by its old links.
//
// A replay goes by today's links, so it would forget what came by one that has gone. The change's
// entry therefore saves those days, in two sets:
// - Kept days are those that the new links don't bring. Every replay warns about them again, so
//   they stay bad, and their warning's screen lists them.
// - Carried days are those that the new links bring too. They're bad anyway, so the board ignores
//   them. Only a correction counts them, since it may call those other links mistakes.
//
// Say that Daily and Staging are copies of Raw, which has a warning. If Daily is moved to a clean
// table, its days are kept. If it's moved to Staging they're carried, and a later correction of
// that link makes them kept days.
//
// A take-back saves the same two sets, from the days that its rebuild had cleared.
import server/backend { Tx }
import ../share/days { Day }
import ./catalog { Catalog, Table }
import ./history { Relink }
import ./meaning { Saved }
import ./removed_links
import ./standing { Standing }
import ./state { Public, State }
import ./tables
import ./warning_days { WarningDays, includes }

// The links that this removes were real, so every bad day stays.
pub fn change_inputs(edit db: State, tx: Tx, id: Text, table: Table) {
  claim if succeeds { ends_with_relink(db, old db, id, is_correction: false) }
  claim if succeeds { has_all_marks(db, old db, id, is_correction: false) }

  (number, was, before) = (db.next_number(), tables.find(db.public(), id), Standing.of(db.public()))
  removed = was.inputs.filter(input => not table.has_link(input))
  paths = removed_links.paths_through(before.catalog, id, removed)
  bad = before.marked_days()

  db.tables.put(id, table)
  relink = relink_keeping(db.public(), was, table, bad)
  still_brought = warning_days.without(bad, relink.kept)
  carried = removed_links.carried_by(db.public(), number, id, paths, still_brought)
  _ = db.record(tx, id, table.name, :relinked(Relink { ..relink, carried, paths }))
  proof meaning.kept_days_are_marked((old db).saved(), db.saved(), number)
}

// The links that this removes were mistakes, so a day only stays if it would be bad without them.
pub fn correct_inputs(edit db: State, tx: Tx, id: Text, table: Table) {
  claim if succeeds { ends_with_relink(db, old db, id, is_correction: true) }
  claim if succeeds { has_all_marks(db, old db, id, is_correction: true) }

  was = tables.find(db.public(), id)
  real = days_by_real_links(db.public(), id, was.keeping_links_of(table))
  staying = warning_days.common(Standing.of(db.public()).marked_days(), real)

  db.tables.put(id, table)
  relink = relink_keeping(db.public(), was, table, staying)
  number = db.record(tx, id, table.name, :relinked(Relink { ..relink, is_correction: true }))
  proof meaning.kept_days_are_marked((old db).saved(), db.saved(), number)
  proof meaning.carried_days_are_marked(
    (old db).saved(),
    without_mistaken_links(db, old db, id),
    number,
  )
}

// Keeps those of `staying` that the new links don't bring. `db` already has those links.
fn relink_keeping(db: Public, was: Table, table: Table, staying: WarningDays) -> Relink {
  Relink {
    sources: tables.sources_of(db, table),
    kept: warning_days.without(staying, Standing.of(db).marked_days()),
    is_correction: false,
    old_input_ids: was.input_ids(),
  }
}

// Returns the days that would have each warning if a table only had its real links, counting
// carried days.
fn days_by_real_links(db: Public, id: Text, real: Table) -> WarningDays {
  spec listing = db.tables.contents().with_entry(id, real)
  spec saved = Saved { tables: listing, history: db.saved().history, counts_carried: true }
  claim every other: Text {
    every day: Day {
      every warning: Int {
        includes(result, other, day, warning)
          == (listing.has(other) and saved.is_marked(db.next_number(), other, day, warning))
      }
    }
  }

  var tables = db.tables.all().to_map()
  tables[id] = real
  catalog = Catalog.of(tables) else panic("taking links away can't make a loop")
  Standing.supposing(db, db.next_number(), catalog, proof_only(listing)).marked_days()
}

// ## What the claims mean

// The earlier rows, less the links that have been taken from one table, and with what other links
// had carried by the time that they were removed.
spec fn without_mistaken_links(db: State, earlier: State, table_id: Text) -> Saved {
  saved = earlier.saved()
  was = saved.tables.get(table_id) else return saved
  table = db.saved().tables.get(table_id) else return saved
  tables = saved.tables.with_entry(table_id, was.keeping_links_of(table))
  Saved { tables, history: saved.history, counts_carried: true }
}

pub spec fn has_all_marks(db: State, earlier: State, table_id: Text, is_correction: Bool) -> Bool {
  real = without_mistaken_links(db, earlier, table_id)
  every id: Text {
    every day: Day {
      every warning: Int {
        if earlier.tables.contents().has(id)
            and earlier.is_marked(id, day, warning)
            and (not is_correction
              or real.is_marked(earlier.next_number(), id, day, warning)
              or earlier.saved().is_still_carried(earlier.next_number(), id, day, warning)) {
          db.is_marked(id, day, warning)
        }
      }
    }
  }
}

pub spec fn ends_with_relink(
  db: State,
  earlier: State,
  table_id: Text,
  is_correction: Bool,
) -> Bool {
  number = earlier.next_number()
  real = without_mistaken_links(db, earlier, table_id)
  by_new_links = Saved { tables: db.saved().tables, history: earlier.saved().history }
  db.next_number() == number + 1
    and db.history.row(number)?.event is some(:relinked(relink))
    and relink.is_correction == is_correction
    and every id: Text {
      every day: Day {
        every warning: Int {
          includes(relink.kept, id, day, warning)
            == ((not is_correction or real.is_marked(number, id, day, warning))
              and earlier.tables.contents().has(id)
              and earlier.is_marked(id, day, warning)
              and not by_new_links.is_marked(number, id, day, warning))
        }
      }
    }
}
