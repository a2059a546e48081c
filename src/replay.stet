// Works out the bad days by going through the history an entry at a time, over one set of links.
part proofs/replay

import ../share/days { Day, Span, covers }
import ./catalog { Catalog }
import ./damage { Damage, is_bad, is_marked, shared_marks, unmark }
import ./history { Entry, Rebuild, Warning }
import ./lookups
import ./meaning { Saved }
import ./state { Public }
import ./warning_days { TableDays, WarningDays, includes }

// The board itself ignores carried days. relinks.stet says what they are, and when they count.
pub type CarriedDays = ignored | counted

// What a replay goes by, which is the same for every entry. `saved` says so in the claims' words.
pub data Replay { db: Public, catalog: read Catalog, carried: CarriedDays, saved: ProofOnly<Saved> }

// The board's own replay, whose catalog has today's links.
pub fn Replay.of_board(db: Public, catalog: Catalog) -> Replay {
  Replay { db, catalog, carried: :ignored, saved: proof_only(db.saved()) }
}

// What a replay has found so far.
pub data Tally {
  damage: Damage,
  // What each rebuild that's ever taken back has cleared, by its number. That's found by the
  // replay's links, so that such a rebuild hides nothing which a new link picks up.
  cleared: Map<Int, WarningDays> = Map(),
}

// Leaves out the entry whose number is `end`, and all later ones.
pub fn Replay.entries_before(self, end: Int) -> Tally {
  proved require @is_as_saved()
  claim shows(@catalog, result.damage, @saved, end) and remembers(result.cleared, @saved, end)

  var tally = Tally { damage: Damage(@catalog.lineage) }
  spec var next = Int.min_value()
  for row in @db.history.all().before(end) {
    invariant Int.min_value() <= next <= end and shows(@catalog, tally.damage, @saved, next)
    invariant remembers(tally.cleared, @saved, next)
    invariant every other: Int {
      _rest.rows_left().has(other) == (next <= other < end and @saved.history.has(other))
    }

    proof meaning.nothing_changes_between_entries(@saved, next, row.key())
    @one_entry(edit tally, row.key(), row.value())
    spec next = row.key() + 1
  }

  proof meaning.nothing_changes_between_entries(@saved, next, end)
  tally
}

pub fn Replay.one_entry(self, edit tally: Tally, number: Int, entry: Entry) {
  proved require @is_next(tally.damage, number, entry) and remembers(tally.cleared, @saved, number)
  claim shows(@catalog, tally.damage, @saved, number + 1)
  claim remembers(tally.cleared, @saved, number + 1)

  proof meaning.after_one_entry(@saved, number)
  match entry.event {
    :warned(warning) => @warn(edit tally.damage, number, entry, warning)
    :withdrawn(withdrawal) => tally.damage.withdraw(withdrawal.warning)
    :rebuilt(rebuild) => if lookups.take_back_of(@db, number) is none {
      @rebuild(edit tally.damage, number, entry, rebuild)
    } else {
      tally.cleared[number] = @rebuild_and_note(edit tally.damage, number, entry, rebuild)
    }
    :relinked(relink) => {
      @warn_again(edit tally.damage, number, relink.kept)
      if @carried is :counted { @warn_again(edit tally.damage, number, relink.carried) }
    }
    :taken_back(it) => {
      cleared = tally.cleared.get(it.rebuild) else panic("only an earlier rebuild is taken back")
      proof reaches_the_same(@saved, it.rebuild, cleared)
      @warn_again(edit tally.damage, number, warning_days.not_withdrawn(@db, number, cleared))
      @warn_again(edit tally.damage, number, it.kept)
      if @carried is :counted { @warn_again(edit tally.damage, number, it.carried) }
    }
    :listed(_) | :removed(_) => {}
  }
}

// Here and below, a table has no position if it has been removed since.
fn Replay.warn(self, edit damage: Damage, number: Int, entry: Entry, warning: Warning) {
  proved require @is_next(damage, number, entry) and identical(entry.event, :warned(warning))
  claim shows(@catalog, damage, @saved, number + 1)

  (id, warned) = (entry.table_id, warning.days)
  proof meaning.after_one_entry(@saved, number)
  if @catalog.position(id) is some(table) {
    proof meaning.lineage_has_the_same_paths(@catalog, @saved.tables, id, table, warned)
    damage.warn(number, table, warned)
  } else {
    proof meaning.a_removed_table_reaches_nothing(@saved.tables, id, warned)
  }
}

// The damage tests the inputs again, since a link may have been added.
fn Replay.rebuild(self, edit damage: Damage, number: Int, entry: Entry, rebuild: Rebuild) {
  proved require @is_next(damage, number, entry) and identical(entry.event, :rebuilt(rebuild))
  claim shows(@catalog, damage, @saved, number + 1)

  proof meaning.after_one_entry(@saved, number)
  table = @catalog.position(entry.table_id) else return
  proof has_the_same_bad_inputs(@catalog, damage, @saved, number, entry.table_id, table)
  damage.rebuild(table, days.without(rebuild.days, rebuild.held))
}

// Also returns what it cleared. Where carried days count, so do those that it cleared at the time,
// even if a later link holds them back.
fn Replay.rebuild_and_note(
  self,
  edit damage: Damage,
  number: Int,
  entry: Entry,
  rebuild: Rebuild,
) -> WarningDays {
  proved require @is_next(damage, number, entry) and identical(entry.event, :rebuilt(rebuild))
  claim shows(@catalog, damage, @saved, number + 1) and is_cleared_by(result, @saved, number)

  proof meaning.after_one_entry(@saved, number)
  proof meaning.marks_are_real(@saved, number)
  table = @catalog.position(entry.table_id) else return Map()
  var had = copy damage.marks[table], cleared = WarningDays()
  if @carried is :counted and rebuild.marks is some(marks) {
    warning_days.add_marks(edit cleared, entry.table_id, shared_marks(had, marks))
  }

  // A rebuild takes all of a day's warnings, or none.
  @rebuild(edit damage, number, entry, rebuild)
  proof has_the_same_bad_days(@catalog, damage, @saved, number + 1, entry.table_id, table)
  unmark(edit had, damage.bad_days(table))
  warning_days.add_marks(edit cleared, entry.table_id, had)
  cleared
}

// Posts each warning again about these days, as the entry `number`.
fn Replay.warn_again(self, edit damage: Damage, number: Int, again: WarningDays) {
  proved require @catalog.lists(@saved.tables) and identical(damage.lineage, @catalog.lineage)
  claim identical(damage.lineage, @catalog.lineage)
  claim every warning, _ in again { @db.saved().is_warning(number, warning) }
  claim every id: Text {
    if @catalog.position(id) is some(at) {
      every day: Day {
        every warning: Int {
          is_marked(damage.marks[at], day, warning)
            == (is_marked((old damage.marks)[at], day, warning)
              or (again.get(warning) is some(origins)
                and meaning.reaches_from(@saved.tables, origins, id, day)))
        }
      }
    }
  }

  for warning, origins in again {
    invariant every id: Text {
      if @catalog.position(id) is some(at) {
        every day: Day {
          every other: Int {
            is_marked(damage.marks[at], day, other)
              == (is_marked((old damage.marks)[at], day, other)
                or (not _rest.has(other)
                  and again.get(other) is some(done)
                  and meaning.reaches_from(@saved.tables, done, id, day)))
          }
        }
      }
    }

    if warning >= number or @db.history.get(warning)?.event is not some(:warned(_)) {
      panic("days are only kept for a warning that has been posted")
    }

    starts = by_position(@catalog, origins)
    proof meaning.lineage_has_the_same_paths_from(@catalog, @saved.tables, origins, starts)
    damage.warn_again(warning, starts)
  }
}

// Leaves out any table that has been removed.
pub fn by_position(catalog: Catalog, days: TableDays) -> List<List<Span>> {
  claim meaning.are_by_position(catalog, days, result)

  catalog.tables.map((id, _) => days.get(id) else [])
}

// ## What the claims mean

pub spec fn Replay.is_as_saved(self) -> Bool {
  @catalog.lists(@saved.tables)
    and identical(@saved.history, @db.saved().history)
    and @saved.counts_carried == (@carried is :counted)
}

// Says whether this is the entry that has this number, and the damage is as it was just before.
pub spec fn Replay.is_next(self, damage: Damage, number: Int, entry: Entry) -> Bool {
  @is_as_saved()
    and number < Int.max_value()
    and identical(@saved.history.get(number), some(entry))
    and shows(@catalog, damage, @saved, number)
}

// Says whether the damage has exactly the days that were bad just before the entry `end`.
pub spec fn shows(catalog: Catalog, damage: Damage, saved: Saved, end: Int) -> Bool {
  opaque

  catalog.lists(saved.tables) and identical(damage.lineage, catalog.lineage) and every id: Text {
    if catalog.position(id) is some(at) {
      every day: Day {
        every warning: Int {
          is_marked(damage.marks[at], day, warning) == saved.is_marked(end, id, day, warning)
        }
      }
    }
  }
}

pub spec fn remembers(cleared: Map<Int, WarningDays>, saved: Saved, end: Int) -> Bool {
  opaque

  every number, days in cleared { number < end and is_cleared_by(days, saved, number) }
}

spec fn is_cleared_by(days: WarningDays, saved: Saved, rebuild: Int) -> Bool {
  every id: Text {
    every day: Day {
      every warning: Int {
        includes(days, id, day, warning) == saved.clears(rebuild, id, day, warning)
      }
    }
  }
}
