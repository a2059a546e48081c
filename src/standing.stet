// How the board stands now. Bad days are worked out by replaying the history over today's links, so
// they can't fall out of step with either. A change of inputs saves the days that this would lose.
part proofs/standing

import ../share/days { Day, Span, covers }
import ./catalog { Catalog, Listing, Note }
import ./damage { Damage, Mark, is_bad, is_marked, unmark }
import ./history { Entry, Rebuild }
import ./meaning { Saved }
import ./state { Public }
import ./warning_days { TableDays, WarningDays, includes }

pub type Standing {
  pub readonly catalog: Catalog,
  damage: Damage,
  cleared: Cleared,
  // It shows these rows, as of just before the entry whose number is `end`.
  pub readonly saved: ProofOnly<Saved>,
  pub readonly end: ProofOnly<Int>,
}
  claim shows(@catalog, @damage, @saved, @end)
  claim remembers(@cleared, @saved, @end)

// The days that lost each warning, for each rebuild so far that's ever taken back, by its number.
// They're found by today's links, so that such a rebuild hides nothing which a new link picks up.
type Cleared = Map<Int, WarningDays>

spec fn remembers(cleared: Cleared, saved: Saved, end: Int) -> Bool {
  opaque

  every number, lost in cleared {
    number < end and every id: Text {
      every day: Day {
        every warning: Int {
          includes(lost, id, day, warning) == saved.clears(number, id, day, warning)
        }
      }
    }
  }
}

spec fn shows(catalog: Catalog, damage: Damage, saved: Saved, end: Int) -> Bool {
  opaque

  catalog.lists(saved.tables) and identical(damage.lineage, catalog.lineage) and every id: Text {
    if catalog.position(id) is some(at) {
      every day: Day {
        every warning: Int {
          is_marked(damage.marks[at], day, warning) == saved.is_marked(end, id, day, warning)
        }
      }
    }
  }
}

pub fn Standing.of(db: Public) -> Standing {
  claim result.is_current(db)

  Standing.before(db, db.next_number())
}

pub spec fn Standing.is_current(self, db: Public) -> Bool {
  identical(@saved, db.saved()) and @end == db.next_number()
}

// Leaves out the entry that has this number, and all later ones.
pub fn Standing.before(db: Public, number: Int) -> Standing {
  claim identical(result.saved, db.saved()) and result.end == number

  Standing.replayed(db, number, db.catalog(), false, proof_only(db.saved()))
}

// Returns how the board would have stood before that entry, with just the catalog's tables and
// links, and with the days that removed links had carried.
pub fn Standing.supposing(
  db: Public,
  number: Int,
  take catalog: Catalog,
  tables: ProofOnly<Listing>,
) -> Standing {
  spec saved = Saved { tables, history: db.saved().history, counts_carried: true }
  proved require catalog.lists(tables)
  claim identical(result.saved, saved) and result.end == number

  Standing.replayed(db, number, catalog, true, proof_only(saved))
}

fn Standing.replayed(
  db: Public,
  number: Int,
  take catalog: Catalog,
  counts_carried: Bool,
  saved: ProofOnly<Saved>,
) -> Standing {
  proved require catalog.lists(saved.tables) and has_history_of(saved, db, counts_carried)
  claim identical(result.saved, saved) and result.end == number

  var damage = Damage(catalog.lineage), cleared = Cleared()
  spec var next = Int.min_value()
  for row in db.history.all().before(number) {
    invariant Int.min_value() <= next <= number and shows(catalog, damage, saved, next)
    invariant remembers(cleared, saved, next)
    invariant every other: Int {
      _rest.rows_left().has(other) == (next <= other < number and saved.history.has(other))
    }

    proof meaning.nothing_changes_between_entries(saved, next, row.key())
    replay(edit damage, edit cleared, db, catalog, counts_carried, saved, row.key(), row.value())
    spec next = row.key() + 1
  }

  proof meaning.nothing_changes_between_entries(saved, next, number)
  Standing { catalog, damage, cleared, saved, end: proof_only(number) }
}

spec fn has_history_of(saved: Saved, db: Public, counts_carried: Bool) -> Bool {
  identical(saved.history, db.saved().history) and saved.counts_carried == counts_carried
}

// Takes in the first of the entries that were left out.
pub fn Standing.advance(edit self, db: Public, number: Int) {
  proved require identical(@saved, db.saved()) and @end == number and number < Int.max_value()
  claim identical(@saved, db.saved()) and @end == number + 1

  if db.history.get(number) is some(entry) {
    replay(edit @damage, edit @cleared, db, @catalog, false, @saved, number, entry)
  } else {
    proof meaning.nothing_changes_between_entries(db.saved(), number, number + 1)
  }

  @end = proof_only(number + 1)
}

fn replay(
  edit damage: Damage,
  edit cleared: Cleared,
  db: Public,
  catalog: Catalog,
  counts_carried: Bool,
  saved: ProofOnly<Saved>,
  number: Int,
  entry: Entry,
) {
  proved require has_history_of(saved, db, counts_carried)
  proved require number < Int.max_value() and identical(saved.history.get(number), some(entry))
  proved require shows(catalog, damage, saved, number) and remembers(cleared, saved, number)
  claim shows(catalog, damage, saved, number + 1) and remembers(cleared, saved, number + 1)

  if entry.event is not :rebuilt(_) or db.take_back_of(number) is none {
    apply(edit damage, cleared, db, catalog, counts_carried, saved, number, entry)
    return
  }

  had = days_in(damage, catalog, entry.table_id)
  apply(edit damage, cleared, db, catalog, counts_carried, saved, number, entry)
  var left = days_in(damage, catalog, entry.table_id)
  if counts_carried and entry.event is :rebuilt(rebuild) and rebuild.marks is some(marks) {
    left = warning_days.without(left, warning_days.of_marks(entry.table_id, marks))
  }

  proof meaning.after_one_entry(saved, number)
  proof meaning.marks_are_real(saved, number)
  cleared[number] = warning_days.without(had, left)
}

// A table that has been removed has none.
fn days_in(damage: Damage, catalog: Catalog, table_id: Text) -> WarningDays {
  table = catalog.position(table_id) else return Map()
  warning_days.of_marks(table_id, damage.marks[table])
}

fn apply(
  edit damage: Damage,
  cleared: Cleared,
  db: Public,
  catalog: Catalog,
  counts_carried: Bool,
  saved: ProofOnly<Saved>,
  number: Int,
  entry: Entry,
) {
  proved require has_history_of(saved, db, counts_carried)
  proved require number < Int.max_value() and identical(saved.history.get(number), some(entry))
  proved require shows(catalog, damage, saved, number) and remembers(cleared, saved, number)
  claim shows(catalog, damage, saved, number + 1)

  proof meaning.after_one_entry(saved, number)

  // The position is none if the table has been removed since.
  match (entry.event, catalog.position(entry.table_id)) {
    (:warned(warning), some(table)) => {
      proof meaning.lineage_has_the_same_paths(
        catalog, saved.tables, entry.table_id, table, warning.days,
      )
      damage.warn(number, table, warning.days)
    }
    (:warned(warning), none) => {
      proof meaning.a_removed_table_reaches_nothing(saved.tables, entry.table_id, warning.days)
    }
    (:withdrawn(withdrawal), _) => damage.withdraw(withdrawal.warning)
    // The damage tests the inputs again, since a link may have been added.
    (:rebuilt(rebuild), some(table)) => {
      proof has_the_same_bad_inputs(catalog, damage, saved, number, entry.table_id, table)
      damage.rebuild(table, days.without(rebuild.days, rebuild.held))
    }
    (:rebuilt(_), none) => {}
    (:relinked(relink), _) => {
      keep_days(edit damage, db, catalog, saved, number, relink.kept)
      if counts_carried {
        keep_days(edit damage, db, catalog, saved, number, relink.carried)
      }
    }
    (:taken_back(it), _) => {
      lost = cleared.get(it.rebuild) else panic("only an earlier rebuild is taken back")
      proof reaches_the_same(saved, it.rebuild, lost)
      keep_days(
        edit damage,
        db,
        catalog,
        saved,
        number,
        warning_days.not_withdrawn(db, number, lost),
      )
      keep_days(edit damage, db, catalog, saved, number, it.kept)
      if counts_carried {
        keep_days(edit damage, db, catalog, saved, number, it.carried)
      }
    }
    (:listed(_) | :removed(_), _) => {}
  }
}

fn keep_days(
  edit damage: Damage,
  db: Public,
  catalog: Catalog,
  saved: ProofOnly<Saved>,
  number: Int,
  kept: WarningDays,
) {
  proved require catalog.lists(saved.tables) and identical(damage.lineage, catalog.lineage)
  claim identical(damage.lineage, catalog.lineage)
  claim every warning, _ in kept { db.saved().is_warning(number, warning) }
  claim every id: Text {
    if catalog.position(id) is some(at) {
      every day: Day {
        every warning: Int {
          is_marked(damage.marks[at], day, warning)
            == (is_marked((old damage.marks)[at], day, warning)
              or (kept.get(warning) is some(origins)
                and meaning.reaches_from(saved.tables, origins, id, day)))
        }
      }
    }
  }

  for warning, origins in kept {
    invariant every id: Text {
      if catalog.position(id) is some(at) {
        every day: Day {
          every other: Int {
            is_marked(damage.marks[at], day, other)
              == (is_marked((old damage.marks)[at], day, other)
                or (not _rest.has(other)
                  and kept.get(other) is some(done)
                  and meaning.reaches_from(saved.tables, done, id, day)))
          }
        }
      }
    }

    if warning >= number or db.history.get(warning)?.event is not some(:warned(_)) {
      panic("days are only kept for a warning that has been posted")
    }

    starts = by_position(catalog, origins)
    proof meaning.lineage_has_the_same_paths_from(catalog, saved.tables, origins, starts)
    damage.warn_again(warning, starts)
  }
}

// Leaves out any table that has been removed.
pub fn by_position(catalog: Catalog, days: TableDays) -> List<List<Span>> {
  claim meaning.are_by_position(catalog, days, result)

  catalog.tables.map((id, _) => days.get(id) else [])
}

pub fn Standing.marks(self, table_id: Str) -> List<Mark> {
  claim every day: Day {
    every warning: Int {
      is_marked(result, day, warning) == @saved.is_marked(@end, table_id, day, warning)
    }
  }

  claim every mark in result { @saved.history.get(mark.warning)?.event is some(:warned(_)) }

  marks = @damage.marks[@position(table_id)]
  prove every mark in marks {
    @saved.is_marked(@end, table_id, mark.days[0].first, mark.warning)
  }

  marks
}

pub fn Standing.bad_days(self, table_id: Str) -> List<Span> {
  claim every day: Day { covers(result, day) == @saved.is_bad(@end, table_id, day) }

  table = @position(table_id)
  proof has_the_same_bad_days(@catalog, @damage, @saved, @end, table_id, table)
  @damage.bad_days(table)
}

pub fn Standing.blocked_days(self, table_id: Str) -> List<Span> {
  claim every day: Day {
    covers(result, day) == @saved.has_bad_input(@end, table_id, day)
  }

  claim every day: Day {
    if covers(result, day) { @saved.is_bad(@end, table_id, day) }
  }

  table = @position(table_id)
  proof has_the_same_bad_days(@catalog, @damage, @saved, @end, table_id, table)
  proof has_the_same_bad_inputs(@catalog, @damage, @saved, @end, table_id, table)
  @damage.blocked_days(table)
}

// Returns how many tables are still bad, for each warning that has any.
pub fn Standing.bad_table_counts(self) -> Map<Int, Int> {
  var counts = Map<Int, Int>()
  for marks in @damage.marks {
    for mark in marks { counts.get_or_insert(mark.warning, 0) += 1 }
  }

  counts
}

// Returns what a rebuild of these days would do, if it were recorded now.
pub fn Standing.rebuild_of(self, table_id: Str, rebuilt: [Span], note: Note) -> Rebuild {
  claim result.days == rebuilt and @saved.is_outcome(@end, table_id, result)

  held = days.common(rebuilt, @blocked_days(table_id))
  bad = @bad_days(table_id)
  cleared = days.without(days.common(rebuilt, bad), held)
  var marks = @marks(table_id)
  unmark(edit marks, days.without(bad, cleared))
  Rebuild { days: rebuilt, cleared, held, note, marks }
}

// Moves on to how the board would stand if this rebuild were the history's next entry.
pub fn Standing.add_rebuild(edit self, entry: Entry) {
  proved require @end < Int.max_value()
  proved require entry.event is :rebuilt(it) and @saved.is_outcome(@end, entry.table_id, it)
  claim @follows(old self, entry)

  :rebuilt(rebuild) = entry.event else never
  table = @position(entry.table_id)
  spec next = Saved { ..@saved, history: @saved.history.with_entry(@end, entry) }
  proof meaning.the_past_is_fixed(@saved, next, @end)
  proof meaning.after_one_entry(next, @end)
  proof still_remembers(@cleared, @saved, next, @end)
  proof has_the_same_bad_inputs(@catalog, @damage, @saved, @end, entry.table_id, table)
  @damage.rebuild(table, days.without(rebuild.days, rebuild.held))
  (@saved, @end) = (proof_only(next), proof_only(@end + 1))
}

// Says whether this is an earlier standing with one more entry, which is a truthful rebuild.
pub spec fn Standing.follows(self, earlier: Standing, entry: Entry) -> Bool {
  identical(@catalog, earlier.catalog)
    and @saved.adds(earlier.saved, earlier.end, [entry])
    and @end == earlier.end + 1
    and @saved.is_truthful(earlier.end)
    and entry.event is :rebuilt(rebuild)
    and every id: Text {
      every day: Day {
        every warning: Int {
          @saved.is_marked(@end, id, day, warning)
            == (earlier.saved.is_marked(earlier.end, id, day, warning)
              and not (id == entry.table_id
                and covers(rebuild.days, day)
                and not earlier.saved.has_bad_input(earlier.end, id, day)))
        }
      }
    }
}

// Returns the days that have each warning.
pub fn Standing.marked_days(self) -> WarningDays {
  claim every id: Text {
    every day: Day {
      every warning: Int {
        includes(result, id, day, warning)
          == (@saved.tables.has(id) and @saved.is_marked(@end, id, day, warning))
      }
    }
  }

  var marked = WarningDays()
  for id, _ in @catalog.tables {
    invariant every done: Text {
      every day: Day {
        every warning: Int {
          includes(marked, done, day, warning)
            == (@saved.tables.has(done)
              and not _rest.has(done)
              and @saved.is_marked(@end, done, day, warning))
        }
      }
    }

    warning_days.add_marks(edit marked, id, @marks(id))
  }

  marked
}

pub fn Standing.position(self, table_id: Str) -> Size {
  @catalog.position(table_id) else panic("callers only ask about a table that's listed")
}
