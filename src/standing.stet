// How the board stands now. Bad days are worked out by replaying the history over today's links, so
// they can't fall out of step with either. A change of inputs saves the days that this would lose.
import ../share/days { Day, Span, covers }
import ./catalog { Catalog, Listing, Note }
import ./damage { Mark, is_marked, unmark }
import ./history { Entry, Rebuild }
import ./meaning { Saved }
import ./replay { Replay, Tally, remembers, shows }
import ./state { Public }
import ./warning_days { WarningDays, includes }

pub type Standing {
  pub readonly catalog: Catalog,
  tally: Tally,
  // It shows these rows, as of just before the entry whose number is `end`.
  pub readonly saved: ProofOnly<Saved>,
  pub readonly end: ProofOnly<Int>,
}
  claim shows(@catalog, @tally.damage, @saved, @end)
  claim remembers(@tally.cleared, @saved, @end)

pub fn Standing.of(db: Public) -> Standing {
  claim result.is_current(db)

  Standing.before(db, db.next_number())
}

pub spec fn Standing.is_current(self, db: Public) -> Bool {
  identical(@saved, db.saved()) and @end == db.next_number()
}

// Leaves out the entry that has this number, and all later ones.
pub fn Standing.before(db: Public, number: Int) -> Standing {
  claim identical(result.saved, db.saved()) and result.end == number

  catalog = db.catalog()
  tally = Replay.of_board(db, catalog).entries_before(number)
  Standing { catalog, tally, saved: proof_only(db.saved()), end: proof_only(number) }
}

// Returns how the board would have stood before that entry, with just the catalog's tables and
// links, and with the days that removed links had carried.
pub fn Standing.supposing(
  db: Public,
  number: Int,
  take catalog: Catalog,
  tables: ProofOnly<Listing>,
) -> Standing {
  spec saved = Saved { tables, history: db.saved().history, counts_carried: true }
  proved require catalog.lists(tables)
  claim identical(result.saved, saved) and result.end == number

  tally = Replay { db, catalog, carried: :counted, saved: proof_only(saved) }.entries_before(number)
  Standing { catalog, tally, saved: proof_only(saved), end: proof_only(number) }
}

// Takes in the first of the entries that were left out.
pub fn Standing.advance(edit self, db: Public, number: Int) {
  proved require identical(@saved, db.saved()) and @end == number and number < Int.max_value()
  claim identical(@saved, db.saved()) and @end == number + 1

  if db.history.get(number) is some(entry) {
    Replay.of_board(db, @catalog).one_entry(edit @tally, number, entry)
  } else {
    proof meaning.nothing_changes_between_entries(db.saved(), number, number + 1)
  }

  @end = proof_only(number + 1)
}

pub fn Standing.marks(self, table_id: Str) -> List<Mark> {
  claim every day: Day {
    every warning: Int {
      is_marked(result, day, warning) == @saved.is_marked(@end, table_id, day, warning)
    }
  }

  claim every mark in result { @saved.history.get(mark.warning)?.event is some(:warned(_)) }

  marks = @tally.damage.marks[@position(table_id)]
  prove every mark in marks {
    @saved.is_marked(@end, table_id, mark.days[0].first, mark.warning)
  }

  marks
}

pub fn Standing.bad_days(self, table_id: Str) -> List<Span> {
  claim every day: Day { covers(result, day) == @saved.is_bad(@end, table_id, day) }

  table = @position(table_id)
  proof replay.has_the_same_bad_days(@catalog, @tally.damage, @saved, @end, table_id, table)
  @tally.damage.bad_days(table)
}

pub fn Standing.blocked_days(self, table_id: Str) -> List<Span> {
  claim every day: Day {
    covers(result, day) == @saved.has_bad_input(@end, table_id, day)
  }

  claim every day: Day {
    if covers(result, day) { @saved.is_bad(@end, table_id, day) }
  }

  table = @position(table_id)
  proof replay.has_the_same_bad_days(@catalog, @tally.damage, @saved, @end, table_id, table)
  proof replay.has_the_same_bad_inputs(@catalog, @tally.damage, @saved, @end, table_id, table)
  @tally.damage.blocked_days(table)
}

// Returns how many tables are still bad, for each warning that has any.
pub fn Standing.bad_table_counts(self) -> Map<Int, Int> {
  var counts = Map<Int, Int>()
  for marks in @tally.damage.marks {
    for mark in marks { counts.get_or_insert(mark.warning, 0) += 1 }
  }

  counts
}

// Returns what a rebuild of these days would do, if it were recorded now.
pub fn Standing.rebuild_of(self, table_id: Str, rebuilt: [Span], note: Note) -> Rebuild {
  claim result.days == rebuilt and @saved.is_outcome(@end, table_id, result)

  held = days.common(rebuilt, @blocked_days(table_id))
  bad = @bad_days(table_id)
  cleared = days.without(days.common(rebuilt, bad), held)
  var marks = @marks(table_id)
  unmark(edit marks, days.without(bad, cleared))
  Rebuild { days: rebuilt, cleared, held, note, marks }
}

// Moves on to how the board would stand if this rebuild were the history's next entry.
pub fn Standing.add_rebuild(edit self, entry: Entry) {
  proved require @end < Int.max_value()
  proved require entry.event is :rebuilt(it) and @saved.is_outcome(@end, entry.table_id, it)
  claim @follows(old self, entry)

  :rebuilt(rebuild) = entry.event else never
  table = @position(entry.table_id)
  spec next = Saved { ..@saved, history: @saved.history.with_entry(@end, entry) }
  proof meaning.the_past_is_fixed(@saved, next, @end)
  proof meaning.after_one_entry(next, @end)
  proof replay.still_remembers(@tally.cleared, @saved, next, @end)
  proof replay.has_the_same_bad_inputs(@catalog, @tally.damage, @saved, @end, entry.table_id, table)
  @tally.damage.rebuild(table, days.without(rebuild.days, rebuild.held))
  (@saved, @end) = (proof_only(next), proof_only(@end + 1))
}

// Says whether this is an earlier standing with one more entry, which is a truthful rebuild.
pub spec fn Standing.follows(self, earlier: Standing, entry: Entry) -> Bool {
  identical(@catalog, earlier.catalog)
    and @saved.adds(earlier.saved, earlier.end, [entry])
    and @end == earlier.end + 1
    and @saved.is_truthful(earlier.end)
    and entry.event is :rebuilt(rebuild)
    and every id: Text {
      every day: Day {
        every warning: Int {
          @saved.is_marked(@end, id, day, warning)
            == (earlier.saved.is_marked(earlier.end, id, day, warning)
              and not (id == entry.table_id
                and covers(rebuild.days, day)
                and not earlier.saved.has_bad_input(earlier.end, id, day)))
        }
      }
    }
}

// Returns the days that have each warning.
pub fn Standing.marked_days(self) -> WarningDays {
  claim every id: Text {
    every day: Day {
      every warning: Int {
        includes(result, id, day, warning)
          == (@saved.tables.has(id) and @saved.is_marked(@end, id, day, warning))
      }
    }
  }

  var marked = WarningDays()
  for id, _ in @catalog.tables {
    invariant every done: Text {
      every day: Day {
        every warning: Int {
          includes(marked, done, day, warning)
            == (@saved.tables.has(done)
              and not _rest.has(done)
              and @saved.is_marked(@end, done, day, warning))
        }
      }
    }

    warning_days.add_marks(edit marked, id, @marks(id))
  }

  marked
}

pub fn Standing.position(self, table_id: Str) -> Size {
  @catalog.position(table_id) else panic("callers only ask about a table that's listed")
}

pub proof fn Standing.inputs_come_first(self) {
  claim every id: Text { (@catalog.position(id) is not none) == @saved.tables.has(id) }
  claim every id: Text {
    if @saved.tables.get(id) is some(table) {
      @catalog.position(id) is some(at)
        and at < @catalog.tables.size
        and every input in table.inputs {
          @catalog.position(input.source_id) is some(source) and source < at
        }
    }
  }
}
