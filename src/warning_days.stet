// Each warning's days in each table. They may be bad, cleared, kept or carried, so whatever holds
// them says which.
import ../share/days { Day, Span, covers }
import ./damage { Mark, is_marked }
import ./lookups
import ./state { Public }

pub type TableDays = Map<Text, List<Span>>  // by the tables' ids
pub type WarningDays = Map<Int, TableDays>  // by the warnings' numbers

pub spec fn has_day(days: TableDays, id: Text, day: Day) -> Bool {
  days.get(id) is some(spans) and covers(spans, day)
}

pub spec fn includes(all: WarningDays, id: Text, day: Day, warning: Int) -> Bool {
  all.get(warning) is some(days) and has_day(days, id, day)
}

// Returns the days of one table's marks.
pub fn of_marks(table_id: Text, marks: [Mark]) -> WarningDays {
  var all = WarningDays()
  add_marks(edit all, table_id, marks)
  all
}

pub fn add_marks(edit all: WarningDays, table_id: Text, marks: [Mark]) {
  claim every id: Text {
    every day: Day {
      every warning: Int {
        includes(all, id, day, warning)
          == (includes(old all, id, day, warning)
            or (id == table_id and is_marked(marks, day, warning)))
      }
    }
  }

  for at, mark in marks {
    invariant every id: Text {
      every day: Day {
        every warning: Int {
          includes(all, id, day, warning)
            == (includes(old all, id, day, warning)
              or (id == table_id and is_marked(marks[..at], day, warning)))
        }
      }
    }

    if mark.days.is_empty() { continue }
    all.get_or_insert(mark.warning, Map()).get_or_insert(table_id, []).extend(mark.days)
  }
}

pub fn add_all(edit all: WarningDays, more: WarningDays) {
  for warning, tables in more { add_tables(edit all.get_or_insert(warning, Map()), tables) }
}

pub fn add_tables(edit all: TableDays, more: TableDays) {
  for id, spans in more { all.get_or_insert(id, []).extend(spans) }
}

// Returns the days of each warning that aren't in `cuts`.
pub fn without(all: WarningDays, cuts: WarningDays) -> WarningDays {
  claim every id: Text {
    every day: Day {
      every warning: Int {
        includes(result, id, day, warning)
          == (includes(all, id, day, warning) and not includes(cuts, id, day, warning))
      }
    }
  }

  var left = WarningDays()
  for warning, tables in all {
    invariant every id: Text {
      every day: Day {
        every done: Int {
          includes(left, id, day, done)
            == (not _rest.has(done)
              and includes(all, id, day, done)
              and not includes(cuts, id, day, done))
        }
      }
    }

    rest = if cuts.get(warning) is some(cut) { tables_without(tables, cut) } else { copy tables }
    if not rest.is_empty() { left[warning] = rest }
  }

  left
}

fn tables_without(all: TableDays, cuts: TableDays) -> TableDays {
  claim every id: Text {
    every day: Day {
      has_day(result, id, day) == (has_day(all, id, day) and not has_day(cuts, id, day))
    }
  }

  var left = TableDays()
  for id, spans in all {
    rest = days.without(spans, cuts.get(id) else [])
    if not rest.is_empty() { left[id] = rest }
  }

  left
}

// Returns the days that have the same warning in both.
pub fn common(some_days: WarningDays, others: WarningDays) -> WarningDays {
  claim every id: Text {
    every day: Day {
      every warning: Int {
        includes(result, id, day, warning)
          == (includes(some_days, id, day, warning) and includes(others, id, day, warning))
      }
    }
  }

  without(some_days, without(some_days, others))
}

// Leaves out each warning that was withdrawn before the entry `end`.
pub fn not_withdrawn(db: Public, end: Int, take days: WarningDays) -> WarningDays {
  claim every warning: Int {
    identical(
      result.get(warning),
      if db.saved().is_withdrawn(end, warning) { none } else { (old days).get(warning) },
    )
  }

  days.retain((warning, _) => not lookups.is_withdrawn(db, end, warning))
  days
}
