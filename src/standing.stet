// How the board stands now. Bad days aren't saved, but are worked out by replaying the history over
// today's links, so they can't fall out of step with either.
import ../share/days { Span }
import ./catalog { Catalog, Note }
import ./damage { Damage, Mark }
import ./history { Entry, Rebuild }
import ./state { State }

pub type Standing { pub readonly catalog: Catalog, damage: Damage }

pub fn Standing.of(db: State) -> Standing { Standing.before(db, Int.max_value()) }

// Leaves out the entry that has this number, and all later ones.
pub fn Standing.before(db: State, number: Int) -> Standing {
  catalog = db.catalog()
  var standing = Standing { damage: Damage(catalog.lineage), catalog }
  for row in db.history.all().before(number) { standing.replay(row.key(), row.value()) }
  standing
}

fn Standing.replay(edit self, number: Int, entry: Entry) {
  table = @catalog.position(entry.table_id) else return  // It has been removed since.
  match entry.event {
    :warned(warning) => @damage.warn(number, table, warning.days)
    :withdrawn(withdrawal) => @damage.withdraw(withdrawal.warning)
    // The damage tests the inputs again, since a link may have been added.
    :rebuilt(rebuild) => @damage.rebuild(table, days.without([rebuild.days], rebuild.held))
    :listed(_) | :relinked(_) | :removed => {}
  }
}

pub fn Standing.marks(self, table_id: Str) -> List<Mark> { @damage.marks[@position(table_id)] }

pub fn Standing.bad_days(self, table_id: Str) -> List<Span> {
  @damage.bad_days(@position(table_id))
}

pub fn Standing.blocked_days(self, table_id: Str) -> List<Span> {
  @damage.blocked_days(@position(table_id))
}

// Returns how many tables are still bad, for each warning that has any.
pub fn Standing.bad_table_counts(self) -> Map<Int, Int> {
  var counts = Map<Int, Int>()
  for marks in @damage.marks {
    for mark in marks { counts.get_or_insert(mark.warning, 0) += 1 }
  }

  counts
}

// Returns what a rebuild of these days would do, if it were recorded now.
pub fn Standing.rebuild_of(self, table_id: Str, rebuilt: Span, note: Note) -> Rebuild {
  held = days.common([rebuilt], @blocked_days(table_id))
  cleared = days.without(days.common([rebuilt], @bad_days(table_id)), held)
  Rebuild { days: rebuilt, cleared, held, note }
}

fn Standing.position(self, table_id: Str) -> Size {
  @catalog.position(table_id) else panic("callers only ask about a table that's listed")
}
