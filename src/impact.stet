// How far each warning has reached, and how much of that is still bad.
import server/backend { User }
import ../share/days { Span }
import ./account
import ./catalog { Catalog, Kind }
import ./damage { days_of }
import ./history { Entry, Warning }
import ./lookups
import ./replay { by_position }
import ./standing { Standing }
import ./state { Public, State }
import ./warnings
import ./warning_days { TableDays, add_tables }

pub type Status = open | cleared | withdrawn | table_removed

pub data Summary {
  key number: Int,
  title: Text,
  table_id: Text,
  table_name: Text,
  days: Span,
  author: Text,
  at: Moment,
  status: Status,
  bad_tables: Int,  // This includes reports.
}

// What a warning does to one table. `bad` is the part of `reached` that hasn't been cleared, and
// `kept` is the part of `bad` that came through a link which has since changed.
pub data Step {
  key table_id: Text,
  name: Text,
  kind: Kind,
  reached: List<Span>,
  bad: List<Span>,
  kept: List<Span> = [],
}

pub data Retraction { author: Text, reason: Text }

pub data Impact { summary: Summary, details: Text, retraction: Retraction?, steps: List<Step> }

export query list(_user: User, db: State) -> List<Summary> { summaries_of(db.public()) }
export query one(_user: User, db: State, number: Int) -> Impact { impact_of(db.public(), number) }

export query preview(_user: User, db: State, table_id: Text, warned: Span) -> List<Step> {
  steps_from(db.public().catalog(), table_id, warned, Map())
}

// Gives the open warnings first, and otherwise the newest.
fn summaries_of(db: Public) -> List<Summary> {
  counts = Standing.of(db).bad_table_counts()
  var summaries = List<Summary>()
  for row in db.history.all().reversed() {
    entry = row.value()
    if entry.event is :warned(warning) {
      summaries.push(summarize(db, counts, row.key(), entry, warning))
    }
  }

  summaries.sorted_by(summary => summary.status is not :open)
}

fn impact_of(db: Public, number: Int) -> Impact {
  (entry, warning) = warnings.find(db, number)
  standing = Standing.of(db)
  kept = ever_kept(db, number)
  var steps = steps_from(standing.catalog, entry.table_id, warning.days, kept)
  for edit step in steps {
    step.bad = days_of(standing.marks(step.table_id), number)
    step.kept = days.common(step.bad, kept.get(step.table_id) else [])
  }

  Impact {
    summary: summarize(db, standing.bad_table_counts(), number, entry, warning),
    details: warning.details,
    retraction: retraction_of(db, number),
    steps,
  }
}

// Returns the days that any change of inputs has kept for a warning, even if they've been rebuilt.
fn ever_kept(db: Public, number: Int) -> TableDays {
  var all = TableDays()
  for row in db.history.all().after(number) {
    if row.value().kept_for(number) is some(kept) { add_tables(edit all, kept) }
  }

  all
}

// Returns what a warning does before anything is rebuilt.
fn steps_from(catalog: Catalog, origin_id: Str, warned: Span, kept: TableDays) -> List<Step> {
  var starts = by_position(catalog, kept)
  if catalog.position(origin_id) is some(origin) { starts[origin].push(warned) }
  reach = catalog.lineage.reach_from(starts)
  var steps = List<Step>()
  for position, table_id in catalog.tables.keys() {
    reached = reach[position]
    if reached.is_empty() { continue }
    table = catalog.tables[table_id]
    steps.push(Step { table_id, name: table.name, kind: table.kind, reached, bad: reached })
  }

  steps
}

fn summarize(
  db: Public,
  counts: Map<Int, Int>,
  number: Int,
  entry: Entry,
  warning: Warning,
) -> Summary {
  bad_tables = counts.get(number) else 0
  Summary {
    number,
    title: warning.title,
    table_id: entry.table_id,
    table_name: lookups.table_name(db, entry),
    days: warning.days,
    author: account.name_of(db, entry.author_id),
    at: entry.at,
    status: status_of(
      bad_tables > 0,
      lookups.withdrawal_of(db, number) is not none,
      db.tables.has(entry.table_id),
    ),
    bad_tables,
  }
}

table status_of(has_bad_days: Bool, is_withdrawn: Bool, is_listed: Bool) -> Status {
  true  | _     | _     => :open
  false | true  | _     => :withdrawn
  false | false | true  => :cleared
  false | false | false => :table_removed
}

fn retraction_of(db: Public, number: Int) -> Retraction? {
  entry = try lookups.withdrawal_of(db, number)
  :withdrawn(withdrawal) = entry.event else return none
  Retraction { author: account.name_of(db, entry.author_id), reason: withdrawal.reason }
}
