// What a backfill's form holds, and what each of its rows says.
import json { Json }
import time { Date }
import ../../share/days { Runs, Span }
import ../../share/refusals { Surprises }
import ../../src/backfills { Choice, Choices }
import ../../src/board { Cause, ListedTable }
import ./date_fields { End }
import ./holds { Hold, Source }

// A table, and the days that were bad when the form was opened. Those don't follow the board, so
// that a new warning can't change what the engineer says they did.
pub data Row {
  id: Text,
  name: Text,
  days: List<Span>,
  is_ticked: Bool = false,
  // The warnings on its table and on its days, when the form was opened or last stopped a press.
  on_table: List<Int> = [],
  on_days: List<Int> = [],
  named: List<Int> = [],  // The warnings that a refusal has said are on its table.
}

pub data Title { warning: Int, text: Text }

// The titles are for naming a warning that has since left the board.
pub data Attempt {
  rows: List<Row>,
  titles: List<Title> = [],
  first: Text = "",
  last: Text = "",
  mistyped: List<End> = [],
}

pub Attempt is Json { is_saved = true }  // in the device's draft

// Lists one warning's bad days, or else all of them.
pub fn Attempt.new(tables: [ListedTable], warning: Int?) -> Attempt {
  rows = tables.filter_map(table => {
    causes = table.causes.filter(cause => warning is none or cause.warning == warning)
    if causes.is_empty() { return none }
    some(Row { id: table.id, name: table.name, days: days.merged(causes.flat_map(it => it.days)) })
  })

  Attempt { rows }.having_noticed(tables)
}

// Ticks or unticks one row, or else all of them.
pub fn Attempt.ticking(self, is_ticked: Bool, only: Text? = none) -> Attempt {
  var changed = copy self
  for edit row in changed.rows {
    if only is none or only == row.id { row.is_ticked = is_ticked }
  }

  changed
}

pub fn Attempt.marking(self, end: End, is_mistyped: Bool) -> Attempt {
  mistyped = End.all.filter(it => if it == end { is_mistyped } else { @mistyped.has(it) })
  Attempt { ..self, mistyped }
}

// Returns the same form with nothing ticked or typed.
pub fn Attempt.blank(self) -> Attempt {
  Attempt { rows: @ticking(false).rows, titles: @titles, mistyped: [] }
}

// Says whether another form lists a day that this one doesn't.
pub fn Attempt.lacks_days_of(self, other: Attempt) -> Bool {
  listed = Map.of(@rows, row => (copy row.id, copy row.days))
  other.rows.any(row => not days.without(row.days, listed.get(row.id) else []).is_empty())
}

// Returns the days from the first to the last, which is none of them if those are out of order.
pub fn Attempt.range(self) -> List<Span> {
  first = Date.parse(@first)?.day_number() else 0
  last = Date.parse(@last)?.day_number() else days.last_day
  if first <= last { [Span { first, last }] } else { [] }
}

// ## Colleagues' changes

// Says what has changed since the engineer last took notice, in a sentence for each thing.
pub fn Attempt.changes(
  self,
  tables: [ListedTable],
  removed_names: Map<Text, Text> = Map(),
) -> List<Text> {
  listed = Map.of(tables, table => (copy table.id, copy table))
  var reached = Map<Title, List<Text>>(), gone = Map<Int, List<Text>>(), removed = List<Text>()
  for row in @rows {
    table = listed.get(row.id) else {
      removed.push(refusals.removed_text(removed_names.get(row.id) else row.name))
      continue
    }

    for cause in row.surprises_among(table.causes) {
      reached.get_or_insert(title_of(cause), []).push(table.name)
    }

    still_on = Set.of(table.causes.map(cause => cause.warning))
    for warning in row.on_table {
      if not still_on.has(warning) { gone.get_or_insert(warning, []).push(table.name) }
    }
  }

  lifted = @titles.filter_map(title => {
    names = try gone.get(title.warning)
    some(Text("“{title.text}” is no longer on {refusals.some_of(names)}."))
  })

  reached.map((title, names) => refusals.reached_text(title.text, names)) + lifted + removed
}

fn Row.surprises_among(self, causes: [Cause]) -> List<Cause> {
  (runs, on_days, on_table) = (Runs(@days), Set.of(@on_days + @named), Set.of(@on_table + @named))
  causes.filter(cause => {
    if runs.meets(cause.days) {
      not on_days.has(cause.warning)
    } else {
      not on_table.has(cause.warning)
    }
  })
}

fn title_of(cause: Cause) -> Title { Title { warning: cause.warning, text: cause.title } }

// Returns the same form, with none of the board's changes left to stop a press.
pub fn Attempt.having_noticed(self, tables: [ListedTable]) -> Attempt {
  listed = Map.of(tables, table => (copy table.id, copy table))
  var rows = List<Row>(), titles = Set<Title>()
  for row in @rows {
    table = listed.get(row.id) else continue
    titles.extend(table.causes.map(title_of))
    on_table = table.causes.map(cause => cause.warning)
    on_days = causes_on(table, row.days).map(cause => cause.warning)
    rows.push(Row { ..row, name: table.name, on_table, on_days })
  }

  Attempt { ..self, rows, titles: titles.keys() }
}

// The page may not have these changes yet, and they mustn't stop a press once it does.
pub fn Attempt.having_been_told(self, surprises: Surprises) -> Attempt {
  rows = @rows.filter(row => not surprises.removed.has(row.id)).map(row => {
    named = surprises.warnings.filter(it => it.table_ids.has(row.id)).map(it => it.number)
    Row { ..row, named: row.named + named }
  })

  Attempt { ..self, rows }
}

fn causes_on(table: ListedTable, spans: [Span]) -> List<Cause> {
  runs = Runs(spans)
  table.causes.filter(cause => runs.meets(cause.days))
}

// ## What's shown

// A row as it's shown, with its days cut to the range. Only a ticked one has `cleared` or `holds`.
pub data Line {
  key id: Text,
  name: Text,
  is_ticked: Bool,
  days: List<Span>,
  causes: List<Cause>,
  seen: List<Int>,  // Those warnings, and any that a refusal has named.
  cleared: List<Span> = [],
  holds: List<Hold> = [],
}

// The board has each table after its inputs, and none that has been removed. What would be cleared
// is only a guide, since the server decides again.
pub fn Attempt.lines(self, tables: [ListedTable]) -> List<Line> {
  (rows, range) = (Map.of(@rows, row => (copy row.id, copy row)), @range())
  var lines = List<Line>()
  var left = Map<Text, Source>()  // Each table so far, as the ticks would leave it.
  for table in tables {
    left[table.id] = Source.of(table)
    row = rows.get(table.id) else continue
    cut = days.common(row.days, range)
    causes = causes_on(table, cut)
    seen = causes.map(cause => cause.warning) + row.named
    var line = Line {
      id: table.id,
      name: table.name,
      is_ticked: row.is_ticked,
      days: cut,
      causes,
      seen,
    }

    if row.is_ticked {
      line.holds = holds.on_days(table, cut, id => left.get(id))
      line.cleared = days.without(days.common(cut, table.bad), line.holds.flat_map(it => it.days))
      left[table.id].bad = days.without(table.bad, line.cleared)
    }

    lines.push(line)
  }

  lines
}

// Returns what a press sends, which is each ticked row that has days left.
pub fn choices_of(lines: [Line]) -> Choices {
  chosen = lines.filter(line => line.is_ticked and not line.days.is_empty())
  Map.of(chosen, line => (copy line.id, Choice { days: line.days, seen: line.seen }))
}
