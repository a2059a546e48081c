// What a backfill's form holds, and what each of its rows says.
import time { Date }
import ../../share/days { Span }
import ../../src/board { Cause, ListedTable }

// A table, and the days that were bad when the form was opened. Those don't follow the board, so
// that a new warning can't change what the engineer says they did.
pub data Row { id: Text, days: List<Span>, is_ticked: Bool = false }

pub data Attempt { rows: List<Row>, first: Text = "", last: Text = "", note: Text = "" }

// Lists one warning's bad days, or else all of them.
pub fn Attempt.new(tables: [ListedTable], warning: Int?) -> Attempt {
  rows = tables.filter_map(table => {
    causes = table.causes.filter(cause => warning is none or cause.warning == warning)
    if causes.is_empty() { return none }
    some(Row { id: table.id, days: days.merged(causes.flat_map(cause => cause.days)) })
  })

  Attempt { rows }
}

// Ticks or unticks one row, or else all of them.
pub fn Attempt.ticking(self, is_ticked: Bool, only: Text? = none) -> Attempt {
  var changed = copy self
  for edit row in changed.rows {
    if only is none or only == row.id { row.is_ticked = is_ticked }
  }

  changed
}

// Returns the days from the first to the last, which is none of them if those are out of order.
pub fn Attempt.range(self) -> List<Span> {
  first = Date.parse(@first)?.day_number() else 0
  last = Date.parse(@last)?.day_number() else days.last_day
  if first <= last { [Span { first, last }] } else { [] }
}

// The days that one input holds back.
pub data Hold { key input: Text, days: List<Span> }

// A row as it's shown, with its days cut to the range. Only a ticked one has `cleared` or `holds`.
pub data Line {
  key id: Text,
  name: Text,
  is_ticked: Bool,
  days: List<Span>,
  causes: List<Cause>,
  cleared: List<Span> = [],
  holds: List<Hold> = [],
}

// The board has each table after its inputs, and none that has been removed. What would be cleared
// is only a guide, since the server decides again.
pub fn Attempt.lines(self, tables: [ListedTable]) -> List<Line> {
  (rows, range) = (Map.of(@rows, row => (copy row.id, copy row)), @range())
  var lines = List<Line>(), left = Map<Text, ListedTable>()
  for table in tables {
    left[table.id] = table
    row = rows.get(table.id) else continue
    cut = days.common(row.days, range)
    causes = table.causes.filter(cause => not days.are_apart(cause.days, cut))
    var line = Line { id: table.id, name: table.name, is_ticked: row.is_ticked, days: cut, causes }
    if row.is_ticked {
      line.holds = holds_on(table, cut, left)
      line.cleared = days.without(days.common(cut, table.bad), line.holds.flat_map(it => it.days))
      left[table.id].bad = days.without(table.bad, line.cleared)
    }

    lines.push(line)
  }

  lines
}

// `left` has each input as the ticks would leave it. A table may draw on one in several ways.
fn holds_on(table: ListedTable, rebuilt: [Span], left: Map<Text, ListedTable>) -> List<Hold> {
  var held = Map<Text, List<Span>>()
  for input in table.inputs {
    source = left[input.source_id]
    spoiled = days.common(rebuilt, input.draw.widen_all(source.bad))
    if not spoiled.is_empty() { held.get_or_insert(source.name, []).extend(spoiled) }
  }

  held.map((input, days) => Hold { input, days })
}
