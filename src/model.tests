// A slow, plain model of the board, which walks every path one date at a time. It's written from
// NOTES.md, and shares no logic with the server. standing.tests compares the two.
import time { Date }
import ../share/draws { Draw }

pub data Edge { source: Text, target: Text, draw: Draw }
pub data Stain { table: Text, day: Date, warning: Int }

pub type Deed =
  | warned(warning: Int, table: Text, dates: List<Date>)
  | kept(Stain)
  | withdrawn(warning: Int)
  | rebuilt(number: Int, table: Text, counted: List<Date>)
  | taken_back(rebuild: Int)

pub data Model {
  tables: List<Text> = [],
  edges: List<Edge> = [],
  deeds: List<Deed> = [],
  stains: Set<Stain> = Set(),
  // What each rebuild cleared when it was recorded, and what it clears by today's links.
  cleared_then: Map<Int, List<Stain>> = Map(),
  cleared_now: Map<Int, List<Stain>> = Map(),
}

pub fn later(day: Date, count: Int) -> Date { day.plus_days(count) else never }

pub fn built_from(edge: Edge, day: Date) -> List<Date> {
  match edge.draw {
    :daily => [day]
    :rolling(length) => List.filled_by(length, i => later(day, i))
    :monthly => day.with_day(1).through(day.with_day(31))
  }
}

pub fn Model.record(edit self, deed: Deed) {
  match deed {
    :warned(warning, table, dates) => for day in dates { @spread(Stain { table, day, warning }) }
    :kept(stain) => @spread(stain)
    :withdrawn(warning) => @stains.retain(stain => stain.warning != warning)
    :rebuilt(number, table, counted) => {
      (had, blocked) = (@stains.keys(), @blocked_dates(table))
      @stains.retain(it => it.table != table or not counted.has(it.day) or blocked.has(it.day))
      @cleared_now[number] = had.filter(stain => not @stains.has(stain))
      if not @cleared_then.has(number) { @cleared_then[number] = @cleared_now[number] }
    }
    :taken_back(rebuild) => for stain in @not_withdrawn(@cleared_now[rebuild]) { @spread(stain) }
  }

  @deeds.push(deed)
}

pub fn Model.take_back(edit self, rebuild: Int) {
  @record(:taken_back(rebuild))
  for stain in @not_withdrawn(@cleared_then[rebuild]) {
    if not @cleared_now[rebuild].has(stain) { @record(:kept(stain)) }
  }
}

fn Model.not_withdrawn(self, stains: [Stain]) -> List<Stain> {
  stains.filter(stain => not @deeds.has(:withdrawn(stain.warning)))
}

fn Model.spread(edit self, stain: Stain) {
  if @stains.has(stain) or not @tables.has(stain.table) { return }
  @stains.add(stain)
  for edge in @edges.filter(edge => edge.source == stain.table) {
    for day in built_from(edge, stain.day) {
      @spread(Stain { table: edge.target, day, warning: stain.warning })
    }
  }
}

// Lists a table, or changes its inputs. Each day that would lose a warning is warned about again.
pub fn Model.link(edit self, target: Text, sources: [(Text, Draw)], is_correction: Bool = false) {
  had = @stains.keys()
  if not @tables.has(target) { @tables.push(target) }
  @edges.retain(edge => edge.target != target)
  for (source, draw) in sources { @edges.push(Edge { source, target, draw }) }
  @relive()
  if is_correction { return }
  for stain in had.filter(stain => not @stains.has(stain)) { @record(:kept(stain)) }
}

pub fn Model.remove(edit self, table: Str) {
  @tables.retain(other => other != table)
  @edges.retain(edge => edge.target != table)
  @relive()
}

// Every deed is done again, by today's links.
fn Model.relive(edit self) {
  @stains = Set()
  for deed in replace(edit @deeds, []) { @record(deed) }
}

pub fn Model.sources(self, table: Str) -> List<(Text, Draw)> {
  @edges.filter(edge => edge.target == table).map(edge => (copy edge.source, edge.draw))
}

pub fn Model.is_or_draws_on(self, table: Str, other: Str) -> Bool {
  table == other or @sources(table).any(((source, _)) => @is_or_draws_on(source, other))
}

// Gives these tables in an order where none comes before one that it's built from.
pub fn Model.inputs_first(self, tables: [Text]) -> List<Text> {
  tables.sorted_by(table => @tables.count(other => @is_or_draws_on(table, other)))
}

// Gives the dates that are bad because of one warning, or else because of any.
pub fn Model.bad_dates(self, table: Str, warning: Int? = none) -> List<Date> {
  var dates = Set<Date>()
  for stain in @stains {
    if stain.table == table and (warning is none or warning == stain.warning) {
      dates.add(stain.day)
    }
  }

  dates.keys().sorted()
}

pub fn Model.blocked_dates(self, table: Str) -> List<Date> {
  var blocked = Set<Date>()
  for edge in @edges.filter(edge => edge.target == table) {
    for day in @bad_dates(edge.source).flat_map(bad => built_from(edge, bad)) { blocked.add(day) }
  }

  blocked.keys().sorted()
}

pub fn Model.warnings_on(self, table: Str) -> List<Int> {
  var warnings = Set<Int>()
  for stain in @stains {
    if stain.table == table { warnings.add(stain.warning) }
  }

  warnings.keys().sorted()
}
