// A slow, plain model of the board, which walks every path one date at a time. It's written from
// NOTES.md, and shares no logic with the server. standing.tests compares the two.
import time { Date }
import ../share/draws { Draw }

pub data Edge { source: Text, target: Text, draw: Draw }
pub data Stain { table: Text, day: Date, warning: Int }

// The paths that led through the links which were removed from `target`.
pub data Paths { target: Text, tables: List<Text>, edges: List<Edge> }

pub type Deed =
  | warned(warning: Int, table: Text, dates: List<Date>)
  | kept(Stain)
  | carried(Stain)
  | unlinked(Paths)
  | withdrawn(warning: Int)
  | rebuilt(number: Int, table: Text, counted: List<Date>)
  | taken_back(rebuild: Int)

pub data Model {
  tables: List<Text> = [],
  edges: List<Edge> = [],
  deeds: List<Deed> = [],
  stains: Set<Stain> = Set(),
  // What each rebuild cleared when it was recorded, and what it clears by today's links.
  cleared_then: Map<Int, List<Stain>> = Map(),
  cleared_now: Map<Int, List<Stain>> = Map(),
  counts_carried: Bool = false,
}

pub fn later(day: Date, count: Int) -> Date { day.plus_days(count) else never }

pub fn built_from(edge: Edge, day: Date) -> List<Date> {
  match edge.draw {
    :daily => [day]
    :rolling(length) => List.filled_by(length, i => later(day, i))
    :monthly => day.with_day(1).through(day.with_day(31))
  }
}

pub fn Model.record(edit self, deed: Deed) {
  match deed {
    :warned(warning, table, dates) => for day in dates { @spread(Stain { table, day, warning }) }
    :kept(stain) => @spread(stain)
    :carried(stain) => if @counts_carried { @spread(stain) }
    :unlinked(_) => {}
    :withdrawn(warning) => @stains.retain(stain => stain.warning != warning)
    :rebuilt(number, table, counted) => {
      (had, blocked) = (@stains.keys(), @blocked_dates(table))
      @stains.retain(it => it.table != table or not counted.has(it.day) or blocked.has(it.day))
      @cleared_now[number] = had.filter(it => {
        not @stains.has(it) or (@counts_carried and @cleared_then.get(number)?.has(it) == true)
      })

      if not @cleared_then.has(number) { @cleared_then[number] = @cleared_now[number] }
    }
    :taken_back(rebuild) => for stain in @not_withdrawn(@cleared_now[rebuild]) { @spread(stain) }
  }

  @deeds.push(deed)
}

pub fn Model.take_back(edit self, rebuild: Int) {
  @record(:taken_back(rebuild))
  at = @deeds.find_where(deed => deed is :rebuilt(number, _, _) and number == rebuild) else never
  carried = @deeds[at..].flat_map(deed => {
    if deed is :unlinked(paths) { @came_by(paths, @deeds[..at]) } else { [] }
  })

  for stain in @not_withdrawn(@cleared_then[rebuild]) {
    if not @cleared_now[rebuild].has(stain) {
      @record(:kept(stain))
    } else if carried.has(stain) {
      @record(:carried(stain))
    }
  }
}

// A day came by some links if a warning reaches it through them, and it would be bad even if the
// paths through them were the only ones.
fn Model.came_by(self, paths: Paths, deeds: [Deed]) -> List<Stain> {
  var alone = Model {
    tables: paths.tables,
    edges: paths.edges,
    cleared_then: @cleared_then,
    counts_carried: true,
  }

  var reach = copy alone
  for deed in deeds {
    alone.record(deed)
    start = match deed {
      :warned(_, table, _) => table
      :kept(stain) | :carried(stain) => stain.table
      else => continue
    }

    if not alone.is_or_draws_on(start, paths.target) { reach.record(deed) }
  }

  alone.stains.keys()
    .filter(it => reach.stains.has(it) and alone.is_or_draws_on(it.table, paths.target))
}

fn Model.not_withdrawn(self, stains: [Stain]) -> List<Stain> {
  stains.filter(stain => not @deeds.has(:withdrawn(stain.warning)))
}

fn Model.spread(edit self, stain: Stain) {
  if @stains.has(stain) or not @tables.has(stain.table) { return }
  @stains.add(stain)
  for edge in @edges.filter(edge => edge.source == stain.table) {
    for day in built_from(edge, stain.day) {
      @spread(Stain { table: edge.target, day, warning: stain.warning })
    }
  }
}

// Lists a table, or changes its inputs. Each day that would lose a warning is warned about again,
// unless it wouldn't have had that without the links that were mistakes.
pub fn Model.link(edit self, target: Text, sources: [(Text, Draw)], is_correction: Bool = false) {
  had = @stains.keys()
  removed =
    @edges.filter(edge => edge.target == target and not sources.has((edge.source, edge.draw)))
  through = @edges.filter(edge => {
    removed.has(edge)
      or @is_or_draws_on(edge.source, target) == @is_or_draws_on(edge.target, target)
  })

  var real = Model {
    ..self,
    edges: @edges.filter(edge => not removed.has(edge)),
    counts_carried: true,
  }

  real.relive()

  if not @tables.has(target) { @tables.push(target) }
  @edges.retain(edge => edge.target != target)
  for (source, draw) in sources { @edges.push(Edge { source, target, draw }) }
  @relive()
  lost = had.filter(stain => not @stains.has(stain))
  if not is_correction and not removed.is_empty() {
    paths = Paths { target, tables: @tables, edges: through }
    for stain in @came_by(paths, @deeds) {
      if had.has(stain) and not lost.has(stain) { @record(:carried(stain)) }
    }

    @record(:unlinked(paths))
  }

  for stain in lost {
    if not is_correction or real.stains.has(stain) { @record(:kept(stain)) }
  }
}

pub fn Model.remove(edit self, table: Str) {
  @tables.retain(other => other != table)
  @edges.retain(edge => edge.target != table)
  @relive()
}

// Every deed is done again, by today's links.
fn Model.relive(edit self) {
  @stains = Set()
  for deed in replace(edit @deeds, []) { @record(deed) }
}

pub fn Model.sources(self, table: Str) -> List<(Text, Draw)> {
  @edges.filter(edge => edge.target == table).map(edge => (copy edge.source, edge.draw))
}

pub fn Model.is_or_draws_on(self, table: Str, other: Str) -> Bool {
  table == other or @sources(table).any(((source, _)) => @is_or_draws_on(source, other))
}

// Gives these tables in an order where none comes before one that it's built from.
pub fn Model.inputs_first(self, tables: [Text]) -> List<Text> {
  tables.sorted_by(table => @tables.count(other => @is_or_draws_on(table, other)))
}

// Gives the dates that are bad because of one warning, or else because of any.
pub fn Model.bad_dates(self, table: Str, warning: Int? = none) -> List<Date> {
  var dates = Set<Date>()
  for stain in @stains {
    if stain.table == table and (warning is none or warning == stain.warning) {
      dates.add(stain.day)
    }
  }

  dates.keys().sorted()
}

pub fn Model.blocked_dates(self, table: Str) -> List<Date> {
  var blocked = Set<Date>()
  for edge in @edges.filter(edge => edge.target == table) {
    for day in @bad_dates(edge.source).flat_map(bad => built_from(edge, bad)) { blocked.add(day) }
  }

  blocked.keys().sorted()
}

pub fn Model.warnings_on(self, table: Str) -> List<Int> {
  var warnings = Set<Int>()
  for stain in @stains {
    if stain.table == table { warnings.add(stain.warning) }
  }

  warnings.keys().sorted()
}
