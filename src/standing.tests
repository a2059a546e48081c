// Compares the server with a slow, plain model, which walks every path one date at a time.
import random
import time { Date }
import server/scenarios { TestClient }
import ../share/days { date }
import ../share/draws { Draw }
import ./account { signed_in }
import ./catalog { table_of }
import ./main { play }
import ./rebuilds { rebuild }
import ./warnings { warn }
import ./tables
import ./board

data Edge { source: Text, target: Text, draw: Draw }
data Stain { table: Text, day: Date, warning: Int }
data Model { tables: List<Text> = [], edges: List<Edge> = [], stains: Set<Stain> = Set() }

fn later(day: Date, count: Int) -> Date { day.plus_days(count) else never }

fn built_from(edge: Edge, day: Date) -> List<Date> {
  match edge.draw {
    :daily => [day]
    :rolling(length) => List.filled_by(length, i => later(day, i))
    :monthly => day.with_day(1).through(day.with_day(31))
  }
}

fn Model.spread(edit self, stain: Stain) {
  if @stains.has(stain) { return }
  @stains.add(stain)
  for edge in @edges.filter(edge => edge.source == stain.table) {
    for day in built_from(edge, stain.day) {
      @spread(Stain { table: edge.target, day, warning: stain.warning })
    }
  }
}

fn Model.rebuild(edit self, table: Str, rebuilt: [Date]) {
  var blocked = Set<Date>()
  for edge in @edges.filter(edge => edge.target == table) {
    for day in @bad_dates(edge.source).flat_map(bad => built_from(edge, bad)) { blocked.add(day) }
  }

  @stains.retain(it => it.table != table or not rebuilt.has(it.day) or blocked.has(it.day))
}

fn Model.bad_dates(self, table: Str) -> List<Date> {
  var dates = List<Date>()
  for stain in @stains {
    if stain.table == table and not dates.has(stain.day) { dates.push(stain.day) }
  }

  dates.sorted()
}

fn dates_of(spans: [Span]) -> List<Date> {
  spans.flat_map(span => span.first_date().through(span.last_date()))
}

fn add_some_table(engineer: TestClient, edit model: Model, edit rng: random.Rng) {
  ways: List<Draw> = [:daily, :daily, :rolling(2), :rolling(7), :monthly]
  var sources = List<(Text, Draw)>()
  for source in model.tables {
    if rng.below(5) < 2 { sources.push((source, ways[rng.below(ways.size)])) }
  }

  target = engineer.send(Server.tables.add(table_of("table {model.tables.size}", sources)))
  for (source, draw) in sources { model.edges.push(Edge { source, target, draw }) }
  model.tables.push(target)
}

// The dates straddle the new year, and so two months.
fn take_some_step(engineer: TestClient, edit model: Model, edit rng: random.Rng) {
  table = copy model.tables[rng.below(model.tables.size)]
  first = later(date("2026-12-20"), rng.below(16))
  if rng.below(4) == 0 {
    warned = Span.between(first, later(first, rng.below(3))) else never
    warning = warn(engineer, table, warned)
    for day in dates_of([warned]) { model.spread(Stain { table, day, warning }) }
  } else if rng.below(10) == 0 and model.stains.keys().first()?.warning is some(warning) {
    engineer.send(Server.warnings.withdraw(warning, "A false alarm"))
    model.stains.retain(stain => stain.warning != warning)
  } else {
    rebuilt = Span.between(later(first, -rng.below(25)), later(first, rng.below(25))) else never
    was_bad = model.bad_dates(table)
    model.rebuild(table, dates_of([rebuilt]))
    still_bad = model.bad_dates(table)
    expect dates_of(rebuild(engineer, table, rebuilt).cleared)
      == was_bad.filter(day => not still_bad.has(day))
  }
}

test "every table's bad dates match the model's after each step" with scenarios {
  set_time_limit(120s)
  play(() => {
    eve = signed_in("admin")
    var model = Model {}, rng = random.new(u64(each(0..20)))
    for _ in 0..6 { add_some_table(eve, edit model, edit rng) }
    for _ in 0..40 {
      take_some_step(eve, edit model, edit rng)
      for table in eve.send(Server.board.current()).tables {
        expect dates_of(table.bad) == model.bad_dates(table.id)
      }
    }
  })
}
