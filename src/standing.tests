// Takes random steps on the server and on the plain model in model.tests, and compares the two.
import calls { Seen }
import random
import time { Date }
import server/scenarios { TestClient }
import ../share/days { date }
import ../share/draws { Draw }
import ../share/refusals
import ./account { signed_in }
import ./activity
import ./backfills { Choice, Choices }
import ./board { ListedTable }
import ./helpers/requests { add_table, latest_entry, relink, remove_table, take_back, warn }
import ./impact
import ./main { play }
import ./model { Model, Stain, later }
import ./rebuilds
import ./trails { Trails }
import ./warnings

// A form for recording a rebuild, and the warnings that it showed when it was opened.
data Form { table: Text, seen: List<Int> }

data Trial {
  engineer: TestClient,
  rng: random.Rng,
  season: Date,  // Every warning begins in the 16 days from this one.
  model: Model = Model {},
  trails: Trails = Trails {},
  open_forms: List<Form> = [],
  open_backfills: List<Choices> = [],
  listed_count: Int = 0,
  last_tables: List<ListedTable> = [],  // The board as it was before the latest step.
}

fn dates_of(spans: [Span]) -> List<Date> {
  spans.flat_map(span => span.first_date().through(span.last_date()))
}

fn Trial.some_table(edit self) -> Text { @model.tables[@rng.below(@model.tables.size)] }

fn Trial.some_sources(edit self, chance_in_five: Int) -> List<(Text, Draw)> {
  ways: List<Draw> = [:daily, :daily, :rolling(2), :rolling(7), :monthly]
  var sources = List<(Text, Draw)>()
  for source in @model.tables {
    if @rng.below(5) < chance_in_five { sources.push((source, ways[@rng.below(ways.size)])) }
  }

  sources
}

fn Trial.list_table(edit self) {
  sources = @some_sources(2)
  @listed_count += 1
  id = add_table(@engineer, "table {@listed_count}", sources)
  @model.link(id, sources)
}

fn Trial.relink_table(edit self) {
  (table, sources) = (@some_table(), @some_sources(1))
  @relink(table, sources, 4)
}

// Takes away one input, or adds one, or both.
fn Trial.swap_input(edit self) {
  (table, source) = (@some_table(), @some_table())
  var sources = @model.sources(table)
  if not sources.is_empty() and @rng.below(3) > 0 { _ = sources.remove(@rng.below(sources.size)) }
  link: (Text, Draw) = (copy source, if @rng.below(4) == 0 { :rolling(3) } else { :daily })
  if not @model.is_or_draws_on(source, table) and not sources.has(link) { sources.push(link) }
  @relink(table, sources, 2)
}

fn Trial.relink(edit self, table: Text, sources: [(Text, Draw)], mistake_odds: Int) {
  if sources.any(((source, _)) => @model.is_or_draws_on(source, table)) {
    expect relink(@engineer, table, sources) fails e and e.message.contains("make a loop")
  } else {
    is_correction = @rng.below(mistake_odds) == 0
    expect relink(@engineer, table, sources, is_correction: is_correction) succeeds
    was = copy @model.edges
    @model.link(table, sources, is_correction: is_correction)
    @trails.unlink(was.filter(edge => not @model.edges.has(edge)), is_correction)
  }
}

fn Trial.unlist_table(edit self) {
  table = @some_table()
  if @model.edges.any(edge => edge.source == table) {
    expect remove_table(@engineer, table) fails e and e.message.contains("draws on it")
  } else {
    expect remove_table(@engineer, table) succeeds
    @model.remove(table)
    if @model.tables.is_empty() { @list_table() }
  }
}

fn Trial.post_warning(edit self) {
  (table, first) = (@some_table(), later(@season, @rng.below(16)))
  warned = Span.between(first, later(first, @rng.below(3))) else never
  @model.record(:warned(warn(@engineer, table, warned), table, dates_of([warned])))
}

// The warning may have been cleared already, or be about a table that has been removed.
fn Trial.withdraw_warning(edit self) {
  numbers = @model.deeds.filter_map(deed => {
    :warned(number, _, _) = deed else return none
    if @model.deeds.has(:withdrawn(number)) { none } else { some(number) }
  })

  if numbers.is_empty() { return }
  number = numbers[@rng.below(numbers.size)]
  @engineer.send(Server.warnings.withdraw(number, "A false alarm"))
  @model.record(:withdrawn(number))
}

fn Trial.some_form(edit self) -> Form {
  table = @some_table()
  Form { seen: @model.warnings_on(table), table }
}

fn Trial.send_rebuild(edit self, form: Form) {
  Form { table, seen } = form
  middle = later(@season, @rng.below(16))
  (first, last) = (later(middle, -@rng.below(25)), later(middle, @rng.below(25)))
  recording = Server.rebuilds.record(table, Seen.of(seen), first, last)
  if not @model.tables.has(table) {
    expect @engineer.send(recording) fails e and e.kind is :not_found
    return
  }

  blocked = @model.blocked_dates(table)
  counted = first.through(last).filter(day => not blocked.has(day))
  unseen = @model.warnings_on(table).filter(number => not seen.has(number))
  if unseen.any(number => @model.bad_dates(table, warning: number).any(day => counted.has(day))) {
    expect @engineer.send(recording) fails e and e.message.contains("A new warning has reached")
    return
  }

  outcome = @engineer.send(recording)
  expect dates_of(outcome.cleared) == @model.bad_dates(table).filter(day => counted.has(day))
  expect dates_of(outcome.held) == blocked.filter(day => first <= day <= last)
  @model.record(:rebuilt(latest_entry(@engineer).number, table, counted))
}

// Ticks most of the tables that have bad days, and sometimes cuts off the earlier days.
fn Trial.some_backfill(edit self) -> Choices {
  first = later(@season, if @rng.below(3) == 0 { @rng.below(16) } else { -99 })
  var choices = Choices()
  for table in copy @model.tables {
    dates = @model.bad_dates(table).filter(day => day >= first)
    if dates.is_empty() or @rng.below(5) == 0 { continue }
    choices[table] = Choice {
      days: dates.reversed().map(day => Span.between(day, day) else never),
      seen: @model.warnings_on(table).filter(number => {
        @model.bad_dates(table, warning: number).any(day => dates.has(day))
      }),
    }
  }

  choices
}

// The model has no backfills. It records each rebuild singly, inputs first.
fn Trial.send_backfill(edit self, choices: Choices) {
  if choices.is_empty() { return }
  var singly = copy @model, outcomes = Map<Text, List<List<Date>>>(), unseen = Set<Int>()
  var counted_days = Map<Text, List<Date>>()
  for table in @model.inputs_first(choices.keys().filter(id => @model.tables.has(id))) {
    (rebuilt, blocked) = (dates_of(choices[table].days).sorted(), singly.blocked_dates(table))
    counted = rebuilt.filter(day => not blocked.has(day))
    for stain in singly.stains {
      if stain.table == table
          and counted.has(stain.day)
          and not choices[table].seen.has(stain.warning) {
        unseen.add(stain.warning)
      }
    }

    cleared = singly.bad_dates(table).filter(day => counted.has(day))
    outcomes[table] = [rebuilt, cleared, rebuilt.filter(day => blocked.has(day))]
    singly.record(:rebuilt(0, table, counted))
    counted_days[table] = counted
  }

  removed = choices.keys().filter(id => not @model.tables.has(id))
  recording = Server.backfills.record(choices)
  if not removed.is_empty() or not unseen.is_empty() {
    expect @engineer.send(recording) fails e
      and refusals.surprises_in(e.code else "") is some(named)
      and named.removed == removed
      and named.warnings.map(it => it.number) == unseen.keys().sorted()
    return
  }

  parts = @engineer.send(Server.activity.backfill(@engineer.send(recording)))
  expect parts.size == outcomes.size
    and outcomes == Map.of(parts, part => {
      :rebuilt(it) = part.event else never
      (copy part.table_id, [it.days, it.cleared, it.held].map(dates_of))
    })

  // Any order that has inputs first leaves the same days now. A link that's added later goes by the
  // order that was saved, so the model takes that from the server.
  for at, part in parts {
    expect not parts[at + 1..].any(other => @model.is_or_draws_on(part.table_id, other.table_id))
    @model.record(:rebuilt(part.number, part.table_id, counted_days[part.table_id]))
  }

  expect @model.stains == singly.stains
}

// Most rebuilds clear nothing, so those are seldom chosen.
fn Trial.take_back_rebuild(edit self) {
  is_any = @rng.below(5) == 0
  choices = @model.deeds.filter_map(deed => {
    :rebuilt(number, table, _) = deed else return none
    if is_any or not @model.cleared_then[number].is_empty() {
      some((number, copy table))
    } else {
      none
    }
  })

  if choices.is_empty() { return }
  (number, table) = choices[@rng.below(choices.size)]
  cleared = Set.of(@model.cleared_then[number].map(stain => stain.day)).keys().sorted()
  if cleared.is_empty() or not @model.tables.has(table) or @model.deeds.has(:taken_back(number)) {
    expect take_back(@engineer, number) fails e and e.kind is :invalid
    return
  }

  take_back(@engineer, number)
  @model.take_back(number)
  latest = latest_entry(@engineer)
  expect latest.table_id == table
    and latest.event is :taken_back(it)
    and dates_of(it.days) == cleared
}

fn Trial.take_some_step(edit self) {
  match @rng.below(26) {
    0 => @list_table()
    1 => @unlist_table()
    2 | 3 => @relink_table()
    4 => @withdraw_warning()
    5..=8 => @post_warning()
    9..=12 => {
      // Each of these forms is left open until two more have been.
      @open_forms.push(@some_form())
      if @open_forms.size > 2 { @send_rebuild(@open_forms.remove(0)) }
    }
    20 => @send_backfill(@some_backfill())
    21 | 22 => {
      @open_backfills.push(@some_backfill())
      if @open_backfills.size > 1 { @send_backfill(@open_backfills.remove(0)) }
    }
    23..=25 => @take_back_rebuild()
    else => @send_rebuild(@some_form())
  }
}

fn Trial.compare_board(self) {
  listed = @engineer.send(Server.board.current()).tables
  expect listed.map(table => table.id).sorted() == @model.tables.sorted()
  for table in listed {
    expect table.inputs.map(input => (copy input.source_id, input.draw)) == @model.sources(table.id)
    expect dates_of(table.bad) == @model.bad_dates(table.id)
    expect dates_of(table.blocked) == @model.blocked_dates(table.id)
    expect table.causes.map(cause => cause.warning) == @model.warnings_on(table.id)
    for cause in table.causes {
      expect dates_of(cause.days) == @model.bad_dates(table.id, warning: cause.warning)
    }
  }
}

// Compares what each warning's own screen is sent.
fn Trial.compare_warnings(self) {
  summaries = @engineer.send(Server.impact.list())
  for deed in @model.deeds {
    :warned(number, _, _) = deed else continue
    var alone = Model { tables: @model.tables, edges: @model.edges }
    alone.record(deed)
    for other in @model.deeds {
      if other is :kept(stain) and stain.warning == number { alone.record(other) }
    }

    shown = @engineer.send(Server.impact.one(number))
    bad_tables = @model.tables.count(table => @model.warnings_on(table).has(number))
    expect summaries.has(shown.summary) and shown.summary.bad_tables == bad_tables
    expect (shown.summary.status is :open) == (bad_tables > 0)
    expect shown.steps.map(step => step.table_id).sorted()
      == @model.tables.filter(table => alone.warnings_on(table).has(number)).sorted()
    for step in shown.steps {
      expect dates_of(step.reached) == alone.bad_dates(step.table_id)
      expect dates_of(step.bad) == @model.bad_dates(step.table_id, warning: number)
      expect dates_of(step.kept) == dates_of(step.bad).filter(day => {
        @model.deeds.has(:kept(Stain { table: step.table_id, day, warning: number }))
      })
    }
  }
}

// This doesn't use the model. Whatever the step was, a day of a table that's still listed may only
// have lost a warning if the history has a reason.
fn Trial.check_nothing_is_lost(edit self) {
  tables = @engineer.send(Server.board.current()).tables
  latest = latest_entry(@engineer)
  for was in @last_tables {
    now = tables.first_where(table => table.id == was.id) else continue
    for cause in was.causes {
      left = now.causes.first_where(it => it.warning == cause.warning)?.days else []
      lost = dates_of(cause.days).filter(day => not dates_of(left).has(day))
      expect lost.is_empty() or match latest.event {
        :withdrawn(withdrawal) => withdrawal.warning == cause.warning
        :rebuilt(Rebuild { backfill: some(number), .. }) => @engineer.send(
          Server.activity.backfill(number)
        )
          .any(part => {
            part.table_id == was.id and part.event is :rebuilt(rebuild) and lost.all(day => {
              dates_of(rebuild.days).has(day) and not dates_of(now.blocked).has(day)
            })
          })
        :rebuilt(rebuild) => latest.table_id == was.id and lost.all(day => {
          dates_of(rebuild.days).has(day) and not dates_of(was.blocked).has(day)
        })
        :relinked(relink) => relink.is_correction
        else => false
      }
    }
  }

  @last_tables = tables
}

// Nor does this. Each day that really had a warning, and wasn't rebuilt, still has it.
fn Trial.check_trails(self) {
  for trail in @trails.open {
    Stain { table, day, warning } = trail.stain
    shown = @last_tables.first_where(it => it.id == table) else continue
    expect shown.causes.any(it => it.warning == warning and days.covers(it.days, day.day_number()))
  }
}

fn Trial.take_step_among_links(edit self) {
  match @rng.below(12) {
    0 | 1 => @post_warning()
    2 => @send_rebuild(@some_form())
    3 | 4 => @send_backfill(@some_backfill())
    5 => @take_back_rebuild()
    else => @swap_input()
  }
}

fn compare_with_model(season: Date, seed: Int, take_step: fn(edit Trial)) {
  var trial = Trial { engineer: signed_in("admin"), rng: random.new(u64(seed)), season }
  for _ in 0..6 { trial.list_table() }
  for step in 1..=78 {
    done = trial.model.deeds.size
    take_step(edit trial)
    for deed in trial.model.deeds[done..] { trial.trails.record(deed, trial.model.edges) }
    trial.check_nothing_is_lost()
    trial.check_trails()
    trial.compare_board()
    if step % 26 == 0 { trial.compare_warnings() }
  }
}

test "the server matches the model after each step, around a new year" with scenarios {
  set_time_limit(5m)
  play(() => compare_with_model(date("2026-12-20"), each(0..20), it => it.take_some_step()))
}

test "the server matches the model after each step, around a leap day" with scenarios {
  set_time_limit(5m)
  play(() => compare_with_model(date("2024-02-18"), each(20..40), it => it.take_some_step()))
}

test "the server matches the model while links keep being moved and corrected" with scenarios {
  set_time_limit(5m)
  play(() => {
    compare_with_model(date("2026-02-05"), each(40..70), it => it.take_step_among_links())
  })
}
