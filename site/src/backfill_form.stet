// Where an engineer records a backfill.
import calls
import router
import time { Date }
import ../../share/refusals
import ../../src/backfills { Choice }
import ../../src/board { Board, ListedTable }
import ../../src/catalog { Note }
import ../../src/impact
import ./backfill_rows { Attempt, Line }
import ./dates
import ./decisions
import ./layout { Field, Shell }
import ./parts { EngineersOnly }

view BoardBackfillScreen() at "/rebuilds/backfill" in Shell {
  live board = await Server.board.current()

  <Backfill board={@board} warning={none}>"Every table that has bad days."</Backfill>
}

view WarningBackfillScreen(number: Int) at "/warnings/{number}/backfill" in Shell {
  live board = await Server.board.current()
  live warning = await Server.impact.one(number)

  <Backfill board={@board} warning={number}>
    "The days that are bad because of " <a href="/warnings/{number}">{@warning.summary.title}</a>"."
  </Backfill>
}

view Backfill(board: Board, warning: Int?, children: view()) {
  <title>"Record a backfill"</title>
  <header><hgroup><h1>"Record a backfill"</h1><p>children()</p></hgroup></header>
  if board.may_change {
    <BackfillForm tables={board.tables} warning={warning}/>
  } else {
    <EngineersOnly/>
  }
}

view BackfillForm(tables: [ListedTable], warning: Int?) {
  var attempt = Attempt(tables, warning)
  live lines = @attempt.lines(tables)
  live stops = decisions.stopping()

  fn change(take changed: Attempt) { @attempt = changed }

  // The dates are read here so that one which is half typed stops the form.
  fn record(first: Date?, last: Date?, note: Note) -> Int {
    @stops.check_has_looked()
    changes = @attempt.changes(tables)
    if not changes.is_empty() {
      change(@attempt.having_noticed(tables))
      fail @stops.hold(calls.invalid(refusals.stop_text(changes)))
    }

    if first is some(from) and last is some(to) and to < from {
      fail calls.invalid("The last day can't be before the first.", field: "last")
    }

    chosen = @lines.filter(line => line.is_ticked and not line.days.is_empty())
    choices = Map.of(chosen, line => (copy line.id, Choice { days: line.days, seen: line.seen }))
    await Server.backfills.record(choices, note) catch error {
      surprises = refusals.surprises_in(error.code else "") else fail error
      change(@attempt.having_been_told(surprises))
      fail @stops.hold(error)
    }
  }

  <form
    class="card"
    on.submit={
      number = await record(form)
      form.reset()
      router.push("/backfills/{number}")
    }
  >
    if @lines.is_empty() {
      <p class="empty">"There's nothing to backfill."</p>
    } else {
      <div class="field-pair">
        <Field
          label="First day"
          name="first"
          type="date"
          value={@attempt.first}
          on.input={change(Attempt { ..@attempt, first: value })}
        />
        <Field
          label="Last day"
          name="last"
          type="date"
          value={@attempt.last}
          on.input={change(Attempt { ..@attempt, last: value })}
        />
      </div>
      <p class="muted">
        "Tick each table whose days were rebuilt after its ticked inputs. The dates are optional, and cut every row's days."
      </p>
      <div class="row">
        <button type="button" on.click={change(@attempt.ticking(true))}>"Tick all"</button>
        <button type="button" on.click={change(@attempt.ticking(false))}>"Untick all"</button>
      </div>
      <ul class="list rows">
        for line in @lines {
          <LineItem line={line} on.tick={change(@attempt.ticking(value, only: line.id))}/>
        }
      </ul>
      <label>
        "Note"
        <textarea
          name="note"
          value={@attempt.note}
          on.input={change(Attempt { ..@attempt, note: value })}
        ></textarea>
      </label>
    }
    <footer>
      <button
        type="button"
        on.click={
          form.reset()
          if warning is some(number) {
            router.push("/warnings/{number}")
          } else {
            router.push("/rebuilds")
          }
        }
      >
        "Cancel"
      </button>
      if not @lines.is_empty() { <button class="primary">"Record backfill"</button> }
    </footer>
  </form>
}

view LineItem(line: Line, on.tick: Bool) {
  <li>
    <label>
      <input type="checkbox" checked={line.is_ticked} on.change={on.tick(checked)}/>
      <span class="name">{line.name}</span>
    </label>
    if line.days.is_empty() {
      <span class="days muted">"No days in this range"</span>
    } else {
      <span class="days cause-days">{dates.describe(line.days)}</span>
      if not line.causes.is_empty() {
        <small class="warnings muted">{line.causes.map(cause => cause.title).join("; ")}</small>
      }
      if line.is_ticked { <small class="forecast"><Forecast line={line}/></small> }
    }
  </li>
}

view Forecast(line: Line) {
  if line.cleared.is_empty() {
    "This won't clear any days."
  } else {
    <span class="success">"This will clear {dates.describe(line.cleared)}."</span>
  }
  for hold in line.holds {
    " " <span class="warning">"{hold.input} holds back {dates.describe(hold.days)}."</span>
  }
}
