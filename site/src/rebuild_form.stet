// Where an engineer records a rebuild.
import calls { Seen }
import drafts
import editing { Draft }
import router
import time { Date }
import widgets/toasts
import ../../share/days { Span }
import ../../share/refusals
import ../../src/board { ListedTable }
import ../../src/catalog { Note }
import ../../src/rebuilds { Outcome }
import ./attempts
import ./dates
import ./decisions
import ./holds { bad_inputs }
import ./layout { Field, Shell }
import ./links
import ./parts { Causes, EngineersOnly, MissingTable }
import ./rebuilds_screen { ready_days }

view RecordRebuildScreen(id: Text) at "/tables/{id}/rebuild" in Shell {
  live board = await Server.board.current()

  <title>"Record a rebuild"</title>
  if links.find(@board.tables, id) is some(table) {
    <h1>"Record a rebuild of {table.name}"</h1>
    <div class="columns">
      if @board.may_change {
        <RebuildForm key={id} table={table} tables={@board.tables}/>
      } else {
        <EngineersOnly/>
      }
      <section>
        <h2>"Warnings that reach it"</h2>
        if table.causes.is_empty() { <p class="empty">"It has no bad days left."</p> }
        <Causes table={table} tables={@board.tables}/>
      </section>
    </div>
  } else {
    <MissingTable/>
  }
}

// All that a form holds. `noticed` is the warnings that it showed when it was first opened, or when
// it last stopped a press. `named` is those that the server has refused a press for.
data Attempt { first: Text, last: Text, note: Text, noticed: List<Int>, named: List<Int> = [] }

data Progress { attempt: Attempt? = none }

fn Attempt.new(table: ListedTable) -> Attempt {
  ready = ready_days(table).first()
  Attempt {
    first: ready.map(span => "{span.first_date()}") else "",
    last: ready.map(span => "{span.last_date()}") else "",
    note: "",
    noticed: warnings_on(table),
  }
}

fn Attempt.emptied(self, untouched: Attempt) -> Attempt {
  Attempt { ..untouched, noticed: @noticed, named: @named }
}

fn Attempt.not_named(self, warnings: [Int]) -> List<Int> {
  warnings.filter(warning => not @named.has(warning))
}

fn warnings_on(table: ListedTable) -> List<Int> { table.causes.map(cause => cause.warning) }

view RebuildForm(table: ListedTable, tables: [ListedTable]) {
  // The dates aren't a preset, since a draft isn't put back once its preset has changed.
  var draft = Draft.of(Progress {})
  live keeper = attempts.keeping(
    Attempt(table),
    () => @draft.attempt.value(),
    Attempt.emptied,
    on.keep: @draft.attempt.set(value),
  )
  live attempt = @keeper.attempt
  live stops = decisions.stopping()

  // Taking the draft tells Autosave that it was sent, in case the reply is lost with the page.
  fn record(first: Date, last: Date, note: Note, _progress: Progress) -> Outcome {
    on_table = warnings_on(table)
    _ = @stops.confirm(
      @attempt.not_named(@attempt.noticed),
      @attempt.not_named(on_table),
      () => @keeper.change(Attempt { ..@attempt, noticed: on_table }),
    )

    // allow(unchecked-edit): A refresh changes `table`, and never the attempt.
    seen = Seen.of(@attempt.noticed + @attempt.named)
    await Server.rebuilds.record(table.id, seen, first, last, note) catch error {
      warning = refusals.warning_in(error.code else "") else fail error
      @keeper.change(Attempt { ..@attempt, named: @attempt.named + [warning] })
      fail @stops.hold(error)
    }
  }

  <form
    class="card"
    edits={edit @draft}
    key={table.id}
    on.submit={
      outcome = await record(form)
      form.reset()
      announce(table.name, outcome)
      router.push("/rebuilds")
    }
  >
    <div class="field-pair">
      <Field
        label="First day rebuilt"
        name="first"
        type="date"
        value={@attempt.first}
        on.input={@keeper.change(Attempt { ..@attempt, first: value })}
        required
      />
      <Field
        label="Last day rebuilt"
        name="last"
        type="date"
        value={@attempt.last}
        on.input={@keeper.change(Attempt { ..@attempt, last: value })}
        required
      />
    </div>
    if Date.parse(@attempt.first) is some(first)
        and Date.parse(@attempt.last) is some(last)
        and Span.between(first, last) is some(span) {
      <Forecast table={table} tables={tables} rebuilt={span}/>
    }
    <label>
      "Note"
      <textarea
        name="note"
        value={@attempt.note}
        on.input={@keeper.change(Attempt { ..@attempt, note: value })}
      ></textarea>
    </label>
    <drafts.Autosave name="rebuild"/>
    <footer>
      <button
        type="button"
        on.click={
          form.reset()
          router.push("/rebuilds")
        }
      >
        "Cancel"
      </button>
      <button class="primary">"Record rebuild"</button>
    </footer>
  </form>
}

// This is only a guide. The server decides again when the rebuild is recorded.
view Forecast(table: ListedTable, tables: [ListedTable], rebuilt: Span) {
  live cleared = days.common([rebuilt], ready_days(table))
  live held = days.common([rebuilt], table.blocked)
  live left_out = days.without(ready_days(table), [rebuilt])

  <div class="stack forecast" role="status">
    if @cleared.is_empty() {
      <p class="alert">"This won't clear any days."</p>
    } else {
      <p class="alert success">"This will clear {dates.in_sentence(@cleared)}."</p>
    }
    if not @held.is_empty() {
      <p class="alert warning">
        "{dates.opening(@held)} will stay bad, because of {bad_inputs(table, tables, @held)}."
      </p>
    }
    if not @left_out.is_empty() {
      <p class="muted">"Also ready: {dates.in_sentence(@left_out)}."</p>
    }
    if rebuilt.last_date() > dates.today {
      <p class="muted">
        "Include days that haven't come yet if they'll be built from the corrected data."
      </p>
    }
  </div>
}

fn announce(name: Str, outcome: Outcome) {
  if outcome.cleared.is_empty() {
    toasts.show("The rebuild of {name} was recorded, and cleared no days.")
  } else {
    toasts.show("Cleared in {name}: {dates.in_sentence(outcome.cleared)}.", kind: :success)
  }

  if not outcome.held.is_empty() {
    text = "Still bad in {name}, because an input is: {dates.in_sentence(outcome.held)}."
    toasts.show(text, kind: :warning, duration: 0s)
  }
}
