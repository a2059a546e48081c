// Where an engineer records a rebuild.
import router
import time { Date }
import widgets/toasts
import ../../share/days { Span }
import ../../src/board { ListedTable }
import ../../src/rebuilds { Outcome }
import ./dates
import ./decisions
import ./layout { Field, Shell }
import ./links
import ./parts { Causes, EngineersOnly, MissingTable }
import ./rebuilds_screen { bad_inputs, ready_days }

view RecordRebuildScreen(id: Text) at "/tables/{id}/rebuild" in Shell {
  live board = await Server.board.current()

  <title>"Record a rebuild"</title>
  if links.find(@board.tables, id) is some(table) {
    <h1>"Record a rebuild of {table.name}"</h1>
    <div class="columns">
      if @board.may_change {
        <RebuildForm key={id} table={table} tables={@board.tables}/>
      } else {
        <EngineersOnly/>
      }
      <section>
        <h2>"Warnings that reach it"</h2>
        if table.causes.is_empty() { <p class="empty">"It has no bad days left."</p> }
        <Causes table={table} tables={@board.tables}/>
      </section>
    </div>
  } else {
    <MissingTable/>
  }
}

view RebuildForm(table: ListedTable, tables: [ListedTable]) {
  live ready = ready_days(table)
  live decision = decisions.watching(table.causes.map(cause => cause.warning))

  // These don't follow the board, so that a new warning can't change what the engineer says they
  // did.
  var first_day: Date? = @ready.first()?.first_date()
  var last_day: Date? = @ready.first()?.last_date()

  <form
    class="card"
    on.submit={
      outcome = await Server.rebuilds.record(table.id, @decision.confirm(), form)
      announce(table.name, outcome)
      router.push("/rebuilds")
    }
  >
    <div class="field-pair">
      <Field label="First day rebuilt" name="first" type="date" value={edit @first_day} required/>
      <Field label="Last day rebuilt" name="last" type="date" value={edit @last_day} required/>
    </div>
    if @first_day is some(first)
        and @last_day is some(last)
        and Span.between(first, last) is some(span) {
      <Forecast table={table} tables={tables} rebuilt={span}/>
    }
    <label>"Note" <textarea name="note"></textarea></label>
    <footer>
      <button type="button" on.click={router.push("/rebuilds")}>"Cancel"</button>
      <button class="primary">"Record rebuild"</button>
    </footer>
  </form>
}

// This is only a guide. The server decides again when the rebuild is recorded.
view Forecast(table: ListedTable, tables: [ListedTable], rebuilt: Span) {
  live cleared = days.common([rebuilt], ready_days(table))
  live held = days.common([rebuilt], table.blocked)
  live left_out = days.without(ready_days(table), [rebuilt])

  <div class="stack forecast" role="status">
    if @cleared.is_empty() {
      <p class="alert">"This won't clear any days."</p>
    } else {
      <p class="alert success">"This will clear {dates.describe(@cleared)}."</p>
    }
    if not @held.is_empty() {
      <p class="alert warning">
        "{dates.describe(@held)} will stay bad, because of {bad_inputs(table, tables, @held)}."
      </p>
    }
    if not @left_out.is_empty() {
      <p class="muted">"Also ready: {dates.describe(@left_out)}."</p>
    }
    if rebuilt.last_date() > dates.today {
      <p class="muted">
        "Include days that haven't come yet if they'll be built from the corrected data."
      </p>
    }
  </div>
}

fn announce(name: Str, outcome: Outcome) {
  if outcome.cleared.is_empty() {
    toasts.show("The rebuild of {name} was recorded, and cleared no days.")
  } else {
    toasts.show("Cleared in {name}: {dates.describe(outcome.cleared)}.", kind: :success)
  }

  if not outcome.held.is_empty() {
    text = "Still bad in {name}, because an input is: {dates.describe(outcome.held)}."
    toasts.show(text, kind: :warning, duration: 0s)
  }
}
