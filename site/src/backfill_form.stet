// Where an engineer records a backfill.
import calls
import drafts
import editing { Draft }
import json
import router
import time { Date }
import ../../share/refusals
import ../../src/backfills { Choices }
import ../../src/board { Board, ListedTable }
import ../../src/catalog { Note }
import ../../src/impact
import ./attempts
import ./backfill_rows { Attempt, Line }
import ./date_fields { End, OptionalDate }
import ./dates
import ./decisions
import ./layout { Shell }
import ./parts { EngineersOnly }

view BoardBackfillScreen() at "/rebuilds/backfill" in Shell {
  live board = await Server.board.current()

  <Backfill board={@board} warning={none}>"Every table that has bad days."</Backfill>
}

view WarningBackfillScreen(number: Int) at "/warnings/{number}/backfill" in Shell {
  live board = await Server.board.current()
  live warning = await Server.impact.one(number)

  <Backfill board={@board} warning={number}>
    "The days that are bad because of " <a href="/warnings/{number}">{@warning.summary.title}</a>"."
  </Backfill>
}

view Backfill(board: Board, warning: Int?, children: view()) {
  <title>"Record a backfill"</title>
  <header><hgroup><h1>"Record a backfill"</h1><p>children()</p></hgroup></header>
  if board.may_change {
    <BackfillForm tables={board.tables} removed_names={board.removed_names} warning={warning}/>
  } else {
    <EngineersOnly/>
  }
}

// The attempt is JSON, since Autosave goes through each of a draft's parts at every key, and
// there'd be thousands. The note is apart from it, so that typing doesn't work out every row again.
data Progress { attempt: Text = "", note: Text = "" }

view BackfillForm(tables: [ListedTable], removed_names: Map<Text, Text>, warning: Int?) {
  live if_opened_now = Attempt(tables, warning)
  var draft = Draft.of(Progress {})
  live kept = @draft.attempt.text()
  live keeper = attempts.keeping(
    @if_opened_now,
    () => json.try_decode<Attempt>(@kept),
    (changed, _) => changed.blank(),
    on.keep: keep(value),
  )
  live attempt = @keeper.attempt
  live lines = @attempt.lines(tables)
  live press = pressing(@keeper, tables, removed_names)

  // A note by itself is enough for the device to keep the attempt.
  fn keep(entered: Attempt?) {
    is_blank = entered is none and @draft.note.text().is_empty()
    @draft.attempt.set(if is_blank { "" } else { json.encode(entered else @keeper.untouched) })
  }

  fn change_note(note: Text) {
    @draft.note.set(note)
    if note.is_empty() or @kept.is_empty() { @keeper.change(@attempt) }
  }

  <form
    class="card"
    edits={edit @draft}
    key={warning else 0}
    on.reset={@keeper.start_over()}
    on.submit={
      number = await @press.record(@lines, form)
      form.reset()
      router.push("/backfills/{number}")
    }
  >
    if @attempt.lacks_days_of(@if_opened_now) {
      <p class="alert">
        "More days have gone bad since this form was opened. They need a new one, once this is recorded or canceled."
      </p>
    }
    if @lines.is_empty() {
      <p class="empty">"There's nothing to backfill."</p>
    } else {
      <div class="field-pair">
        <OptionalDate
          label="First day"
          name="first"
          end={:first}
          value={@attempt.first}
          on.input={@keeper.change(Attempt { ..@attempt, first: value })}
          on.mistyped={mark(@keeper, :first, value)}
        />
        <OptionalDate
          label="Last day"
          name="last"
          end={:last}
          value={@attempt.last}
          on.input={@keeper.change(Attempt { ..@attempt, last: value })}
          on.mistyped={mark(@keeper, :last, value)}
        />
      </div>
      <Ticks keeper={@keeper} lines={@lines}/>
      <label>
        "Note"
        <textarea name="note" value={@draft.note.text()} on.input={change_note(value)}></textarea>
      </label>
    }
    <drafts.Autosave name="backfill"/>
    <footer>
      <button
        type="button"
        on.click={
          form.reset()
          go_back(warning)
        }
      >
        "Cancel"
      </button>
      if not @lines.is_empty() { <button class="primary">"Record backfill"</button> }
    </footer>
  </form>
}

// Sends a press, unless something has to stop it.
helper pressing(
  keeper: attempts.keeping<Attempt>,
  tables: [ListedTable],
  removed_names: Map<Text, Text>,
) {
  live stops = decisions.stopping()

  // A press that may have been saved is sent again just as it was, so that it's only saved once.
  // The changes on the board may be its own.
  var unanswered: (Progress, Choices)? = none

  // Taking the dates stops the form if one is half typed, and taking the draft tells Autosave that
  // it was sent.
  pub fn record(lines: [Line], first: Date?, last: Date?, note: Note, progress: Progress) -> Int {
    @stops.check_has_looked()
    choices = match @unanswered {
      some((sent, choices)) if sent == progress => copy choices
      else => checked_choices(lines, first, last)
    }

    await Server.backfills.record(choices, note) catch error {
      if error.kind is :uncertain { @unanswered = (progress, choices) }
      surprises = refusals.surprises_in(error.code else "") else fail error
      keeper.change(keeper.attempt.having_been_told(surprises))
      fail @stops.hold(error)
    }
  }

  fn checked_choices(lines: [Line], first: Date?, last: Date?) -> Choices {
    if keeper.attempt.mistyped.first() is some(end) { fail date_fields.asking_again(end) }
    changes = keeper.attempt.changes(tables, removed_names: removed_names)
    if not changes.is_empty() {
      keeper.change(keeper.attempt.having_noticed(tables))
      fail @stops.hold(calls.invalid(refusals.stop_text(changes)))
    }

    if first is some(from) and last is some(to) and to < from { fail refusals.out_of_order() }
    backfill_rows.choices_of(lines)
  }
}

fn mark(keeper: attempts.keeping<Attempt>, end: End, is_mistyped: Bool) {
  if is_mistyped == keeper.attempt.mistyped.has(end) { return }
  keeper.change(keeper.attempt.marking(end, is_mistyped))
}

fn go_back(warning: Int?) {
  if warning is some(number) { router.push("/warnings/{number}") } else { router.push("/rebuilds") }
}

view Ticks(keeper: attempts.keeping<Attempt>, lines: [Line]) {
  <p class="muted">
    "Tick each table whose days were rebuilt after its ticked inputs. The dates are optional, and cut every row's days."
  </p>
  <div class="row">
    <button type="button" on.click={keeper.change(keeper.attempt.ticking(true))}>"Tick all"</button>
    <button type="button" on.click={keeper.change(keeper.attempt.ticking(false))}>
      "Untick all"
    </button>
  </div>
  <ul class="list rows">
    for line in lines {
      <LineItem line={line} on.tick={keeper.change(keeper.attempt.ticking(value, only: line.id))}/>
    }
  </ul>
}

view LineItem(line: Line, on.tick: Bool) {
  <li>
    <label>
      <input type="checkbox" checked={line.is_ticked} on.change={on.tick(checked)}/>
      <span class="name">{line.name}</span>
    </label>
    if line.days.is_empty() {
      <span class="days muted">"No days in this range"</span>
    } else {
      <span class="days cause-days">{dates.describe(line.days)}</span>
      if not line.causes.is_empty() {
        <small class="warnings muted">{line.causes.map(cause => cause.title).join("; ")}</small>
      }
      if line.is_ticked { <small class="forecast"><Forecast line={line}/></small> }
    }
  </li>
}

view Forecast(line: Line) {
  if line.cleared.is_empty() {
    "This won't clear any days."
  } else {
    <span class="success">"This will clear {dates.in_sentence(line.cleared)}."</span>
  }
  for hold in line.holds {
    " " <span class="warning">"{hold.input} holds back {dates.in_sentence(hold.days)}."</span>
  }
}
