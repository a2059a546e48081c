// What's left to rebuild, in an order that works.
import ../../share/days { Runs, Span }
import ../../src/board { ListedTable }
import ./dates
import ./holds { bad_inputs }
import ./layout { Shell }

pub fn ready_days(table: ListedTable) -> List<Span> { days.without(table.bad, table.blocked) }

view RebuildsScreen() at "/rebuilds" in Shell {
  live board = await Server.board.current()
  live ready = @board.tables.filter(table => not ready_days(table).is_empty())
  live waiting = @board.tables.filter(table => not table.blocked.is_empty())

  <title>"Rebuilds"</title>
  <header>
    <hgroup>
      <h1>"Rebuilds"</h1>
      <p>"A rebuild clears a day only if all of its inputs are clean, so work from the top."</p>
    </hgroup>
    if @board.may_change and @board.tables.any(table => not table.bad.is_empty()) {
      <a class="button primary" href="/rebuilds/backfill">"Record a backfill"</a>
    }
  </header>
  if @ready.is_empty() {
    <p class="empty">"There's nothing to rebuild."</p>
  } else {
    <section class="ready">
      <h2>"Ready to rebuild"</h2>
      <ul class="list">
        for table in @ready {
          <li>
            <div>
              <a href="/tables/{table.id}">{table.name}</a>
              <small>{ready_titles(table)}</small>
            </div>
            <span class="cause-days">{dates.describe(ready_days(table))}</span>
            if @board.may_change {
              <a
                class="button"
                href="/tables/{table.id}/rebuild"
                aria-label="Record a rebuild of {table.name}"
              >
                "Record a rebuild"
              </a>
            }
          </li>
        }
      </ul>
    </section>
  }
  if not @waiting.is_empty() {
    <section class="waiting">
      <h2>"Waiting for their inputs"</h2>
      <ul class="list">
        for table in @waiting {
          <li>
            <div>
              <a href="/tables/{table.id}">{table.name}</a>
              <small>"After {bad_inputs(table, @board.tables, table.blocked)}"</small>
            </div>
            <span class="cause-days">{dates.describe(table.blocked)}</span>
          </li>
        }
      </ul>
    </section>
  }
}

fn ready_titles(table: ListedTable) -> Text {
  ready = Runs(ready_days(table))
  causes = table.causes.filter(cause => ready.meets(cause.days))
  causes.map(cause => cause.title).join("; ")
}
