// The first screen, which shows the bad days in the reports that this person follows.
import locale
import ../../share/days { Span }
import ../../src/board { ListedTable, RemovedTable }
import ../../src/following
import ./dates
import ./layout { Shell }
import ./parts { Causes, FollowButton, KindIcon, StatusBadge }
import ./tables_screen { EmptyBoard }

view HomeScreen() at "/" in Shell {
  live board = await Server.board.current()
  live worst_first =
    @board.tables.sorted_by(table => (table.bad.is_empty(), table.name.lower_ascii()))
  live followed = @worst_first.filter(table => table.is_followed)
  live others = @worst_first.filter(table => table.kind is :report and not table.is_followed)

  <title>"My reports"</title>
  <header>
    <hgroup>
      <h1>"My reports"</h1>
      <p role="status">{summary(@followed, @board.removed.size)}</p>
    </hgroup>
  </header>
  if @board.tables.is_empty() { <EmptyBoard/> }
  if not @followed.is_empty() or not @board.removed.is_empty() {
    <div class="reports">
      for table in @board.removed { <RemovedCard table={table}/> }
      for table in @followed { <ReportCard table={table} tables={@board.tables}/> }
    </div>
  }
  if not @others.is_empty() {
    <section>
      <h2>"Reports that you could follow"</h2>
      <ul class="list others">
        for table in @others {
          <li>
            <div>
              <a href="/tables/{table.id}">{table.name}</a><small>{table.description}</small>
            </div>
            <StatusBadge bad={table.bad}/>
            <FollowButton id={table.id} name={table.name} is_followed={false}/>
          </li>
        }
      </ul>
    </section>
  }
}

fn summary(listed: [ListedTable], removed: Int) -> Text {
  total = listed.size + removed
  if total == 0 { return "Follow a report, and its bad days will show here." }
  affected = listed.count(table => not table.bad.is_empty())
  if affected == 0 and removed == 0 { return "Everything that you follow is clean." }

  var sentences = List<Text>()
  if affected > 0 { sentences.push("{some_have(affected, total)} bad days.") }
  if removed > 0 { sentences.push("{some_have(removed, total)} been removed.") }
  sentences.join(" ")
}

fn some_have(count: Int, total: Int) -> Text {
  if total == 1 { return "The one that you follow has" }
  "{count} of the {total} that you follow {if count == 1 { "has" } else { "have" }}"
}

view RemovedCard(table: RemovedTable) {
  <article class="card stack removed" class.affected={not table.bad.is_empty()}>
    <div class="heading">
      <h2>{table.name}</h2>
      <span class="badge warning">"Removed"</span>
    </div>
    <p>"{table.author} removed it on {locale.date_time(table.at)}, and it's no longer checked."</p>
    if table.bad.is_empty() {
      <p class="muted">"It had no bad days then, but may have now."</p>
    } else {
      <div>
        <small class="muted">"Bad when it was removed"</small>
        <p class="bad-days">{dates.describe(table.bad)}</p>
      </div>
    }
    <div>
      <button
        aria-label="Dismiss {table.name}"
        on.click={await Server.following.set_followed(table.id, false)}
      >
        "Dismiss"
      </button>
    </div>
  </article>
}

view ReportCard(table: ListedTable, tables: [ListedTable]) {
  <article class="card stack" class.affected={not table.bad.is_empty()}>
    <div class="heading">
      <h2 class="with-icon">
        <KindIcon kind={table.kind}/><a href="/tables/{table.id}">{table.name}</a>
      </h2>
      <StatusBadge bad={table.bad}/>
    </div>
    <p class="bad-days">
      if table.bad.is_empty() { "No known problems" } else { {dates.describe(table.bad)} }
    </p>
    <RecentDays bad={table.bad}/>
    if not table.bad.is_empty() { <Causes table={table} tables={tables}/> }
  </article>
}

const recent_day_count = 30

// The card has the same days in words, so a screen reader skips this.
view RecentDays(bad: [Span]) {
  live today = dates.today.day_number()
  live first = @today - recent_day_count + 1

  <div aria-hidden="true">
    <div class="strip">
      for day in @first..=@today {
        <span class.bad={days.covers(bad, day)} data-tip={dates.describe_day(day)}></span>
      }
    </div>
    <div class="ends"><small>{dates.describe_day(@first)}</small><small>"Today"</small></div>
  </div>
}
