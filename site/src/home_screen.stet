// The first screen, which shows the bad days in the reports that this person follows.
import ../../share/days { Span }
import ../../src/board { ListedTable }
import ./dates
import ./layout { Shell }
import ./parts { Causes, FollowButton, KindIcon, StatusBadge }
import ./tables_screen { EmptyBoard }

view HomeScreen() at "/" in Shell {
  live board = await Server.board.current()
  live worst_first =
    @board.tables.sorted_by(table => (table.bad.is_empty(), table.name.lower_ascii()))
  live followed = @worst_first.filter(table => table.is_followed)
  live others = @worst_first.filter(table => table.kind is :report and not table.is_followed)

  <title>"My reports"</title>
  <header>
    <hgroup>
      <h1>"My reports"</h1>
      <p role="status">{summary(@followed)}</p>
    </hgroup>
  </header>
  if @board.tables.is_empty() { <EmptyBoard/> }
  if not @followed.is_empty() {
    <div class="reports">
      for table in @followed { <ReportCard table={table} tables={@board.tables}/> }
    </div>
  }
  if not @others.is_empty() {
    <section>
      <h2>"Reports that you could follow"</h2>
      <ul class="list others">
        for table in @others {
          <li>
            <div>
              <a href="/tables/{table.id}">{table.name}</a><small>{table.description}</small>
            </div>
            <StatusBadge bad={table.bad}/>
            <FollowButton id={table.id} name={table.name} is_followed={false}/>
          </li>
        }
      </ul>
    </section>
  }
}

fn summary(followed: [ListedTable]) -> Text {
  if followed.is_empty() { return "Follow a report, and its bad days will show here." }
  match followed.count(table => not table.bad.is_empty()) {
    0 => "Everything that you follow is clean."
    1 => "1 of the {followed.size} that you follow has bad days."
    affected => "{affected} of the {followed.size} that you follow have bad days."
  }
}

view ReportCard(table: ListedTable, tables: [ListedTable]) {
  <article class="card stack" class.affected={not table.bad.is_empty()}>
    <div class="heading">
      <h2 class="with-icon">
        <KindIcon kind={table.kind}/><a href="/tables/{table.id}">{table.name}</a>
      </h2>
      <StatusBadge bad={table.bad}/>
    </div>
    <p class="bad-days">
      if table.bad.is_empty() { "No known problems" } else { {dates.describe(table.bad)} }
    </p>
    <RecentDays bad={table.bad}/>
    if not table.bad.is_empty() { <Causes table={table} tables={tables}/> }
  </article>
}

const recent_day_count = 30

// The card has the same days in words, so a screen reader skips this.
view RecentDays(bad: [Span]) {
  live today = dates.today.day_number()
  live first = @today - recent_day_count + 1

  <div aria-hidden="true">
    <div class="strip">
      for day in @first..=@today {
        <span class.bad={days.covers(bad, day)} data-tip={dates.describe_day(day)}></span>
      }
    </div>
    <div class="ends"><small>{dates.describe_day(@first)}</small><small>"Today"</small></div>
  </div>
}
