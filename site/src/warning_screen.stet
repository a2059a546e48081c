// One warning, and how far it has spread.
import locale
import ../../src/board { ListedTable }
import ../../src/impact { Impact, Step }
import ./dates
import ./diagram { Diagram }
import ./layout { Shell }
import ./spread { Spread }
import ./warning_forms { WithdrawButton }

view WarningScreen(number: Int) at "/warnings/{number}" in Shell {
  live warning = await Server.impact.one(number)
  live board = await Server.board.current()
  live summary = @warning.summary
  live keeping = @warning.steps.filter(step => not step.kept.is_empty())

  <title>{@summary.title}</title>
  <header>
    <hgroup>
      <h1>{@summary.title}</h1>
      <p>
        "{dates.describe([@summary.days])} in {@summary.table_name}. "
        "Posted by {@summary.author} on {locale.date_time(@summary.at)}."
      </p>
    </hgroup>
    if @board.may_change and @summary.status is :open | :cleared {
      <WithdrawButton number={number}/>
    }
    if @board.may_change and @summary.status is :open {
      <a class="button primary" href="/warnings/{number}/backfill">"Record a backfill"</a>
    }
  </header>
  if not @warning.details.is_blank() { <p class="typed">{@warning.details}</p> }
  <p
    class="alert verdict"
    class.danger={@summary.status is :open}
    class.success={@summary.status is :cleared}
  >
    {verdict(@warning)}
  </p>
  if not @keeping.is_empty() { <KeptDays steps={@keeping}/> }
  if @summary.status is :open | :cleared {
    <section><h2>"How the dates widen"</h2><Spread steps={@warning.steps}/></section>
    <section>
      <h2>"This warning's paths"</h2>
      <Diagram
        tables={reached_tables(@board.tables, @warning.steps)}
        current_id={@summary.table_id}
        if_not_bad="Rebuilt"
      />
    </section>
  }
}

view KeptDays(steps: [Step]) {
  <section class="kept">
    <hgroup>
      <h2>"Kept days"</h2>
      <p>"These came through a link that has since changed, and stay bad until they're rebuilt."</p>
    </hgroup>
    <ul class="list">
      for step in steps {
        <li>
          <div><a href="/tables/{step.table_id}">{step.name}</a></div>
          <span class="cause-days">{dates.describe(step.kept)}</span>
        </li>
      }
    </ul>
  </section>
}

fn verdict(warning: Impact) -> Text {
  if warning.retraction is some(it) { return "Withdrawn by {it.author}: {it.reason}" }
  if warning.summary.status is :table_removed {
    return "Its table has been removed from the board."
  }

  if warning.summary.status is :cleared { return "Every day that it reaches has been rebuilt." }

  bad = warning.steps.filter(step => not step.bad.is_empty())
  reports = bad.count(step => step.kind is :report)
  tables = bad.count(step => step.kind is :table)
  var counts = List<Text>()
  if reports > 0 { counts.push(reports.with_noun("report", "reports")) }
  if tables > 0 { counts.push(tables.with_noun("table", "tables")) }
  "Still bad in {counts.join(" and ")}."
}

// Gives each table just this warning's bad days.
fn reached_tables(tables: [ListedTable], steps: [Step]) -> List<ListedTable> {
  tables.filter_map(table => {
    step = try steps.first_where(it => it.table_id == table.id)
    ListedTable { ..table, bad: step.bad }
  })
}
