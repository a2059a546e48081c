// One table or report: which of its days are bad, and why.
import ../../src/board { ListedTable }
import ./calendar { Calendar }
import ./dates
import ./diagram { Diagram }
import ./history_screen { History }
import ./layout { Shell }
import ./links
import ./parts { Causes, FollowButton, KindIcon, MissingTable }

view TableScreen(id: Text) at "/tables/{id}" in Shell {
  live board = await Server.board.current()

  if links.find(@board.tables, id) is some(table) {
    <title>{table.name}</title>
    <header>
      <hgroup>
        <h1 class="with-icon"><KindIcon kind={table.kind}/>{table.name}</h1>
        <p>{table.description}</p>
      </hgroup>
      <FollowButton id={id} name={table.name} is_followed={table.is_followed}/>
      if @board.may_change {
        <a class="button" href="/tables/{id}/edit">"Edit"</a>
        <a class="button primary" href="/tables/{id}/warn">"Post a warning"</a>
      }
    </header>
    <BadDays table={table} tables={@board.tables} may_rebuild={@board.may_change}/>
    <section>
      <h2>"Upstream and downstream"</h2>
      <Diagram tables={links.around(@board.tables, id)} current_id={id}/>
    </section>
    <section><h2>"History"</h2><History key={id} table_id={id}/></section>
  } else {
    <MissingTable/>
  }
}

view BadDays(table: ListedTable, tables: [ListedTable], may_rebuild: Bool) {
  if table.bad.is_empty() {
    <p class="alert success verdict">"No day is known to be bad."</p>
  } else {
    <div class="alert danger verdict">
      <p>
        "Don't rely on {dates.count_text(table.bad)}: " <strong>{dates.describe(table.bad)}</strong>
      </p>
      if may_rebuild {
        <a class="button" href="/tables/{table.id}/rebuild">"Record a rebuild"</a>
      }
    </div>
    <div class="columns">
      <section><h2>"When"</h2><Calendar table={table}/></section>
      <section><h2>"Why"</h2><Causes table={table} tables={tables}/></section>
    </div>
  }
}
