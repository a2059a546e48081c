// The diagram of the whole board, or of the part that matters to the reader.
import widgets/tabs
import ../../src/board { ListedTable }
import ./diagram { Diagram }
import ./layout { Shell }
import ./links

table Scope  | label: Str          | if_empty: Str {
  everything | "Everything"        | "No tables are listed yet."
  mine       | "Behind my reports" | "You don't follow any reports yet."
  bad        | "Only bad data"     | "No table has a bad day."
}

fn Scope.narrow(self, tables: [ListedTable]) -> List<ListedTable> {
  match self {
    :everything => tables
    :bad => tables.filter(table => not table.bad.is_empty())
    :mine => {
      ids = links.upstream(tables, tables.filter(table => table.is_followed).map(table => table.id))
      tables.filter(table => ids.has(table.id))
    }
  }
}

view DiagramScreen(edit show: Scope = :everything) at "/diagram" in Shell {
  live board = await Server.board.current()
  live shown = @show.narrow(@board.tables)

  <title>"Diagram"</title>
  <header>
    <hgroup>
      <h1>"Diagram"</h1>
      <p>"What's built from what, and where bad data has got to. Reports have round corners."</p>
    </hgroup>
  </header>
  <tabs.Tabs
    id="scope"
    aria-label="What to show"
    items={Scope.all}
    selected={@show}
    on.select={@show = value}
  >
    view label(scope) { {scope.label} }
  </tabs.Tabs>
  <tabs.Panel id="scope">
    if @shown.is_empty() {
      <p class="empty">{@show.if_empty}</p>
    } else {
      <Diagram key={@show} tables={@shown}/>
    }
  </tabs.Panel>
}
