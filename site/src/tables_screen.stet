// Every table and report that's listed.
import fields
import extra/data_table { DataTable }
import ../../share/days { Span }
import ../../src/account
import ../../src/board { ListedTable }
import ../../src/example
import ./dates
import ./layout { Shell }
import ./parts { FollowButton }

data Row {
  id: Text,
  name: Text,
  description: Text,
  kind: Text,
  status: Text,
  bad_days: Text,
  is_followed: Bool,
}

Row is fields.Fields

fn row_of(table: ListedTable) -> Row {
  Row {
    id: table.id,
    name: table.name,
    description: table.description,
    kind: if table.kind is :report { "Report" } else { "Table" },
    status: if table.bad.is_empty() { "Clean" } else { "Affected" },
    bad_days: dates.describe(table.bad),
    is_followed: table.is_followed,
  }
}

view TablesScreen() at "/tables" in Shell {
  live board = await Server.board.current()

  <title>"Tables and reports"</title>
  <header>
    <hgroup>
      <h1>"Tables and reports"</h1>
      <p>"Follow the ones that you rely on."</p>
    </hgroup>
    if @board.may_change {
      <a class="button primary" href="/tables/new">"Add a table"</a>
    }
  </header>
  if @board.tables.is_empty() {
    <EmptyBoard/>
  } else {
    <TableList rows={@board.tables.map(row_of)}/>
  }
}

view TableList(rows: List<Row>) {
  live columns = [
    data_table.column("name", "Name", cell_class: "wrap", also_shows: ["description"]),
    data_table.column("kind", "Kind", filter: true),
    data_table.column("status", "Status", filter: true),
    data_table.column("bad_days", "Bad days", sortable: false, cell_class: "wrap"),
    data_table.actions_column("Follow", width: 140),
  ]
  live list = data_table.table(rows, row => row.id, @columns, default_sort: "name")

  <DataTable table={@list} label="Tables and reports">
    view cell(row, field) {
      match field {
        "name" => <div class="titled">
          <a href="/tables/{row.id}">{row.name}</a><small>{row.description}</small>
        </div>
        "status" => <span
          class="status"
          class.success={row.bad_days.is_empty()}
          class.danger={not row.bad_days.is_empty()}
        >
          {row.status}
        </span>
        "actions" => <FollowButton id={row.id} name={row.name} is_followed={row.is_followed}/>
        else => "{@list.cell_text(row, field)}"
      }
    }
  </DataTable>
}

pub view EmptyBoard() {
  live is_admin = Server.account.is_admin()

  <div class="empty">
    <p>"No tables are listed yet."</p>
    if @is_admin == true {
      <button on.click={await Server.example.load()}>"Load an example"</button>
    }
  </div>
}
