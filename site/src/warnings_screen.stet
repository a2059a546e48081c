// Every warning that has been posted.
import fields
import extra/data_table { DataTable }
import widgets/relative_time { RelativeTime }
import ../../src/board
import ../../src/impact { Status, Summary }
import ./dates
import ./layout { Shell }
import ./warning_forms { PostWarningButton }

data Row {
  number: Int,
  title: Text,
  source: Text,
  days: Text,
  status: Text,
  bad_tables: Int,
  author: Text,
  at: Moment,
}

Row is fields.Fields

table status_text(status: Status) -> Str {
  :open          => "Open"
  :cleared       => "Cleared"
  :withdrawn     => "Withdrawn"
  :table_removed => "Table removed"
}

fn row_of(warning: Summary) -> Row {
  Summary { number, title, bad_tables, author, at, .. } = warning
  (days, status) = (dates.describe([warning.days]), status_text(warning.status))
  Row { number, title, source: warning.table_name, days, status, bad_tables, author, at }
}

view WarningsScreen() at "/warnings" in Shell {
  live warnings = await Server.impact.list()
  live board = await Server.board.current()

  <title>"Warnings"</title>
  <header>
    <hgroup>
      <h1>"Warnings"</h1>
      <p>"A warning stays open until every day that it reaches has been rebuilt."</p>
    </hgroup>
    if @board.may_change and not @board.tables.is_empty() {
      <PostWarningButton choices={@board.tables}/>
    }
  </header>
  if @warnings.is_empty() {
    <p class="empty">"Nobody has posted a warning."</p>
  } else {
    <WarningList rows={@warnings.map(row_of)}/>
  }
}

view WarningList(rows: List<Row>) {
  live columns = [
    data_table.column("title", "Warning", cell_class: "wrap"),
    data_table.column("source", "Table", filter: true),
    data_table.column("days", "Days", sortable: false),
    data_table.column("status", "Status", filter: true),
    data_table.column("bad_tables", "To rebuild"),
    data_table.column("at", "Posted", also_shows: ["author"]),
  ]
  live list = data_table.table(rows, row => "{row.number}", @columns)

  <DataTable table={@list} label="Warnings">
    view cell(row, field) {
      match field {
        "title" => <div class="titled"><a href="/warnings/{row.number}">{row.title}</a></div>
        "status" => <span class="badge" class.danger={row.bad_tables > 0}>{row.status}</span>
        "at" => <div class="titled">
          <RelativeTime at={row.at} is_past={true}/><small>{row.author}</small>
        </div>
        else => "{@list.cell_text(row, field)}"
      }
    }
  </DataTable>
}
