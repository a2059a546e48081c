// Every table and report that's listed.
import ../../src/board
import ./layout { Shell }

view TablesScreen() at "/" in Shell {
  live board = await Server.board.current()

  <title>"Tables"</title>
  <h1>"Tables and reports"</h1>
  if @board.tables.is_empty() { <p class="empty">"No tables are listed yet."</p> }
  <ul class="list">
    for table in @board.tables { <li>{table.name}</li> }
  </ul>
}
