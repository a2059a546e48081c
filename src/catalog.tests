// Each table's id is its name.
import ./helpers/rows { table_of }

fn order_of(tables: [Table]) -> List<Text>? {
  Catalog.of(Map.of(tables, table => (Text(table.name), copy table)))?.tables.keys()
}

test "a table comes after its inputs, whichever was listed first" {
  tables = [
    table_of("c", [("a", :daily), ("b", :monthly)]),
    table_of("b", [("a", :daily)]),
    table_of("a"),
  ]

  expect order_of(tables)?.join(" ") == "a b c"
}

test "there's no order if the links make a loop, or lead nowhere" {
  expect order_of([
    table_of("a", [(each("a", "b", "gone"), :daily)]),
    table_of("b", [("a", :daily)]),
  ]) is none
}
