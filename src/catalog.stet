// The tables that engineers have listed, in the order that they're built.
import json { Json }
import ../share/draws { Draw }
import ./lineage { Lineage, Link }

pub type TableName = Text
  where not it.is_blank() and it.char_count() <= 80, "Enter a name of up to 80 characters."

pub type Note = Text where it.char_count() <= 1_000, "Keep this to 1,000 characters."

// A report is a table that people read. Bad data passes through both in the same way.
pub type Kind = table | report

// `row` only tells a form's rows apart.
pub data Input { key row: Int, source_id: Text, draw: Draw = :daily }

pub type Inputs = List<Input> where it.size <= 100, "A table can have up to 100 inputs."

// An engineer sets all of this, and everyone may read it. Who did so is kept in the history.
pub data Table { name: TableName, kind: Kind = :table, description: Note = "", inputs: Inputs = [] }

pub Table is Json

pub type Catalog {
  // By id. A table comes after all of its inputs.
  pub readonly tables: Map<Text, Table>,
  pub readonly lineage: Lineage,
  positions: Map<Text, Size>,
}

// Returns none if a table is built from itself, or from one that isn't listed.
pub fn Catalog.of(take waiting: Map<Text, Table>) -> Catalog? {
  var catalog = Catalog { tables: Map(), lineage: Lineage(), positions: Map() }
  while waiting.size > 0 {
    placed = catalog.tables.size
    for id, table in waiting {
      links = catalog.links_of(table) else continue
      catalog.positions[id] = catalog.lineage.size()
      catalog.lineage.add(links)
      catalog.tables[id] = table
    }

    if catalog.tables.size == placed { return none }
    waiting.retain((id, _) => not catalog.tables.has(id))
  }

  catalog
}

// Returns the number that the lineage knows a table by.
pub fn Catalog.position(self, id: Str) -> Size? { @positions.get(id) }

// Returns none until all of the table's sources have been placed.
fn Catalog.links_of(self, table: Table) -> List<Link>? {
  var links = List<Link>()
  for input in table.inputs {
    links.push(Link { source: try @position(input.source_id), draw: input.draw })
  }

  links
}
