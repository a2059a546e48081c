// The tables that engineers have listed, in the order that they're built.
import json { Json }
import ../share/draws { Draw }
import ./lineage { Lineage, Link }

pub type TableName = Text
  where not it.is_blank() and it.char_count() <= 80, "Enter a name of up to 80 characters."

pub type Note = Text where it.char_count() <= 1_000, "Keep this to 1,000 characters."

// A report is a table that people read. Bad data passes through both in the same way.
pub type Kind = table | report

// `row` only tells a form's rows apart.
pub data Input { key row: Int, source_id: Text, draw: Draw = :daily }

pub type Inputs = List<Input> where it.size <= 100, "A table can have up to 100 inputs."

// An engineer sets all of this, and everyone may read it. Who did so is kept in the history.
pub data Table { name: TableName, kind: Kind = :table, description: Note = "", inputs: Inputs = [] }

pub Table is Json

pub type Catalog {
  // By id. A table comes after all of its inputs.
  pub readonly tables: Map<Text, Table>,
  pub readonly lineage: Lineage,
  positions: Map<Text, Size>,
}
  claim @tables.size == @lineage.inputs.size
  // A table has the same position in `tables` and in the lineage.
  claim every id: Text { @positions.has(id) == @tables.has(id) }
  claim every id, at in @positions { at < @tables.size and @tables.entry_list()[at].key == id }
  // Its links there are exactly its inputs.
  claim every id, table in @tables {
    @positions.get(id) is some(at) and are_links_of(table, @lineage.inputs[at], @positions)
  }

// Returns none if a table is built from itself, or from one that isn't listed.
pub fn Catalog.of(take waiting: Map<Text, Table>) -> Catalog? {
  claim if result is some(made) {
    every id: Text { identical(made.tables.get(id), (old waiting).get(id)) }
  }

  var catalog = Catalog { tables: Map(), lineage: Lineage(), positions: Map() }
  while waiting.size > 0 {
    invariant every id: Text { not (catalog.tables.has(id) and waiting.has(id)) }
    invariant every id: Text {
      identical(
        (old waiting).get(id),
        if waiting.has(id) { waiting.get(id) } else { catalog.tables.get(id) },
      )
    }

    placed = catalog.tables.size
    catalog.place_ready(waiting)
    if catalog.tables.size == placed { return none }
    waiting.retain((id, _) => not catalog.tables.has(id))
  }

  catalog
}

// Places each waiting table whose sources have all been placed by the time that its turn comes.
fn Catalog.place_ready(edit self, waiting: Map<Text, Table>) {
  proved require every id: Text { not (@tables.has(id) and waiting.has(id)) }
  claim every id: Text {
    identical(@tables.get(id), (old @tables).get(id))
      or (waiting.has(id) and identical(@tables.get(id), waiting.get(id)))
  }

  for id, table in waiting {
    invariant every other: Text { not (@tables.has(other) and _rest.has(other)) }

    links = @links_of(table) else continue
    @place(id, table, links)
  }
}

fn Catalog.place(edit self, id: Text, table: Table, take links: List<Link>) {
  proved require not @tables.has(id) and are_links_of(table, links, @positions)
  claim @tables.size == old @tables.size + 1
  claim every other: Text {
    identical(@tables.get(other), if other == id { some(table) } else { (old @tables).get(other) })
  }

  @positions[id] = @lineage.size()
  @lineage.add(links)
  @tables[id] = table
}

// Returns the number that the lineage knows a table by.
pub fn Catalog.position(self, id: Str) -> Size? { @positions.get(id) }

// Returns none until all of the table's sources have been placed.
fn Catalog.links_of(self, table: Table) -> List<Link>? {
  claim (result is not none) == every input in table.inputs { @tables.has(input.source_id) }
  claim if result is some(found) { are_links_of(table, found, @positions) }

  var links = List<Link>()
  for input in table.inputs {
    links.push(Link { source: try @position(input.source_id), draw: input.draw })
  }

  links
}

spec fn are_links_of(table: Table, links: [Link], positions: Map<Text, Size>) -> Bool {
  links.size == table.inputs.size and every i in 0..links.size {
    positions.get(table.inputs[i].source_id) == links[i].source
      and table.inputs[i].draw == links[i].draw
  }
}
