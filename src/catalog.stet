// The tables that engineers have listed, in the order that they're built.
part proofs/catalog

import json { Json }
import ../share/draws { Draw }
import ./lineage { Lineage, Link }

pub type TableName = Text
  where not it.is_blank() and it.char_count() <= 80, "Enter a name of up to 80 characters."

pub type Note = Text where it.char_count() <= 1_000, "Keep this to 1,000 characters."

// A report is a table that people read. Bad data passes through both in the same way.
pub type Kind = table | report

// `row` only tells a form's rows apart.
pub data Input { key row: Int, source_id: Text, draw: Draw = :daily }

pub type Inputs = List<Input> where it.size <= 100, "A table can have up to 100 inputs."

// An engineer sets all of this, and everyone may read it. The history says who set its inputs.
pub data Table { name: TableName, kind: Kind = :table, description: Note = "", inputs: Inputs = [] }

pub Table is Json

pub fn Table.input_ids(self) -> List<Text> { @inputs.map(input => input.source_id) }

// Says whether it draws on the same table in the same way, in whichever row.
pub fn Table.has_link(self, link: Input) -> Bool {
  @inputs.any(input => input.source_id == link.source_id and input.draw == link.draw)
}

pub fn Table.keeping_links_of(self, other: Table) -> Table {
  Table { ..self, inputs: @inputs.filter(input => other.has_link(input)) }
}

pub type Catalog {
  // By id. A table comes after all of its inputs.
  pub readonly tables: Map<Text, Table>,
  pub readonly lineage: Lineage,
  positions: Map<Text, Size>,
}
  claim @tables.size == @lineage.inputs.size
  // A table has the same position in `tables` and in the lineage.
  claim every id: Text { @positions.has(id) == @tables.has(id) }
  claim every id, at in @positions { at < @tables.size and @tables.entry_list()[at].key == id }
  // Its links there are exactly its inputs.
  claim every id, table in @tables {
    @positions.get(id) is some(at) and are_links_of(table, @lineage.inputs[at], @positions)
  }

// Returns none if a table is built from itself, or from one that isn't listed.
pub fn Catalog.of(take waiting: Map<Text, Table>) -> Catalog? {
  claim terminates
  claim (result is not none) == can_be_built(SpecMap.of(old waiting))
  claim if result is some(made) { made.lists(SpecMap.of(old waiting)) }

  var catalog = Catalog { tables: Map(), lineage: Lineage(), positions: Map() }
  while waiting.size > 0 {
    invariant every id: Text { not (catalog.tables.has(id) and waiting.has(id)) }
    invariant every id: Text {
      identical(
        (old waiting).get(id),
        if waiting.has(id) { waiting.get(id) } else { catalog.tables.get(id) },
      )
    }

    decreases waiting.size

    placed = catalog.tables.size
    catalog.place_ready(waiting)
    if catalog.tables.size == placed {
      proof none_can_be_first(SpecMap.of(old waiting), waiting)
      return none
    }

    prove waiting.entry_list().count(entry => not catalog.tables.has(entry.key)) < waiting.size
    spec had = waiting
    waiting.retain((id, _) => not catalog.tables.has(id))
    prove waiting.size < had.size
  }

  prove is_build_order(SpecMap.of(old waiting), catalog.positions)
  catalog
}

// Places each waiting table whose sources have all been placed by the time that its turn comes.
fn Catalog.place_ready(edit self, waiting: Map<Text, Table>) {
  proved require every id: Text { not (@tables.has(id) and waiting.has(id)) }
  claim every id: Text {
    identical(@tables.get(id), (old @tables).get(id))
      or (waiting.has(id) and identical(@tables.get(id), waiting.get(id)))
  }

  claim @tables.size >= old @tables.size
  claim if @tables.size == old @tables.size {
    every _, table in waiting {
      any input in table.inputs { not (old @tables).has(input.source_id) }
    }
  } else {
    any id, _ in waiting { @tables.has(id) }
  }

  for id, table in waiting {
    links = @links_of(table) else continue
    @place(id, table, links)
  }
}

fn Catalog.place(edit self, id: Text, table: Table, take links: List<Link>) {
  proved require not @tables.has(id) and are_links_of(table, links, @positions)
  claim @tables.size == old @tables.size + 1
  claim every other: Text {
    identical(@tables.get(other), if other == id { some(table) } else { (old @tables).get(other) })
  }

  @positions[id] = @lineage.size()
  @lineage.add(links)
  @tables[id] = table
}

// Returns the number that the lineage knows a table by.
pub fn Catalog.position(self, id: Str) -> Size? { @positions.get(id) }

// Returns these ids, and those of all that they're built from.
pub fn Catalog.upstream(self, ids: [Text]) -> Set<Text> {
  var found = Set.of(ids)
  for id in reverse @tables.keys() {
    if found.has(id) { found.extend(@tables[id].input_ids()) }
  }

  found
}

// Returns this id, and those of all that's built from it.
pub fn Catalog.downstream(self, id: Text) -> Set<Text> {
  var found = Set.of([id])
  for other_id, table in @tables {
    if table.inputs.any(input => found.has(input.source_id)) { found.add(other_id) }
  }

  found
}

// Returns none until all of the table's sources have been placed.
fn Catalog.links_of(self, table: Table) -> List<Link>? {
  claim (result is not none) == every input in table.inputs { @tables.has(input.source_id) }
  claim if result is some(found) { are_links_of(table, found, @positions) }

  var links = List<Link>()
  for input in table.inputs {
    links.push(Link { source: try @position(input.source_id), draw: input.draw })
  }

  links
}

// ## What the claims mean

// The listed tables, by id.
pub type Listing = SpecMap<Text, Table>

pub spec fn Catalog.lists(self, tables: Listing) -> Bool {
  every id: Text { identical(@tables.get(id), tables.get(id)) }
}

// Says whether there's some order in which each table comes after all of its inputs.
pub spec fn can_be_built(tables: Listing) -> Bool {
  opaque

  any ranks: Map<Text, Size> { is_build_order(tables, ranks) }
}

pub spec fn is_build_order(tables: Listing, ranks: Map<Text, Size>) -> Bool {
  every id: Text {
    if tables.get(id) is some(table) {
      every input in table.inputs {
        tables.has(input.source_id) and rank(ranks, input.source_id) < rank(ranks, id)
      }
    }
  }
}

spec fn rank(ranks: Map<Text, Size>, id: Text) -> Size { ranks.get(id) else 0 }

spec fn are_links_of(table: Table, links: [Link], positions: Map<Text, Size>) -> Bool {
  links.size == table.inputs.size and every i in 0..links.size {
    positions.get(table.inputs[i].source_id) == links[i].source
      and table.inputs[i].draw == links[i].draw
  }
}

// Follow inputs from a table for as long as you like, and you never come back to it.
pub proof fn no_table_is_built_from_itself(tables: Listing, path: [Text]) {
  require can_be_built(tables)
  require every i in 1..path.size { draws_on(tables, path[i - 1], path[i]) }
  claim every i in 1..path.size { tables.has(path[i]) and path[i] != path[0] }

  prove every ranks: Map<Text, Size> {
    if is_build_order(tables, ranks) {
      every i in 1..path.size { rank(ranks, path[i]) < rank(ranks, path[0]) }
    }
  }
}

pub spec fn draws_on(tables: Listing, id: Text, source_id: Text) -> Bool {
  tables.get(id) is some(table) and any input in table.inputs { input.source_id == source_id }
}
