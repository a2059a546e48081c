// How engineers list, change and remove tables.
import calls { Edit, Seen }
import unicode
import server/backend { Staff, Tx }
import ./catalog { Catalog, Table }
import ./history { Relink, Source }
import ./standing { Standing }
import ./state { Public, State }

export query details(_engineer: Staff, db: State, id: Text) -> Table { find(db.public(), id) }

// allow(mass-assignment): An engineer sets every field.
export mutation add(_engineer: Staff, edit db: State, edit tx: Tx, table: Table) -> Text {
  insert(edit db, edit tx, table)
}

pub fn insert(edit db: State, edit tx: Tx, table: Table) -> Text {
  claim if succeeds { db.can_be_built() }

  id = tx.new_id()
  check_fits(db.public(), id, table)
  db.tables.insert(id, table)
  _ = db.record(tx, id, table.name, :listed(sources_of(db.public(), table)))
  id
}

// allow(mass-assignment): An engineer sets every field.
export mutation update(
  _engineer: Staff,
  edit db: State,
  edit tx: Tx,
  id: Text,
  change: Edit<Table>,
  is_correction: Bool = false,
) -> Table {
  saved = find(db.public(), id)
  table = change.over(saved)
  check_fits(db.public(), id, table)
  if table.inputs == saved.inputs {
    db.tables.put(id, table)
  } else {
    change_inputs(edit db, tx, id, table, is_correction)
  }

  table
}

fn change_inputs(edit db: State, tx: Tx, id: Text, table: Table, is_correction: Bool) {
  before = Standing.of(db.public())
  db.tables.put(id, table)
  kept = if is_correction { Map() } else { before.days_lost_in(Standing.of(db.public())) }
  relink = Relink { sources: sources_of(db.public(), table), kept, is_correction }
  _ = db.record(tx, id, table.name, :relinked(relink))
}

// allow(mass-assignment): What was seen is only compared.
export mutation remove(_engineer: Staff, edit db: State, edit tx: Tx, id: Text, seen: Seen<Table>) {
  table = find(db.public(), id)
  seen.check_unchanged(table)
  check_is_unused(db.public(), id, table)
  db.tables.remove(id)
  _ = db.record(tx, id, table.name, :removed)
}

pub fn find(db: Public, id: Str) -> Table {
  db.tables.get(id)
    else fail calls.not_found("That table isn't on the board. It may have been removed.")
}

fn sources_of(db: Public, table: Table) -> List<Source> {
  table.inputs.map(input => Source { name: find(db, input.source_id).name, draw: input.draw })
}

fn check_fits(db: Public, id: Str, table: Table) {
  claim if succeeds {
    catalog.can_be_built(db.tables.contents().with_entry(id, table))
  }

  if db.tables.find(it => it.name, unicode.name_key(table.name)) is some((other_id, other))
      and other_id != id {
    fail calls.invalid("{other.name} is already listed.", field: "name")
  }

  check_inputs(db, table)
  var tables = db.tables.all().to_map()
  tables[id] = table
  if Catalog.of(tables) is none {
    fail calls.invalid("Those inputs make a loop, so {table.name} would be built from itself.")
  }
}

fn check_inputs(db: Public, table: Table) {
  for at, input in table.inputs {
    field = "inputs[{at}].source_id"
    if not db.tables.has(input.source_id) {
      fail calls.invalid("Choose a table that's on the board.", field: field)
    }

    is_repeated = table.inputs[..at].any(other => {
      other.row == input.row or (other.source_id == input.source_id and other.draw == input.draw)
    })

    if is_repeated {
      fail calls.invalid("That input is listed twice.", field: field)
    }
  }
}

fn check_is_unused(db: Public, id: Str, table: Table) {
  claim if succeeds {
    every other_id: Text { not catalog.draws_on(db.tables.contents(), other_id, id) }
  }

  for other in db.tables.all().values() {
    if other.inputs.any(input => input.source_id == id) {
      fail calls.invalid("{table.name} can't be removed while {other.name} draws on it.")
    }
  }
}
