// How engineers list, change and remove tables.
import calls { Edit, Seen }
import unicode
import server/backend { Staff, Tx }
import ../share/days { Day, covers }
import ./catalog { Catalog, Table }
import ./history { Removal, Source }
import ./meaning
import ./relinks { ends_with_relink, has_all_marks }
import ./standing { Standing }
import ./state { Public, State }

export query details(_engineer: Staff, db: State, id: Text) -> Table { find(db.public(), id) }

// allow(mass-assignment): An engineer sets every field.
export mutation add(_engineer: Staff, edit db: State, edit tx: Tx, table: Table) -> Text {
  insert(edit db, edit tx, table)
}

pub fn insert(edit db: State, edit tx: Tx, table: Table) -> Text {
  claim if succeeds { db.can_be_built() }
  claim if succeeds and (old db).can_be_built() { db.loses_no_bad_days_since(old db) }

  id = tx.new_id()
  check_fits(db.public(), id, table)
  db.tables.insert(id, table)
  proof meaning.only_inputs_matter((old db).saved(), db.saved(), db.next_number())
  _ = db.record(tx, id, table.name, :listed(sources_of(db.public(), table)))
  id
}

// allow(mass-assignment): An engineer sets every field.
export mutation update(
  _engineer: Staff,
  edit db: State,
  edit tx: Tx,
  id: Text,
  change: Edit<Table>,
  is_correction: Bool = false,
) -> Table {
  // No day of any table loses a warning, unless it only came by a link that this calls a mistake.
  // One that a removed link had carried stays, whatever the links are now.
  claim if succeeds and (old db).can_be_built() { has_all_marks(db, old db, id, is_correction) }

  // A change of inputs is saved with exactly those of them that the new links alone would lose.
  claim if succeeds and (old db).tables.row(id)?.inputs != result.inputs {
    ends_with_relink(db, old db, id, is_correction)
  }

  saved = find(db.public(), id)
  table = change.over(saved)
  check_fits(db.public(), id, table)
  if table.inputs == saved.inputs {
    db.tables.put(id, table)
    proof meaning.only_inputs_matter((old db).saved(), db.saved(), db.next_number())
  } else if is_correction {
    relinks.correct_inputs(edit db, tx, id, table)
  } else {
    relinks.change_inputs(edit db, tx, id, table)
  }

  table
}

// allow(mass-assignment): What was seen is only compared.
export mutation remove(_engineer: Staff, edit db: State, edit tx: Tx, id: Text, seen: Seen<Table>) {
  // Its followers are left with exactly the days that were bad.
  claim if succeeds {
    number = (old db).next_number()
    db.history.row(number) is some(entry)
      and entry.table_id == id
      and entry.event is :removed(some(removal))
      and every day: Day {
        covers(removal.bad, day) == (old db).saved().is_bad(number, id, day)
      }
  }

  table = find(db.public(), id)
  seen.check_unchanged(table)
  check_is_unused(db.public(), id, table)
  removal = Removal { bad: Standing.of(db.public()).bad_days(id), old_input_ids: table.input_ids() }
  db.tables.remove(id)
  proof meaning.only_inputs_matter(db.saved(), (old db).saved(), db.next_number())
  _ = db.record(tx, id, table.name, :removed(removal))
}

pub fn find(db: Public, id: Str) -> Table {
  db.tables.get(id)
    else fail calls.not_found("That table isn't on the board. It may have been removed.")
}

pub fn sources_of(db: Public, table: Table) -> List<Source> {
  table.inputs.map(input => Source { name: find(db, input.source_id).name, draw: input.draw })
}

fn check_fits(db: Public, id: Str, table: Table) {
  claim if succeeds {
    catalog.can_be_built(db.tables.contents().with_entry(id, table))
  }

  // An earlier release may have saved a name that would now be refused.
  if db.tables.get(id)?.name != table.name { check_name(db, id, table.name) }
  check_inputs(db, table)
  var tables = db.tables.all().to_map()
  tables[id] = table
  if Catalog.of(tables) is none {
    fail calls.invalid("Those inputs make a loop, so {table.name} would be built from itself.")
  }
}

fn check_name(db: Public, id: Str, name: Str) {
  for letter in name.chars {
    if letter is '\n'..='\r' | '\u{85}' | '\u{2028}' | '\u{2029}' {
      fail calls.invalid("A name can't have a line break in it.", field: "name")
    }
  }

  look = look_of(name)
  for row in db.tables.all() {
    other = row.value()
    if row.key() != id and look_of(other.name) == look {
      fail calls.invalid("{other.name} is already listed.", field: "name")
    }
  }
}

// A screen leaves out some characters, and shows any run of spaces as one. `TableIndexes` says why
// the store's own check doesn't go this far.
fn look_of(name: Str) -> Text {
  var shown = Text("")
  for letter in name.chars {
    if not unicode.is_default_ignorable(letter) { shown.push_char(letter) }
  }

  unicode.name_key(unicode.words(shown).join(" "))
}

fn check_inputs(db: Public, table: Table) {
  for at, input in table.inputs {
    field = "inputs[{at}].source_id"
    if not db.tables.has(input.source_id) {
      fail calls.invalid("Choose a table that's on the board.", field: field)
    }

    is_repeated = table.inputs[..at].any(other => {
      other.row == input.row or (other.source_id == input.source_id and other.draw == input.draw)
    })

    if is_repeated {
      fail calls.invalid("That input is listed twice.", field: field)
    }
  }
}

fn check_is_unused(db: Public, id: Str, table: Table) {
  claim if succeeds {
    every other_id: Text { not catalog.draws_on(db.tables.contents(), other_id, id) }
  }

  for other in db.tables.all().values() {
    if other.inputs.any(input => input.source_id == id) {
      fail calls.invalid("{table.name} can't be removed while {other.name} draws on it.")
    }
  }
}
