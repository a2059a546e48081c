// Lemmas about the definitions in meaning.stet.
part of meaning

// A catalog's lineage has the same paths as the tables that it was made from.
pub proof fn lineage_has_the_same_paths(
  made: Catalog,
  tables: Listing,
  origin_id: Text,
  origin: Size,
  warned: Span,
) {
  require made.lists(tables) and made.position(origin_id) == origin
  claim every id: Text {
    every day: Day {
      if made.position(id) is some(at) {
        made.lineage.reaches(origin, warned, at, day) == reaches(tables, origin_id, warned, id, day)
      }
    }
  } by {
    if made.position(id) is some(at) {
      prove every steps: Size {
        if reaches_within(tables, origin_id, warned, id, day, steps) {
          made.lineage.reaches(origin, warned, at, day)
        }
      } by {
        same_paths_within(made, tables, origin_id, origin, warned, id, at, day, steps)
      }

      same_paths_within(made, tables, origin_id, origin, warned, id, at, day, at)
    }
  }
}

// A path to the table at position `at` has at most that many steps.
proof fn same_paths_within(
  made: Catalog,
  tables: Listing,
  origin_id: Text,
  origin: Size,
  warned: Span,
  id: Text,
  at: Size,
  day: Day,
  steps: Size,
) {
  require made.lists(tables) and made.position(origin_id) == origin and made.position(id) == at
  claim if reaches_within(tables, origin_id, warned, id, day, steps) {
    made.lineage.reaches(origin, warned, at, day)
  }

  claim if steps >= at and made.lineage.reaches(origin, warned, at, day) {
    reaches_within(tables, origin_id, warned, id, day, steps)
  }

  decreases at

  (inputs, links) = (made.tables[id].inputs, made.lineage.inputs[at])
  prove (id == origin_id) == (at == origin)
  if steps > 0 {
    prove every i in 0..links.size {
      every input_day: Day {
        in_tables =
          reaches_within(tables, origin_id, warned, inputs[i].source_id, input_day, steps - 1)
        in_lineage = made.lineage.reaches(origin, warned, links[i].source, input_day)
        in_tables == in_lineage or (in_lineage and steps < at)
      }
    } by {
      same_paths_within(
        made,
        tables,
        origin_id,
        origin,
        warned,
        inputs[i].source_id,
        links[i].source,
        input_day,
        steps - 1,
      )
    }
  }
}

// Each entry adds the marks that it brings, and takes away those that it lifts.
pub proof fn after_one_entry(saved: Saved, number: Int) {
  require number < Int.max_value()
  claim every id: Text {
    every day: Day {
      every warning: Int {
        saved.is_marked(number + 1, id, day, warning)
          == (saved.brings(number, id, day, warning)
            or (saved.is_marked(number, id, day, warning)
              and not saved.lifts(number, id, day, warning)))
      }
    }
  }
}

pub proof fn nothing_changes_between_entries(saved: Saved, from: Int, end: Int) {
  require from <= end and every number: Int {
    if from <= number < end { not saved.history.has(number) }
  }

  claim every id: Text {
    every day: Day {
      every warning: Int {
        saved.is_marked(end, id, day, warning) == saved.is_marked(from, id, day, warning)
      }
    }
  }
}

pub proof fn a_removed_table_reaches_nothing(tables: Listing, origin_id: Text, warned: Span) {
  require not tables.has(origin_id)
  claim every id: Text {
    every day: Day { not reaches(tables, origin_id, warned, id, day) }
  }

  prove every steps: Size {
    every id: Text {
      every day: Day {
        not reaches_within(tables, origin_id, warned, id, day, steps)
      }
    }
  } by {
    reaches_nothing_within(tables, origin_id, warned, steps)
  }
}

proof fn reaches_nothing_within(tables: Listing, origin_id: Text, warned: Span, steps: Size) {
  require not tables.has(origin_id)
  claim every id: Text {
    every day: Day {
      not reaches_within(tables, origin_id, warned, id, day, steps)
    }
  }

  if steps > 0 { reaches_nothing_within(tables, origin_id, warned, steps - 1) }
}

// What was bad at some moment doesn't depend on the entries that came later.
pub proof fn the_past_is_fixed(saved: Saved, other: Saved, end: Int) {
  require saved.is_same_before(other, end)
  claim every id: Text {
    every day: Day {
      every warning: Int {
        saved.is_marked(end, id, day, warning) == other.is_marked(end, id, day, warning)
      }
    }
  }

  claim every id: Text {
    every day: Day { saved.is_bad(end, id, day) == other.is_bad(end, id, day) }
  }

  claim every id: Text {
    every day: Day {
      saved.has_bad_input(end, id, day) == other.has_bad_input(end, id, day)
    }
  }

  decreases end - Int.min_value()

  if end > Int.min_value() { the_past_is_fixed(saved, other, end - 1) }
}

pub proof fn entries_stay_truthful(saved: Saved, other: Saved, end: Int) {
  require saved.is_same_before(other, end)
  claim every number: Int {
    if number < end and saved.is_truthful(number) { other.is_truthful(number) }
  } by {
    the_past_is_fixed(saved, other, number)
  }
}
