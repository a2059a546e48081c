// Lemmas about the definitions in meaning.stet.
part of meaning

// A catalog's lineage has the same paths as the tables that it was made from.
pub proof fn lineage_has_the_same_paths(
  made: Catalog,
  tables: Listing,
  origin_id: Text,
  origin: Size,
  warned: Span,
) {
  require made.lists(tables) and made.position(origin_id) == origin
  claim every id: Text {
    every day: Day {
      if made.position(id) is some(at) {
        made.lineage.reaches(origin, warned, at, day) == reaches(tables, origin_id, warned, id, day)
      }
    }
  } by {
    if made.position(id) is some(at) {
      prove every steps: Size {
        if reaches_within(tables, origin_id, warned, id, day, steps) {
          made.lineage.reaches(origin, warned, at, day)
        }
      } by {
        same_paths_within(made, tables, origin_id, origin, warned, id, at, day, steps)
      }

      same_paths_within(made, tables, origin_id, origin, warned, id, at, day, at)
    }
  }
}

// A path to the table at position `at` has at most that many steps.
proof fn same_paths_within(
  made: Catalog,
  tables: Listing,
  origin_id: Text,
  origin: Size,
  warned: Span,
  id: Text,
  at: Size,
  day: Day,
  steps: Size,
) {
  require made.lists(tables) and made.position(origin_id) == origin and made.position(id) == at
  claim if reaches_within(tables, origin_id, warned, id, day, steps) {
    made.lineage.reaches(origin, warned, at, day)
  }

  claim if steps >= at and made.lineage.reaches(origin, warned, at, day) {
    reaches_within(tables, origin_id, warned, id, day, steps)
  }

  decreases at

  (inputs, links) = (made.tables[id].inputs, made.lineage.inputs[at])
  prove (id == origin_id) == (at == origin)
  if steps > 0 {
    prove every i in 0..links.size {
      every input_day: Day {
        in_tables =
          reaches_within(tables, origin_id, warned, inputs[i].source_id, input_day, steps - 1)
        in_lineage = made.lineage.reaches(origin, warned, links[i].source, input_day)
        in_tables == in_lineage or (in_lineage and steps < at)
      }
    } by {
      same_paths_within(
        made,
        tables,
        origin_id,
        origin,
        warned,
        inputs[i].source_id,
        links[i].source,
        input_day,
        steps - 1,
      )
    }
  }
}

pub spec fn are_by_position(made: Catalog, origins: TableDays, starts: [List<Span>]) -> Bool {
  starts.size == made.lineage.inputs.size and every id: Text {
    if made.position(id) is some(at) {
      every day: Day { covers(starts[at], day) == has_day(origins, id, day) }
    }
  }
}

// The same goes for the paths from several tables at once.
pub proof fn lineage_has_the_same_paths_from(
  made: Catalog,
  tables: Listing,
  origins: TableDays,
  starts: [List<Span>],
) {
  require made.lists(tables) and are_by_position(made, origins, starts)
  claim every id: Text {
    every day: Day {
      if made.position(id) is some(at) {
        made.lineage.reaches_from(starts, at, day) == reaches_from(tables, origins, id, day)
      }
    }
  } by {
    if made.position(id) is some(at) {
      made.lineage.each_path_has_one_start(starts, at, day)
      prove every origin_id: Text {
        every warned: Span {
          reaches(tables, origin_id, warned, id, day)
            == (made.position(origin_id) is some(origin)
              and made.lineage.reaches(origin, warned, at, day))
        }
      } by {
        if made.position(origin_id) is some(origin) {
          lineage_has_the_same_paths(made, tables, origin_id, origin, warned)
        } else {
          a_removed_table_reaches_nothing(tables, origin_id, warned)
        }
      }

      made.each_position_has_a_table()
    }
  }
}

// Each entry adds the marks that it brings, and takes away those that it lifts.
pub proof fn after_one_entry(saved: Saved, number: Int) {
  require number < Int.max_value()
  claim every id: Text {
    every day: Day {
      every warning: Int {
        saved.is_marked(number + 1, id, day, warning)
          == (saved.brings(number, id, day, warning)
            or (saved.is_marked(number, id, day, warning)
              and not saved.lifts(number, id, day, warning)))
      }
    }
  }
}

// If a change of inputs keeps a day that was marked by the old links, it's marked by the new.
pub proof fn kept_days_are_marked(earlier: Saved, saved: Saved, number: Int) {
  require number < Int.max_value() and every other: Int {
    if other < number {
      identical(earlier.history.get(other), saved.history.get(other))
    }
  }

  claim every id: Text {
    every day: Day {
      every warning: Int {
        if saved.history.get(number)?.event is some(:relinked(relink))
            and includes(relink.kept, id, day, warning)
            and saved.tables.has(id)
            and earlier.is_marked(number, id, day, warning) {
          saved.is_marked(number + 1, id, day, warning)
        }
      }
    }
  } by {
    prove saved.tables.has(id)
      == reaches_within(saved.tables, id, Span { first: day, last: day }, id, day, 0)
    after_one_entry(saved, number)
  }
}

// A carried day needs no link.
pub proof fn carried_days_are_marked(earlier: Saved, real: Saved, end: Int) {
  require real.counts_carried and identical(real.history, earlier.history)
  claim every id: Text {
    every day: Day {
      every warning: Int {
        if real.tables.has(id) and earlier.is_still_carried(end, id, day, warning) {
          real.is_marked(end, id, day, warning)
        }
      }
    }
  }
}

pub proof fn nothing_changes_between_entries(saved: Saved, from: Int, end: Int) {
  require from <= end and every number: Int {
    if from <= number < end { not saved.history.has(number) }
  }

  claim every id: Text {
    every day: Day {
      every warning: Int {
        saved.is_marked(end, id, day, warning) == saved.is_marked(from, id, day, warning)
      }
    }
  }
}

pub proof fn a_removed_table_reaches_nothing(tables: Listing, origin_id: Text, warned: Span) {
  require not tables.has(origin_id)
  claim every id: Text {
    every day: Day { not reaches(tables, origin_id, warned, id, day) }
  }

  prove every steps: Size {
    every id: Text {
      every day: Day {
        not reaches_within(tables, origin_id, warned, id, day, steps)
      }
    }
  } by {
    reaches_nothing_within(tables, origin_id, warned, steps)
  }
}

proof fn reaches_nothing_within(tables: Listing, origin_id: Text, warned: Span, steps: Size) {
  require not tables.has(origin_id)
  claim every id: Text {
    every day: Day {
      not reaches_within(tables, origin_id, warned, id, day, steps)
    }
  }

  if steps > 0 { reaches_nothing_within(tables, origin_id, warned, steps - 1) }
}

// What was bad at some moment doesn't depend on the entries that came later.
pub proof fn the_past_is_fixed(saved: Saved, other: Saved, end: Int) {
  require saved.is_same_before(other, end)
  claim every id: Text {
    every day: Day {
      every warning: Int {
        saved.is_marked(end, id, day, warning) == other.is_marked(end, id, day, warning)
      }
    }
  }

  claim every id: Text {
    every day: Day { saved.is_bad(end, id, day) == other.is_bad(end, id, day) }
  }

  claim every id: Text {
    every day: Day {
      saved.has_bad_input(end, id, day) == other.has_bad_input(end, id, day)
    }
  }

  decreases end - Int.min_value()

  if end > Int.min_value() {
    the_past_is_fixed(saved, other, end - 1)
    after_one_entry(saved, end - 1)  // The induction goes an entry at a time,
    after_one_entry(other, end - 1)  // in both histories.
    if saved.history.get(end - 1)?.event is some(:taken_back(it)) and it.rebuild < end - 1 {
      the_past_is_fixed(saved, other, it.rebuild)
      clears_the_same(saved, other, it.rebuild)
    }

    prove every id: Text {
      every day: Day {
        every warning: Int {
          saved.brings(end - 1, id, day, warning) == other.brings(end - 1, id, day, warning)
            and saved.lifts(end - 1, id, day, warning) == other.lifts(end - 1, id, day, warning)
        }
      }
    }
  }
}

// If two histories agree up to a rebuild, it clears the same days in each.
pub proof fn clears_the_same(saved: Saved, other: Saved, number: Int) {
  require saved.has_links_of(other)
  require identical(saved.history.get(number), other.history.get(number))
  require every id: Text {
    every day: Day {
      saved.has_bad_input(number, id, day) == other.has_bad_input(number, id, day)
        and every warning: Int {
          saved.is_marked(number, id, day, warning) == other.is_marked(number, id, day, warning)
        }
    }
  }

  claim every id: Text {
    every day: Day {
      every warning: Int {
        saved.clears(number, id, day, warning) == other.clears(number, id, day, warning)
      }
    }
  }

  claim every id: Text {
    every day: Day {
      every warning: Int {
        saved.reaches_from_cleared(number, id, day, warning)
          == other.reaches_from_cleared(number, id, day, warning)
      }
    }
  }
}

// A day is only marked by a warning that has been posted, and only in a table that's listed.
pub proof fn marks_are_real(saved: Saved, end: Int) {
  claim every id: Text {
    every day: Day {
      every warning: Int {
        if saved.is_marked(end, id, day, warning) {
          saved.is_warning(end, warning) and saved.tables.has(id)
        }
      }
    }
  }
}

pub proof fn entries_stay_truthful(saved: Saved, other: Saved, end: Int) {
  require saved.is_same_before(other, end)
  claim every number: Int {
    if number < end and saved.is_truthful(number) { other.is_truthful(number) }
  } by {
    the_past_is_fixed(saved, other, number)
  }
}

// Says whether each of `some_tables` is in `tables` too, with the same inputs, and draws only on
// others of them.
pub spec fn is_part_of(some_tables: Listing, tables: Listing) -> Bool {
  every id: Text {
    if some_tables.get(id) is some(table) {
      tables.get(id) is some(same)
        and identical(same.inputs, table.inputs)
        and every input in table.inputs { some_tables.has(input.source_id) }
    }
  }
}

// A table's bad days don't depend on the tables that it isn't built from.
pub proof fn only_inputs_matter(part: Saved, whole: Saved, end: Int) {
  spec is_part = is_part_of(part.tables, whole.tables)
    and identical(part.history, whole.history)
    and not part.counts_carried
    and not whole.counts_carried
  claim if is_part { has_the_same_marks(part, whole, end) }

  decreases end - Int.min_value()

  if is_part and end > Int.min_value() {
    only_inputs_matter(part, whole, end - 1)
    a_part_has_the_same_paths(part.tables, whole.tables)
    after_one_entry(part, end - 1)   // The induction goes an entry at a time,
    after_one_entry(whole, end - 1)  // on both boards.
    if part.history.get(end - 1)?.event is some(:taken_back(it)) and it.rebuild < end - 1 {
      only_inputs_matter(part, whole, it.rebuild)
      only_inputs_matter(part, whole, it.rebuild + 1)
      a_part_has_the_same_take_backs(part, whole, it.rebuild)
    }

    prove every id: Text {
      every day: Day {
        if part.tables.has(id) {
          part.is_bad(end - 1, id, day) == whole.is_bad(end - 1, id, day)
        }
      }
    }

    prove every id: Text {
      every day: Day {
        if part.tables.has(id) {
          part.has_bad_input(end - 1, id, day) == whole.has_bad_input(end - 1, id, day)
        }
      }
    }

    prove every id: Text {
      every day: Day {
        every warning: Int {
          if part.tables.has(id) {
            part.brings(end - 1, id, day, warning) == whole.brings(end - 1, id, day, warning)
              and part.lifts(end - 1, id, day, warning) == whole.lifts(end - 1, id, day, warning)
          }
        }
      }
    }
  }
}

pub spec fn has_the_same_marks(part: Saved, whole: Saved, end: Int) -> Bool {
  every id: Text {
    every day: Day {
      every warning: Int {
        if part.tables.has(id) {
          part.is_marked(end, id, day, warning) == whole.is_marked(end, id, day, warning)
        }
      }
    }
  }
}

proof fn a_part_has_the_same_take_backs(part: Saved, whole: Saved, rebuild: Int) {
  require is_part_of(part.tables, whole.tables)
    and identical(part.history, whole.history)
    and not part.counts_carried
    and not whole.counts_carried
  require rebuild < Int.max_value()
  require has_the_same_marks(part, whole, rebuild) and has_the_same_marks(part, whole, rebuild + 1)
  claim every id: Text {
    every day: Day {
      every warning: Int {
        if part.tables.has(id) {
          part.reaches_from_cleared(rebuild, id, day, warning)
            == whole.reaches_from_cleared(rebuild, id, day, warning)
        }
      }
    }
  }

  after_one_entry(part, rebuild)
  after_one_entry(whole, rebuild)
  a_part_has_the_same_paths(part.tables, whole.tables)
  prove every origin_id: Text {
    every warned: Span {
      every id: Text {
        every day: Day {
          part.tables.has(origin_id) or not reaches(part.tables, origin_id, warned, id, day)
        }
      }
    }
  } by {
    if not part.tables.has(origin_id) {
      a_removed_table_reaches_nothing(part.tables, origin_id, warned)
    }
  }
}

proof fn a_part_has_the_same_paths(part: Listing, whole: Listing) {
  require is_part_of(part, whole)
  claim every origin_id: Text {
    every warned: Span {
      every id: Text {
        every day: Day {
          if part.has(id) {
            reaches(part, origin_id, warned, id, day) == reaches(whole, origin_id, warned, id, day)
          }
        }
      }
    }
  } by {
    prove every steps: Size {
      if part.has(id) {
        reaches_within(part, origin_id, warned, id, day, steps)
          == reaches_within(whole, origin_id, warned, id, day, steps)
      }
    } by {
      a_part_has_the_same_paths_within(part, whole, origin_id, warned, steps)
    }
  }
}

proof fn a_part_has_the_same_paths_within(
  part: Listing,
  whole: Listing,
  origin_id: Text,
  warned: Span,
  steps: Size,
) {
  require is_part_of(part, whole)
  claim every id: Text {
    every day: Day {
      if part.has(id) {
        reaches_within(part, origin_id, warned, id, day, steps)
          == reaches_within(whole, origin_id, warned, id, day, steps)
      }
    }
  }

  if steps > 0 {
    a_part_has_the_same_paths_within(part, whole, origin_id, warned, steps - 1)
  }
}
