// What's true of a plan as it's made, and the lemmas behind backfills.stet's claims. A plan starts
// from the rows `before`, its first entry has the number `first`, and it has been through `count`
// of the catalog's tables.
part of backfills

spec fn Plan.is_saved_as(self, before: Saved, first: Int, author_id: Text) -> Bool {
  opaque

  @after.saved.adds(before, first, @entries)
    and @after.end == first + @entries.size
    and (every entry in @entries { entry.author_id == author_id })
    and every number in first..@after.end { @after.saved.is_truthful(number) }
}

spec fn Plan.is_done(self, id: Text, count: Int) -> Bool {
  @after.catalog.position(id) is some(position) and position < count
}

spec fn Plan.has_rebuilds(self, first: Int, choices: Choices, count: Int) -> Bool {
  opaque

  (every entry in @entries {
    is_rebuild_of_choice(entry, first, choices) and @is_done(entry.table_id, count)
  })
    and (every id, _ in choices {
      if @is_done(id, count) {
        any i in 0..@entries.size { @entries[i].table_id == id }
      }
    })
    and every later in 0..@entries.size {
      every earlier in 0..later {
        @after.catalog.position(@entries[later].table_id) is some(position)
          and @is_done(@entries[earlier].table_id, position)
      }
    }
}

spec fn Plan.is_marked(self, id: Text, day: Day, warning: Int) -> Bool {
  @after.saved.is_marked(@after.end, id, day, warning)
}

spec fn Plan.has_bad_input(self, id: Text, day: Day) -> Bool {
  @after.saved.has_bad_input(@after.end, id, day)
}

spec fn Plan.clears(self, before: Saved, first: Int, choices: Choices, count: Int) -> Bool {
  opaque

  every id: Text {
    every day: Day {
      every warning: Int {
        @is_marked(id, day, warning)
          == (before.is_marked(first, id, day, warning)
            and not (@is_done(id, count)
              and is_chosen(choices, id, day)
              and not @has_bad_input(id, day)))
      }
    }
  }
}

spec fn Plan.clears_only_seen(self, before: Saved, first: Int, choices: Choices) -> Bool {
  opaque

  every id: Text {
    every day: Day {
      every warning: Int {
        if before.is_marked(first, id, day, warning) and not @is_marked(id, day, warning) {
          was_seen(choices, id, warning)
        }
      }
    }
  }
}

proof fn skips_one(plan: Plan, before: Saved, first: Int, choices: Choices, id: Text, count: Size) {
  require plan.after.catalog.position(id) == count and not choices.has(id)
  require plan.has_rebuilds(first, choices, count) and plan.clears(before, first, choices, count)
  claim plan.has_rebuilds(first, choices, count + 1)
  claim plan.clears(before, first, choices, count + 1)
}

// Says whether `plan` is `was` with the rebuild of the next table.
spec fn is_step(
  was: Plan,
  plan: Plan,
  entry: Entry,
  first: Int,
  choices: Choices,
  count: Size,
) -> Bool {
  plan.after.follows(was.after, entry)
    and identical(plan.entries, was.entries + [entry])
    and was.after.catalog.position(entry.table_id) == count
    and is_rebuild_of_choice(entry, first, choices)
    and plan.unseen.is_empty()
      == (was.unseen.is_empty() and every day: Day {
        every warning: Int {
          id = entry.table_id
          if is_chosen(choices, id, day)
              and was.is_marked(id, day, warning)
              and not was.has_bad_input(id, day) {
            was_seen(choices, id, warning)
          }
        }
      })
}

proof fn saves_one_more(
  was: Plan,
  plan: Plan,
  entry: Entry,
  before: Saved,
  first: Int,
  choices: Choices,
  count: Size,
) {
  require is_step(was, plan, entry, first, choices, count)
  require was.is_saved_as(before, first, entry.author_id)
  claim plan.is_saved_as(before, first, entry.author_id)

  meaning.entries_stay_truthful(was.after.saved, plan.after.saved, was.after.end)
}

proof fn rebuilds_one_more(
  was: Plan,
  plan: Plan,
  entry: Entry,
  first: Int,
  choices: Choices,
  count: Size,
) {
  require is_step(was, plan, entry, first, choices, count)
    and was.has_rebuilds(first, choices, count)
  claim plan.has_rebuilds(first, choices, count + 1)

  prove plan.entries[was.entries.size].table_id == entry.table_id
  prove every i in 0..was.entries.size { identical(plan.entries[i], was.entries[i]) }
}

// The table's inputs all came before it, so it's the input of none that's done.
proof fn clears_one_more(
  was: Plan,
  plan: Plan,
  entry: Entry,
  before: Saved,
  first: Int,
  choices: Choices,
  count: Size,
) {
  require is_step(was, plan, entry, first, choices, count)
    and was.clears(before, first, choices, count)
  require was.unseen.is_empty() == was.clears_only_seen(before, first, choices)
  claim plan.clears(before, first, choices, count + 1)
  claim plan.unseen.is_empty() == plan.clears_only_seen(before, first, choices)

  was.after.inputs_come_first()
  prove every id: Text {
    every day: Day {
      if id != entry.table_id {
        plan.after.saved.is_bad(plan.after.end, id, day)
          == was.after.saved.is_bad(was.after.end, id, day)
      }
    }
  }

  prove every id: Text {
    every day: Day {
      if was.is_done(id, count + 1) { plan.has_bad_input(id, day) == was.has_bad_input(id, day) }
    }
  }
}

proof fn clears_nothing_held_back(plan: Plan, db: State, choices: Choices) {
  require identical(plan.after.saved.tables, db.saved().tables)
  require plan.clears(db.saved(), db.next_number(), choices, plan.after.catalog.tables.size)
  claim if has_no_surprise(db, choices) {
    plan.clears_only_seen(db.saved(), db.next_number(), choices)
  }

  prove every id: Text {
    every day: Day {
      if db.saved().is_bad(db.next_number(), id, day) and not is_chosen(choices, id, day) {
        plan.after.saved.is_bad(plan.after.end, id, day)
      }
    }
  }
}

proof fn is_as_planned(plan: Plan, earlier: State, db: State, author_id: Text, choices: Choices) {
  spec before = earlier.saved()
  spec first = earlier.next_number()
  spec count = plan.after.catalog.tables.size

  require plan.is_saved_as(before, first, author_id) and plan.has_rebuilds(first, choices, count)
  require db.saved().adds(before, first, plan.entries)
    and db.next_number() == first + plan.entries.size
  require every id, _ in choices { before.tables.has(id) }

  claim are_single_rebuilds(db.saved(), first, db.next_number(), choices)
  claim db.loses_no_bad_days_since(earlier)
  claim every id, _ in choices { plan.is_done(id, count) }
  claim every number in first..db.next_number() { db.saved().is_truthful(number) }
  claim every id: Text {
    every day: Day {
      db.has_bad_input(id, day) == plan.has_bad_input(id, day) and every warning: Int {
        db.is_marked(id, day, warning) == plan.is_marked(id, day, warning)
      }
    }
  }

  plan.after.inputs_come_first()
  meaning.the_past_is_fixed(before, db.saved(), first)
  meaning.the_past_is_fixed(plan.after.saved, db.saved(), db.next_number())
  meaning.entries_stay_truthful(plan.after.saved, db.saved(), db.next_number())
}
