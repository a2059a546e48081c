// How engineers record a backfill, which is one job that rebuilt several tables, inputs first.
part proofs/backfills

import calls
import server/backend { Staff, Tx }
import ../share/days { Day, Runs, Span, covers }
import ../share/draws { feeds }
import ../share/refusals { NewWarning, Surprises }
import ./catalog { Note }
import ./damage { Mark, is_marked }
import ./history { Entry, Event, Rebuild }
import ./lookups
import ./meaning { Saved }
import ./standing { Standing }
import ./state { Public, State }
import ./warnings

// The days that were ticked in one table, and the numbers of the warnings that its row showed.
pub data Choice { days: List<Span>, seen: List<Int> } where days.size > 0

pub type Choices = Map<Text, Choice>  // by the tables' ids

// The order and what's cleared are worked out here, in the transaction, and never from what the
// page showed. Returns the backfill's number.
export mutation record(
  _engineer: Staff,
  edit db: State,
  edit tx: Tx,
  choices: Choices,
  note: Note = "",
) -> Int {
  // It never clears a day that wasn't chosen, or a warning that the table's own row didn't show.
  claim every id: Text {
    every day: Day {
      every warning: Int {
        if (old db).is_marked(id, day, warning) and not db.is_marked(id, day, warning) {
          is_chosen(choices, id, day) and was_seen(choices, id, warning)
        }
      }
    }
  }

  // A chosen day becomes clean if its inputs end up clean, and no other day of any table changes.
  claim if succeeds {
    every id: Text {
      every day: Day {
        every warning: Int {
          db.is_marked(id, day, warning)
            == ((old db).is_marked(id, day, warning)
              and not (is_chosen(choices, id, day) and not db.has_bad_input(id, day)))
        }
      }
    }
  }

  // It's saved as single rebuilds, or not at all. State.rules says that each has the right outcome.
  claim if fails {
    identical(db, old db)
  } else {
    result == (old db).next_number()
      and are_single_rebuilds(db.saved(), result, db.next_number(), choices)
  }

  claim if succeeds { are_from_2000(choices) }
  claim if not choices.is_empty() and are_from_2000(choices) and has_no_surprise(old db, choices) {
    succeeds
  }

  if choices.is_empty() {
    fail calls.invalid("No days are ticked, so nothing was recorded.")
  }

  if choices.any((_, choice) => choice.days.any(span => days.is_too_early(span.first))) {
    fail calls.invalid("Choose days in 2000 or later.")
  }

  number = db.next_number()
  plan = Plan.of(db.public(), choices, note, tx.user_id, tx.now)
  proof clears_nothing_held_back(plan, db, choices)
  removed = choices.keys().filter(id => not db.tables.has(id))
  if not removed.is_empty() or not plan.unseen.is_empty() {
    fail refusal(db.public(), removed, plan.unseen)
  }

  db.record_all(plan.entries)
  proof is_as_planned(plan, old db, db, tx.user_id, choices)
  number
}

// What a backfill would add to the history, how the board would then stand, and the warnings that
// it would clear without their having been shown.
data Plan { entries: List<Entry>, after: Standing, unseen: Set<Int> }

fn Plan.of(db: Public, choices: Choices, note: Note, author_id: Text, at: Moment) -> Plan {
  spec before = db.saved()
  spec first = db.next_number()
  claim result.is_saved_as(before, first, author_id)
  claim result.has_rebuilds(first, choices, result.after.catalog.tables.size)
  claim result.clears(before, first, choices, result.after.catalog.tables.size)
  claim result.unseen.is_empty() == result.clears_only_seen(before, first, choices)

  var plan = Plan { entries: [], after: Standing.of(db), unseen: Set() }
  order = copy plan.after.catalog
  proof order.each_position_has_a_table()
  for position, table_id in order.tables.keys() {
    // The proof is by induction over the order of building.
    invariant identical(plan.after.catalog, order) and plan.is_saved_as(before, first, author_id)
    invariant plan.has_rebuilds(first, choices, position)
    invariant plan.clears(before, first, choices, position)
    invariant plan.unseen.is_empty() == plan.clears_only_seen(before, first, choices)

    spec was = plan
    prove order.position(table_id) == position
    choice = choices.get(table_id) else {
      proof skips_one(plan, before, first, choices, table_id, position)
      continue
    }

    alone = plan.after.rebuild_of(table_id, days.merged(choice.days), note)
    add_unseen(edit plan.unseen, plan.after.marks(table_id), choice.seen, alone.cleared)
    event: Event = :rebuilt(Rebuild { ..alone, backfill: db.next_number() })
    entry = Entry { table_id, table_name: order.tables[table_id].name, author_id, at, event }
    plan.entries.push(entry)
    plan.after.add_rebuild(entry)
    prove is_step(was, plan, entry, first, choices, position)
    proof saves_one_more(was, plan, entry, before, first, choices, position)
    proof rebuilds_one_more(was, plan, entry, first, choices, position)
    proof clears_one_more(was, plan, entry, before, first, choices, position)
  }

  plan
}

fn add_unseen(edit unseen: Set<Int>, marks: [Mark], seen: [Int], cleared: [Span]) {
  claim unseen.is_empty()
    == ((old unseen).is_empty() and every day: Day {
      every warning: Int {
        if covers(cleared, day) and is_marked(marks, day, warning) { seen.has(warning) }
      }
    })

  runs = Runs(cleared)
  for mark in marks {
    if runs.meets(mark.days) and not seen.has(mark.warning) { unseen.add(mark.warning) }
  }
}

// Gives every table that each warning has reached, so that none of them has to stop another press.
fn refusal(db: Public, removed: [Text], unseen: Set<Int>) -> calls.CallError {
  standing = Standing.of(db)
  var reached = Map.of(unseen.keys().sorted(), number => (number, List<Text>()))
  for id, _ in standing.catalog.tables {
    for mark in standing.marks(id) {
      if edit reached.get(mark.warning) is some(table_ids) { table_ids.push(id) }
    }
  }

  var sentences = List<Text>()
  for number, table_ids in reached {
    (_, warning) = warnings.find(db, number)
    names = table_ids.map(id => Text(standing.catalog.tables[id].name))
    sentences.push(refusals.reached_text(warning.title, names))
  }

  for id in removed {
    sentences.push(refusals.removed_text(lookups.last_name(db, id) else "A table"))
  }

  surprises = Surprises {
    removed,
    warnings: reached.map((number, table_ids) => NewWarning { number, table_ids }),
  }

  calls.invalid(refusals.stop_text(sentences)).with_code(surprises.code())
}

// ## What the claims mean

spec fn is_chosen(choices: Choices, id: Text, day: Day) -> Bool {
  choices.get(id) is some(choice) and covers(choice.days, day)
}

spec fn are_from_2000(choices: Choices) -> Bool {
  every _, choice in choices {
    every span in choice.days { span.first >= days.start_of_2000 }
  }
}

spec fn was_seen(choices: Choices, id: Text, warning: Int) -> Bool {
  choices.get(id) is some(choice) and choice.seen.has(warning)
}

// The entries from `first` up to `end` are one rebuild for each chosen table, inputs first.
spec fn are_single_rebuilds(saved: Saved, first: Int, end: Int, choices: Choices) -> Bool {
  (every number in first..end {
    saved.history.get(number) is some(entry) and is_rebuild_of_choice(entry, first, choices)
  })
    and (every id, _ in choices {
      any number in first..end { saved.history.get(number)?.table_id == id }
    })
    and every later in first..end {
      every earlier in first..later {
        saved.history.get(earlier) is some(a)
          and saved.history.get(later) is some(b)
          and a.table_id != b.table_id
          and not catalog.draws_on(saved.tables, a.table_id, b.table_id)
      }
    }
}

spec fn is_rebuild_of_choice(entry: Entry, backfill: Int, choices: Choices) -> Bool {
  choices.has(entry.table_id)
    and entry.event is :rebuilt(rebuild)
    and rebuild.backfill == backfill
    and every day: Day {
      covers(rebuild.days, day) == is_chosen(choices, entry.table_id, day)
    }
}

// Every table is listed, and each warning on its chosen days was seen, or is sure to be held back.
spec fn has_no_surprise(db: State, choices: Choices) -> Bool {
  (every id, _ in choices { db.tables.contents().has(id) }) and every id: Text {
    every day: Day {
      every warning: Int {
        if is_chosen(choices, id, day) and db.is_marked(id, day, warning) {
          was_seen(choices, id, warning) or has_unchosen_bad_input(db, choices, id, day)
        }
      }
    }
  }
}

spec fn has_unchosen_bad_input(db: State, choices: Choices, id: Text, day: Day) -> Bool {
  db.tables.contents().get(id) is some(table) and any input in table.inputs {
    any input_day: Day {
      feeds(input.draw, input_day, day)
        and db.saved().is_bad(db.next_number(), input.source_id, input_day)
        and not is_chosen(choices, input.source_id, input_day)
    }
  }
}
