// How engineers record a rebuild.
import calls { Seen }
import time
import server/backend { Staff, Tx }
import ../share/days { Day, Span, covers }
import ../share/refusals
import ./catalog { Note }
import ./damage { Mark, is_marked }
import ./standing { Standing }
import ./state { Public, State }
import ./tables
import ./warnings

// `held` is the rebuilt days that stay bad, because one of their inputs is.
pub data Outcome { cleared: List<Span>, held: List<Span> }

// What's cleared is worked out here, in the transaction, and never from what the page showed.
// `seen` is the numbers of the warnings that it showed on this table.
export mutation record(
  _engineer: Staff,
  edit db: State,
  edit tx: Tx,
  table_id: Text,
  seen: Seen<List<Int>>,
  first: time.Date,
  last: time.Date,
  note: Note = "",
) -> Outcome {
  // It never clears a warning that its engineer wasn't shown, from any day of any table.
  claim every id: Text {
    every day: Day {
      every warning: Int {
        if (old db).is_marked(id, day, warning) and not seen.value.has(warning) {
          db.is_marked(id, day, warning)
        }
      }
    }
  }

  // Nothing else is refused, apart from a table that isn't listed and dates that make no sense.
  claim succeeds
    == ((old db).tables.has(table_id)
      and first.year >= 2000
      and first.day_number() <= last.day_number()
      and every day: Day {
        every warning: Int {
          if counts(old db, table_id, first, last, day)
              and (old db).is_marked(table_id, day, warning) {
            seen.value.has(warning)
          }
        }
      })

  // The days that count become clean, and no other day of any table changes.
  claim if succeeds {
    every id: Text {
      every day: Day {
        every warning: Int {
          db.is_marked(id, day, warning)
            == ((old db).is_marked(id, day, warning)
              and not (id == table_id and counts(old db, id, first, last, day)))
        }
      }
    }
  }

  // The reply says just what happened.
  claim if succeeds {
    every day: Day {
      is_counted = counts(old db, table_id, first, last, day)
      was_bad = (old db).saved().is_bad((old db).next_number(), table_id, day)
      covers(result.cleared, day) == (is_counted and was_bad)
        and covers(result.held, day) == (days.is_between(first, last, day) and not is_counted)
    }
  }

  table = tables.find(db.public(), table_id)
  rebuilt = refusals.checked_span(first, last)
  standing = Standing.of(db.public())
  rebuild = standing.rebuild_of(table_id, [rebuilt], note)
  check_were_seen(db.public(), standing.marks(table_id), seen.value, rebuild.cleared)
  _ = db.record(tx, table_id, table.name, :rebuilt(rebuild))
  Outcome { cleared: rebuild.cleared, held: rebuild.held }
}

// Clean inputs don't show that a rebuild has fixed a problem which its engineer never heard of.
fn check_were_seen(db: Public, marks: [Mark], seen: [Int], cleared: [Span]) {
  claim succeeds == every day: Day {
    every number: Int {
      if covers(cleared, day) and is_marked(marks, day, number) { seen.has(number) }
    }
  }

  for mark in marks {
    if seen.has(mark.warning) or days.are_apart(mark.days, cleared) { continue }
    (_, warning) = warnings.find(db, mark.warning)
    fail calls.invalid(
      "A new warning has reached these days: “{warning.title}”. Nothing was recorded. If your rebuild fixes that too, record it again."
    ).with_code(refusals.code_for(mark.warning))
  }
}

// A rebuild counts for those of its days whose inputs are all clean.
spec fn counts(db: State, id: Text, first: time.Date, last: time.Date, day: Day) -> Bool {
  days.is_between(first, last, day) and not db.has_bad_input(id, day)
}
