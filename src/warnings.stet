// How engineers post a warning, and withdraw a false alarm.
import calls
import time
import server/backend { Staff, Tx }
import ../share/days { Day, Span }
import ../share/refusals
import ./account
import ./catalog { Note }
import ./history { Entry, Headline, Warning, Withdrawal }
import ./lookups
import ./meaning
import ./state { Public, State }
import ./tables

// A day begins this much earlier in Kiribati than it does in UTC.
const earliest_zone = 14h

// Returns the warning's number.
export mutation post(
  _engineer: Staff,
  edit db: State,
  edit tx: Tx,
  table_id: Text,
  first: time.Date,
  last: time.Date,
  title: Headline,
  details: Note = "",
) -> Int {
  // It marks exactly the days that are reached from these dates, and leaves every other warning's.
  claim if succeeds {
    Span.between(first, last) is some(warned) and every id: Text {
      every day: Day {
        every number: Int {
          db.is_marked(id, day, number)
            == ((old db).is_marked(id, day, number)
              or (number == result
                and meaning.reaches(db.saved().tables, table_id, warned, id, day)))
        }
      }
    }
  }

  table = tables.find(db.public(), table_id)
  days = refusals.checked_span(first, last)
  today = time.date(tx.now + earliest_zone)
  if last > today {
    field = if first > today { "first" } else { "last" }
    fail calls.invalid("That day hasn't come yet.", field: field)
  }

  db.record(tx, table_id, table.name, :warned(Warning { days, title, details }))
}

// A warning can't be edited, so its number says all that the engineer saw.
export mutation withdraw(
  _engineer: Staff,
  edit db: State,
  edit tx: Tx,
  number: Int,
  reason: Headline,
) {
  // It takes away that warning's days, and no other's.
  claim if succeeds {
    every id: Text {
      every day: Day {
        every other: Int {
          db.is_marked(id, day, other) == ((old db).is_marked(id, day, other) and other != number)
        }
      }
    }
  }

  (entry, _) = find(db.public(), number)
  if lookups.withdrawal_of(db.public(), number) is some(earlier) {
    fail calls.invalid(
      "{account.name_of(db.public(), earlier.author_id)} has already withdrawn this warning."
    )
  }

  withdrawal = Withdrawal { warning: number, reason }
  _ = db.record(tx, entry.table_id, entry.table_name, :withdrawn(withdrawal))
}

pub fn find(db: Public, number: Int) -> (Entry, Warning) {
  if db.history.get(number) is some(entry) and entry.event is :warned(warning) {
    return (copy entry, copy warning)
  }

  fail calls.not_found("There's no such warning.")
}
