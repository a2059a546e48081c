// How engineers record a backfill, which is one job that rebuilt several tables, inputs first.
import calls
import server/backend { Staff, Tx }
import ../share/days { Day, Span, covers }
import ../share/refusals { NewWarning, Surprises }
import ./catalog { Note }
import ./damage { Mark, is_marked }
import ./history { Entry, Rebuild }
import ./standing { Standing }
import ./state { Public, State }
import ./warnings

// The days that were ticked in one table, and the numbers of the warnings that its row showed.
pub data Choice { days: List<Span>, seen: List<Int> } where days.size > 0

pub type Choices = Map<Text, Choice>  // by the tables' ids

// The order and what's cleared are worked out here, in the transaction, and never from what the
// page showed. Returns the backfill's number.
export mutation record(
  _engineer: Staff,
  edit db: State,
  edit tx: Tx,
  choices: Choices,
  note: Note = "",
) -> Int {
  if choices.is_empty() {
    fail calls.invalid("No days are ticked, so nothing was recorded.")
  }

  number = db.next_number()
  plan = Plan.of(db.public(), choices, note, tx.user_id, tx.now)
  removed = choices.keys().filter(id => not db.tables.has(id))
  if not removed.is_empty() or not plan.unseen.is_empty() {
    fail refusal(db.public(), removed, plan.unseen)
  }

  db.record_all(plan.entries)
  number
}

// What a backfill would add to the history, and the warnings that it would clear without their
// having been shown.
data Plan { entries: List<Entry> = [], unseen: Set<Int> = Set() }

fn Plan.of(db: Public, choices: Choices, note: Note, author_id: Text, at: Moment) -> Plan {
  var standing = Standing.of(db), plan = Plan {}
  for table_id, table in copy standing.catalog.tables {
    choice = choices.get(table_id) else continue
    alone = standing.rebuild_of(table_id, days.merged(choice.days), note)
    add_unseen(edit plan.unseen, standing.marks(table_id), choice.seen, alone.cleared)
    event: history.Event = :rebuilt(Rebuild { ..alone, backfill: db.next_number() })
    entry = Entry { table_id, table_name: table.name, author_id, at, event }
    standing.add_rebuild(entry)
    plan.entries.push(entry)
  }

  plan
}

fn add_unseen(edit unseen: Set<Int>, marks: [Mark], seen: [Int], cleared: [Span]) {
  for mark in marks {
    if not seen.has(mark.warning) and not days.are_apart(mark.days, cleared) {
      unseen.add(mark.warning)
    }
  }
}

// Gives every table that each warning has reached, so that none of them has to stop another press.
fn refusal(db: Public, removed: [Text], unseen: Set<Int>) -> calls.CallError {
  standing = Standing.of(db)
  var reached = Map.of(unseen.keys().sorted(), number => (number, List<Text>()))
  for id, _ in standing.catalog.tables {
    for mark in standing.marks(id) {
      if edit reached.get(mark.warning) is some(table_ids) { table_ids.push(id) }
    }
  }

  var sentences = List<Text>()
  for number, table_ids in reached {
    (_, warning) = warnings.find(db, number)
    names = table_ids.map(id => Text(standing.catalog.tables[id].name))
    sentences.push(refusals.reached_text(warning.title, names))
  }

  for id in removed { sentences.push(refusals.removed_text(last_name(db, id))) }
  surprises = Surprises {
    removed,
    warnings: reached.map((number, table_ids) => NewWarning { number, table_ids }),
  }

  calls.invalid(refusals.stop_text(sentences)).with_code(surprises.code())
}

fn last_name(db: Public, table_id: Str) -> Text {
  for row in db.history.all_with_key(it => it.table, table_id).reversed() {
    return row.value().table_name
  }

  "A table"
}
