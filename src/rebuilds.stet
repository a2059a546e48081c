// How engineers record a rebuild.
import calls { Seen }
import time
import server/backend { Staff, Tx }
import ../share/days { Span }
import ./catalog { Note }
import ./damage { Mark }
import ./standing { Standing }
import ./state { State }
import ./tables
import ./warnings

// `held` is the rebuilt days that stay bad, because one of their inputs is.
pub data Outcome { cleared: List<Span>, held: List<Span> }

// What's cleared is worked out here, in the transaction, and never from what the page showed.
// `seen` is the numbers of the warnings that it showed on this table.
export mutation record(
  _engineer: Staff,
  edit db: State,
  edit tx: Tx,
  table_id: Text,
  seen: Seen<List<Int>>,
  first: time.Date,
  last: time.Date,
  note: Note = "",
) -> Outcome {
  table = tables.find(db, table_id)
  rebuilt = warnings.checked_span(first, last)
  standing = Standing.of(db)
  rebuild = standing.rebuild_of(table_id, rebuilt, note)
  for mark in standing.marks(table_id) {
    if not seen.value.has(mark.warning) { check_is_untouched(db, mark, rebuild.cleared) }
  }

  _ = db.record(tx, table_id, table.name, :rebuilt(rebuild))
  Outcome { cleared: rebuild.cleared, held: rebuild.held }
}

// Clean inputs don't show that a rebuild has fixed a problem which its engineer never heard of.
fn check_is_untouched(db: State, unseen: Mark, cleared: [Span]) {
  if days.common(unseen.days, cleared).is_empty() { return }
  (_, warning) = warnings.find(db, unseen.warning)
  fail calls.invalid(
    "A new warning has reached these days: “{warning.title}”. Nothing was recorded. If your rebuild fixes that too, record it again."
  )
}
