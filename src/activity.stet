// The history, for people to read.
import calls
import server/backend { User }
import ./access
import ./account
import ./history { Entry, Event, Rebuild, Relink, TakeBack }
import ./lookups
import ./source_names
import ./state { Public, State }
import ./take_backs

pub data Happening {
  key number: Int,
  table_id: Text,
  table_name: Text,
  is_listed: Bool,  // A removed table has no screen to link to.
  author: Text,
  at: Moment,
  event: Event,
  backfill: Backfill?,  // if it's a part of one
  taken_back_by: Text?,
  may_take_back: Bool,
}

pub data Backfill { number: Int, table_count: Int, taken_back_count: Int }

// `next` is the cursor of the page after this one, if there is one.
pub data Page { happenings: List<Happening>, next: Text? }

const page_size = 20

// Gives the newest first, for one table or for the whole board, where a backfill's first part
// stands for all of it. The first cursor is "".
export query page(user: User, db: State, table_id: Text?, cursor: Text) -> Page {
  may_change = access.may_change_board(user)
  found = if table_id is some(id) {
    entries = db.history.all_with_key(it => it.table, id).reversed()
    entries.page(
      cursor,
      page_size,
      (number, entry) => shown(db.public(), number, entry, may_change),
    )
  } else {
    db.history.all().reversed().page(cursor, page_size, (number, entry) => {
      if entry.backfill() is some(first) and first != number { return none }
      some(shown(db.public(), number, entry, may_change))
    })
  }

  Page { happenings: found.items, next: found.next }
}

// Gives a backfill's parts, in the order that they were recorded.
export query backfill(user: User, db: State, number: Int) -> List<Happening> {
  parts_of(db.public(), number, access.may_change_board(user))
}

fn parts_of(db: Public, number: Int, may_change: Bool) -> List<Happening> {
  entries = db.history.all_with_key(it => it.backfill, number)
  parts = entries.map(row => shown(db, row.key(), row.value(), may_change))
  if parts.is_empty() { fail calls.not_found("There's no such backfill.") }
  parts
}

fn shown(db: Public, number: Int, entry: Entry, may_change: Bool) -> Happening {
  // Kept days and marks may run to thousands, and each warning's own screen has its days.
  event: Event = match entry.event {
    :listed(sources) => :listed(source_names.renamed(db, number, entry.table_id, sources))
    :relinked(Relink { sources, is_correction, .. }) => :relinked(Relink {
      sources: source_names.renamed(db, number, entry.table_id, sources),
      kept: Map(),
      is_correction,
    })
    :rebuilt(rebuild) => :rebuilt(Rebuild { ..rebuild, marks: none })
    :taken_back(it) => :taken_back(TakeBack { ..it, kept: Map(), carried: Map() })
    else => entry.event
  }

  Happening {
    number,
    table_id: entry.table_id,
    table_name: lookups.table_name(db, entry),
    is_listed: db.tables.has(entry.table_id),
    author: account.name_of(db, entry.author_id),
    at: entry.at,
    event,
    backfill: entry.backfill().map(first => backfill_of(db, first)),
    taken_back_by: lookups.take_back_of(db, number).map(it => account.name_of(db, it.author_id)),
    may_take_back: may_change
      and entry.event is :rebuilt(rebuild)
      and take_backs.obstacle(db, number, entry, rebuild) is none,
  }
}

// A backfill's entries have consecutive numbers.
fn backfill_of(db: Public, number: Int) -> Backfill {
  table_count = db.history.count_by(it => it.backfill, number)
  taken_back = db.history.all_by(it => it.takes_back).from(number).before(number + table_count)
  Backfill { number, table_count, taken_back_count: taken_back.count() }
}
