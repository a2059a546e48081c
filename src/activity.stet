// The history, for people to read.
import calls
import server/backend { User }
import ./account
import ./history { Entry, Event, Rebuild, Relink, TakeBack }
import ./state { Public, State }

pub data Happening {
  key number: Int,
  table_id: Text,
  table_name: Text,
  is_listed: Bool,  // A removed table has no screen to link to.
  author: Text,
  at: Moment,
  event: Event,
  backfill: Backfill?,  // if it's a part of one
}

pub data Backfill { number: Int, table_count: Int }

// `next` is the cursor of the page after this one, if there is one.
pub data Page { happenings: List<Happening>, next: Text? }

const page_size = 20

// Gives the newest first, for one table or for the whole board, where a backfill's first part
// stands for all of it. The first cursor is "".
export query page(_user: User, db: State, table_id: Text?, cursor: Text) -> Page {
  found = if table_id is some(id) {
    entries = db.history.all_with_key(it => it.table, id).reversed()
    entries.page(cursor, page_size, (number, entry) => shown(db.public(), number, entry))
  } else {
    db.history.all().reversed().page(cursor, page_size, (number, entry) => {
      if entry.backfill() is some(first) and first != number { return none }
      some(shown(db.public(), number, entry))
    })
  }

  Page { happenings: found.items, next: found.next }
}

// Gives a backfill's parts, in the order that they were recorded.
export query backfill(_user: User, db: State, number: Int) -> List<Happening> {
  parts_of(db.public(), number)
}

fn parts_of(db: Public, number: Int) -> List<Happening> {
  entries = db.history.all_with_key(it => it.backfill, number)
  parts = entries.map(row => shown(db, row.key(), row.value()))
  if parts.is_empty() { fail calls.not_found("There's no such backfill.") }
  parts
}

fn shown(db: Public, number: Int, entry: Entry) -> Happening {
  // Kept days and marks may run to thousands, and each warning's own screen has its days.
  event: Event = match entry.event {
    :relinked(Relink { sources, is_correction, .. }) =>
      :relinked(Relink { sources, kept: Map(), is_correction })
    :rebuilt(rebuild) => :rebuilt(Rebuild { ..rebuild, marks: none })
    :taken_back(it) => :taken_back(TakeBack { ..it, kept: Map() })
    else => entry.event
  }

  Happening {
    number,
    table_id: entry.table_id,
    table_name: db.table_name(entry),
    is_listed: db.tables.has(entry.table_id),
    author: account.name_of(db, entry.author_id),
    at: entry.at,
    event,
    backfill: entry.backfill().map(first => Backfill {
      number: first,
      table_count: db.history.count_by(it => it.backfill, first),
    }),
  }
}
