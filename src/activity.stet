// The history, for people to read.
import server/backend { User }
import ./account
import ./history { Entry, Event, Relink }
import ./state { Public, State }

pub data Happening {
  key number: Int,
  table_id: Text,
  table_name: Text,
  is_listed: Bool,  // A removed table has no screen to link to.
  author: Text,
  at: Moment,
  event: Event,
}

// `next` is the cursor of the page after this one, if there is one.
pub data Page { happenings: List<Happening>, next: Text? }

const page_size = 20

// Gives the newest first, for one table or for the whole board. The first cursor is "".
export query page(_user: User, db: State, table_id: Text?, cursor: Text) -> Page {
  found = if table_id is some(id) {
    entries = db.history.all_with_key(it => it.table, id).reversed()
    entries.page(cursor, page_size, (number, entry) => shown(db.public(), number, entry))
  } else {
    db.history.all()
      .reversed()
      .page(cursor, page_size, (number, entry) => shown(db.public(), number, entry))
  }

  Page { happenings: found.items, next: found.next }
}

fn shown(db: Public, number: Int, entry: Entry) -> Happening {
  // Kept days may run to thousands, and each warning's own screen has them.
  event: Event = match entry.event {
    :relinked(Relink { sources, is_correction, .. }) =>
      :relinked(Relink { sources, kept: Map(), is_correction })
    else => entry.event
  }

  Happening {
    number,
    table_id: entry.table_id,
    table_name: db.table_name(entry),
    is_listed: db.tables.has(entry.table_id),
    author: account.name_of(db, entry.author_id),
    at: entry.at,
    event,
  }
}
