// What engineers have done, in the order that the server recorded it.
import ../share/days { Span }
import ../share/draws { Draw }
import ./catalog { Note }

pub type Headline = Text
  where not it.is_blank() and it.char_count() <= 120, "Say it in a line of up to 120 characters."

pub data Warning { days: Span, title: Headline, details: Note = "" }

// A warning goes by the number of its entry.
pub data Withdrawal { warning: Int, reason: Headline }

// Of the days that were rebuilt, `held` had a bad input at the time, and `cleared` stopped being
// bad.
pub data Rebuild { days: Span, cleared: List<Span>, held: List<Span>, note: Note = "" }

// One of a table's inputs, by the name that it had at the time.
pub data Source { name: Text, draw: Draw }

pub type Event =
  | listed(List<Source>)
  | relinked(List<Source>)
  | removed
  | warned(Warning)
  | withdrawn(Withdrawal)
  | rebuilt(Rebuild)

// An entry keeps its table's name, so that it still makes sense once that's removed.
pub data Entry { table_id: Text, table_name: Text, author_id: Text, at: Moment, event: Event }
