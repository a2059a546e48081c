// What engineers have done, in the order that the server recorded it.
import server/store
import ../share/days { Span }
import ../share/draws { Draw }
import ./catalog { Note, Table }
import ./damage { Mark }
import ./warning_days { TableDays, WarningDays }

pub type Headline = Text
  where not it.is_blank() and it.char_count() <= 120, "Say it in a line of up to 120 characters."

pub data Warning { days: Span, title: Headline, details: Note = "" }

// A warning goes by the number of its entry.
pub data Withdrawal { warning: Int, reason: Headline }

// Of the days that were rebuilt, `held` had a bad input at the time, and `cleared` stopped being
// bad. A backfill is saved as one rebuild for each of its tables, and goes by the number of the
// first one's entry.
pub data Rebuild {
  days: List<Span>,
  cleared: List<Span>,
  held: List<Span>,
  note: Note = "",
  backfill: Int? = none,
  marks: List<Mark>? = none,  // Each warning's part of `cleared`. Earlier releases didn't save it.
}

// `rebuild` is the number of a rebuild's entry, and `days` is what that had cleared. If inputs have
// changed since, some of those may be kept or carried, as relinks.stet says.
pub data TakeBack {
  rebuild: Int,
  days: List<Span>,
  reason: Headline,
  kept: WarningDays,
  carried: WarningDays = Map(),
}

// One of a table's inputs, by the name that it had at the time.
pub data Source { name: Text, draw: Draw }

// A change of a table's inputs. relinks.stet says which days, of any table, are kept or carried. A
// correction says that the old inputs were listed by mistake, so it has no carried days or paths.
pub data Relink {
  sources: List<Source>,
  kept: WarningDays,
  is_correction: Bool,
  carried: WarningDays = Map(),
  // The part of the board that led through the removed links, for a later take-back.
  paths: Map<Text, Table> = Map(),
  old_input_ids: List<Text>? = none,  // Earlier releases didn't save these.
}

// The days that were bad when a table was removed, for those who followed it.
pub data Removal { bad: List<Span>, old_input_ids: List<Text>? = none }

pub type Event =
  | listed(List<Source>)
  | relinked(Relink)
  | removed(Removal?)  // It's none if the first release saved it.
  | warned(Warning)
  | withdrawn(Withdrawal)
  | rebuilt(Rebuild)
  | taken_back(TakeBack)

// `table_name` may be out of date, so show `lookups.table_name`.
pub data Entry { table_id: Text, table_name: Text, author_id: Text, at: Moment, event: Event }

// Returns the number of the backfill that this is a part of.
pub fn Entry.backfill(self) -> Int? {
  :rebuilt(rebuild) = @event else return none
  rebuild.backfill
}

// Returns the days that this keeps for one warning.
pub fn Entry.kept_for(self, warning: Int) -> read TableDays? {
  match @event {
    :relinked(relink) => relink.kept.get(warning)
    :taken_back(it) => it.kept.get(warning)
    else => none
  }
}

// ## Rebuilds as they were saved before there were backfills

pub Rebuild is store.Row {
  version = 2

  fn upgrade(take old: RebuildV1) -> Rebuild {
    RebuildV1 { days, cleared, held, note } = take old
    Rebuild { days: [days], cleared, held, note }
  }
}

data RebuildV1 { days: Span, cleared: List<Span>, held: List<Span>, note: Note = "" }

pub RebuildV1 is store.Row

// ## Entries as the first release saved them

pub Entry is store.Row {
  version = 2

  fn upgrade(take old: EntryV1) -> Entry {
    EntryV1 { table_id, table_name, author_id, at, event } = take old
    Entry { table_id, table_name, author_id, at, event: upgraded(event) }
  }
}

data EntryV1 { table_id: Text, table_name: Text, author_id: Text, at: Moment, event: EventV1 }

pub EntryV1 is store.Row

type EventV1 =
  | listed(List<Source>)
  | relinked(List<Source>)
  | removed
  | warned(Warning)
  | withdrawn(Withdrawal)
  | rebuilt(Rebuild)

// A change of inputs kept no days then, so the board has the same bad days as it did.
fn upgraded(take event: EventV1) -> Event {
  match take event {
    :listed(sources) => :listed(sources)
    :relinked(sources) => :relinked(Relink { sources, kept: Map(), is_correction: false })
    :removed => :removed(none)
    :warned(warning) => :warned(warning)
    :withdrawn(withdrawal) => :withdrawn(withdrawal)
    :rebuilt(rebuild) => :rebuilt(rebuild)
  }
}
