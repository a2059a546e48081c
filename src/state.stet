// What the server saves, and the rules that it follows. Rows are held in memory, and each change is
// synced to a log on disk before the reply is sent.
part recording

import unicode
import server/members
import server/private_rows { Private }
import server/saved_state
import server/store
import ../share/days { Day }
import ./catalog { Catalog, Table }
import ./history { Entry, Event }
import ./meaning { Saved }
import ./roles { Role }
import ./standing { Standing }

// A form shows the message that follows each `where`.
pub type UserName = Text
  where not it.is_blank() and it.char_count() <= 100, "Enter a name of up to 100 characters."

// This is looser than the check in tables.stet, which also ignores what a screen doesn't show. An
// earlier release accepted such look-alikes, and the store won't open if its rows break an index.
pub data TableIndexes { name: store.Index<Text> }

pub TableIndexes is store.Indexes<Text, Table> {
  fn add_keys(edit self, _id: Text, table: Table) { @name.add_unique(unicode.name_key(table.name)) }
}

pub data EntryIndexes {
  table: store.Index<Text>,
  withdraws: store.Index<Int>,
  backfill: store.Index<Int>,
  takes_back: store.Index<Int>,
  removes: store.Index<Text>,
}

pub EntryIndexes is store.Indexes<Int, Entry> {
  fn add_keys(edit self, _number: Int, entry: Entry) {
    @table.add(entry.table_id)
    if entry.event is :withdrawn(withdrawal) { @withdraws.add_unique(withdrawal.warning) }
    if entry.backfill() is some(first) { @backfill.add(first) }
    if entry.event is :taken_back(it) { @takes_back.add_unique(it.rebuild) }
    if entry.event is :removed(_) { @removes.add(entry.table_id) }
  }
}

// A table that has been removed stays here until its follower dismisses it.
pub data Following { table_ids: List<Text> = [] }

pub type State {
  // By user id. Show these to others, and not email addresses.
  pub names: store.Table<Text, UserName> = store.Table(),
  pub tables: store.Table<Text, Table, store.InMemory, TableIndexes> = store.Table(),  // by id
  // Entries are numbered from 1.
  pub history: store.Table<Int, Entry, store.InMemory, EntryIndexes> = store.Table(),
  pub following: store.Table<Text, Private<Following>> = store.Table(),  // by user id
}

pub State is store.Tables

// The part of the State that everyone who is signed in may read. A helper that only takes this
// can't give away what anyone follows, so the proofs in privacy.stet needn't look inside it.
pub data Public {
  names: read store.Table<Text, UserName>,
  tables: read store.Table<Text, Table, store.InMemory, TableIndexes>,
  history: read store.Table<Int, Entry, store.InMemory, EntryIndexes>,
}

pub fn State.public(self) -> Public { Public { names: @names, tables: @tables, history: @history } }

pub const database = saved_state.Database<State>.new()

// Users sign in with an email address that they've shown is theirs. Their session is in a cookie.
pub const store_options: saved_state.Options = saved_state.Options {
  members: members.Options {
    token_transport: :cookie,
    names: :confirmed_emails,
    // So that an admin who leaves can be removed by another. Any admin can then demote or disable
    // the rest, so say that in your README.
    top_role: Role.admin.rank(),
  },
}

pub State is saved_state.Stored {
  keeps_members = true
  keeps_jobs = true
  staff_role = Role.engineer.rank()  // The lowest rank for an export that takes `Staff`.

  // This runs after every change, whichever mutation, job or sign-up made it. If a rule is broken,
  // nothing is saved.
  fn rules(before: State, after: State, edit tx: saved_state.Tx) {
    State { names, tables, history, following } = after
    is_engineer = tx.role >= Role.engineer.rank()

    only_own_name = names.all_changes(before.names, (member_id, _, _) => member_id == tx.user_id)
    tx.guard_rule("only an engineer can set someone else's name", only_own_name or is_engineer)

    only_own_following = following.all_changes(before.following, (user_id, _, row) => {
      user_id == tx.user_id and (row is none or row?.owner == user_id)
    })

    kept_following = tx.keeps_rule("nobody changes what someone else follows", only_own_following)
    proved require kept_following

    only_engineers = is_engineer
      or (tables.all_changes(before.tables, (_, _, _) => false)
        and history.all_changes(before.history, (_, _, _) => false))
    kept_only_engineers = tx.keeps_rule("only an engineer can change the board", only_engineers)
    proved require kept_only_engineers

    only_added = history.all_changes(before.history, (number, old_entry, _) => {
      old_entry is none and number > before.history.size()
    })

    kept_history = tx.keeps_rule("history is never rewritten", only_added)
    proved require kept_history

    is_signed =
      history.all_new_values(before.history, entry => entry.author_id, id => id == tx.user_id)
    kept_signed = tx.keeps_rule("nobody acts in someone else's name", is_signed)
    proved require kept_signed

    had_clean_inputs = after.is_sound_since(before)
    kept_clean_inputs =
      tx.keeps_rule("a rebuild only counts for days whose inputs were clean", had_clean_inputs)
    proved require kept_clean_inputs

    if not tx.skips_proof {
      // That guard uses the replay. This says more, from the definitions in meaning.stet alone.
      // It also says that a rebuild is taken back at most once, which a unique index guards.
      proved require after.is_truthful_since(before)

      // No mutation makes bad data look clean. A guard would cost two more replays at each write.
      proved require if before.can_be_built() { after.loses_no_bad_days_since(before) }

      // No change can make a loop or leave an input missing, even without the guard below.
      proved require if before.can_be_built() { after.can_be_built() }
    }
  }

  fn invariants(before: State, after: State, edit checks: saved_state.Checks) {
    // So a replay that stops at `next_number` leaves nothing out.
    is_numbered = after.history.all_changes(
      before.history,
      (number, _, _) => 1 <= number <= after.history.size(),
    )
    kept_numbered = checks.keeps_rule("entries are numbered from 1, with no gaps", is_numbered)
    proved require kept_numbered

    // At a start `before` is empty, and all of the tables are tested.
    is_as_before =
      before.tables.size() > 0 and after.tables.all_changes(before.tables, (_, _, _) => false)
    can_be_built = is_as_before or after.public().try_catalog() is not none
    checks.guard_rule("no table is built from itself, or from one that isn't listed", can_be_built)

    // So the guard is enough for rows that another build saved.
    proved require if before.tables.size() == 0 and can_be_built { after.can_be_built() }
  }
}

// Returns false if a rebuild has been added that counts for a day which had a bad input. A backfill
// adds hundreds, so they share one replay.
fn State.is_sound_since(self, earlier: State) -> Bool {
  claim if @is_truthful_since(earlier) { result }

  first = earlier.next_number()
  if not @history.all().from(first).values().any(entry => entry.event is :rebuilt(_)) {
    return true
  }

  var standing = Standing.before(@public(), first)
  for number in first..@next_number() {
    if not earlier.history.has(number) and not @is_sound(number, standing) { return false }
    standing.advance(@public(), number)
  }

  true
}

fn State.is_sound(self, number: Int, standing: Standing) -> Bool {
  proved require identical(standing.saved, @saved()) and standing.end == number
  claim if @saved().is_truthful(number) { result }

  entry = @history.get(number) else return true
  :rebuilt(rebuild) = entry.event else return true
  counted = days.without(rebuild.days, rebuild.held) + rebuild.cleared
  days.are_apart(counted, standing.blocked_days(entry.table_id))
}

pub fn Public.catalog(self) -> Catalog {
  claim result.lists(@tables.contents())

  @try_catalog() else panic("every saved state is proved to have a catalog")
}

fn Public.try_catalog(self) -> Catalog? {
  claim (result is not none) == catalog.can_be_built(@tables.contents())
  claim if result is some(made) { made.lists(@tables.contents()) }

  Catalog.of(@tables.all().to_map())
}

pub fn Public.next_number(self) -> Int { @history.size() + 1 }
pub fn State.next_number(self) -> Int { @public().next_number() }

// ## What the claims mean

pub spec fn State.saved(self) -> Saved { @public().saved() }

pub spec fn Public.saved(self) -> Saved {
  Saved { tables: @tables.contents(), history: @history.contents() }
}

// Says whether this day of this table is bad now because of this warning.
pub spec fn State.is_marked(self, id: Text, day: Day, warning: Int) -> Bool {
  @saved().is_marked(@next_number(), id, day, warning)
}

pub spec fn State.has_bad_input(self, id: Text, day: Day) -> Bool {
  @saved().has_bad_input(@next_number(), id, day)
}

pub spec fn State.can_be_built(self) -> Bool { catalog.can_be_built(@tables.contents()) }

pub proof fn an_empty_board_can_be_built() {
  claim State {}.can_be_built()

  prove catalog.is_build_order(State {}.tables.contents(), Map())
}

// Says whether each rebuild that has been added was saved with the right outcome, and each
// take-back was the first of its rebuild.
pub spec fn State.is_truthful_since(self, earlier: State) -> Bool {
  every number: Int {
    earlier.history.row(number) is not none or @saved().is_truthful(number)
  }
}

// A listed table's day only loses a warning by a rebuild from clean inputs, a withdrawal, or a
// change of inputs that corrects a mistake.
pub spec fn State.loses_no_bad_days_since(self, earlier: State) -> Bool {
  every id: Text {
    every day: Day {
      every warning: Int {
        is_listed = earlier.tables.contents().has(id) and @tables.contents().has(id)
        if is_listed and earlier.is_marked(id, day, warning) {
          @is_marked(id, day, warning) or any number: Int {
            earlier.next_number() <= number < @next_number()
              and (@saved().lifts(number, id, day, warning) or @saved().is_correction(number))
          }
        }
      }
    }
  }
}
