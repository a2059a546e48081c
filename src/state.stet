// What the server saves, and the rules that it follows. Rows are held in memory, and each change is
// synced to a log on disk before the reply is sent.
import unicode
import server/members
import server/saved_state
import server/store
import ./catalog { Catalog, Table }
import ./roles { Role }

// A form shows the message that follows each `where`.
pub type UserName = Text
  where not it.is_blank() and it.char_count() <= 100, "Enter a name of up to 100 characters."

pub data TableIndexes { name: store.Index<Text> }

pub TableIndexes is store.Indexes<Text, Table> {
  fn add_keys(edit self, _id: Text, table: Table) { @name.add_unique(unicode.name_key(table.name)) }
}

pub type State {
  // By user id. Show these to others, and not email addresses.
  pub names: store.Table<Text, UserName> = store.Table(),
  pub tables: store.Table<Text, Table, store.InMemory, TableIndexes> = store.Table(),  // by id
}

pub State is store.Tables

pub const database = saved_state.Database<State>.new()

// Users sign in with an email address that they've shown is theirs. Their session is in a cookie.
pub const store_options: saved_state.Options = saved_state.Options {
  members: members.Options {
    token_transport: :cookie,
    names: :confirmed_emails,
    // So that an admin who leaves can be removed by another. Any admin can then demote or disable
    // the rest, so say that in your README.
    top_role: Role.admin.rank(),
  },
}

pub State is saved_state.Stored {
  keeps_members = true
  keeps_jobs = true
  staff_role = Role.engineer.rank()  // The lowest rank for an export that takes `Staff`.

  // This runs after every change, whichever mutation, job or sign-up made it. If a rule is broken,
  // nothing is saved.
  fn rules(before: State, after: State, edit tx: saved_state.Tx) {
    State { names, tables } = after
    is_engineer = tx.role >= Role.engineer.rank()

    only_own_name = names.all_changes(before.names, (member_id, _, _) => member_id == tx.user_id)
    tx.guard_rule("only an engineer can set someone else's name", only_own_name or is_engineer)

    only_engineers = is_engineer or tables.all_changes(before.tables, (_, _, _) => false)
    kept_only_engineers = tx.keeps_rule("only an engineer can change the board", only_engineers)
    proved require kept_only_engineers
  }

  fn invariants(before: State, after: State, edit checks: saved_state.Checks) {
    can_be_built = after.tables.all_changes(before.tables, (_, _, _) => false)
      or Catalog.of(after.tables.all().to_map()) is not none
    checks.guard_rule("no table is built from itself, or from one that isn't listed", can_be_built)
  }
}
