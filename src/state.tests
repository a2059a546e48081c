// These tests break each rule in `State.rules` on purpose. The mutations never do, so nothing else
// would notice if a rule were weakened or removed.
import ./catalog { table_of }

// Returns whether the rules let Ann make this edit to `before`, if she has this role.
fn is_allowed(before: State, role: Role, make_edit: fn(edit State)) -> Bool {
  var after = copy before, tx = saved_state.fake_tx("ann", Moment.epoch(), role.rank())
  make_edit(edit after)
  saved_state.run_rules(before, after, edit tx)
  tx.broken_rule is none
}

test "only an engineer can set someone else's name" {
  expect is_allowed(State {}, :analyst, db => db.names.put("ann", "Ann"))
  expect not is_allowed(State {}, :analyst, db => db.names.put("bo", "Bo"))
  expect is_allowed(State {}, :engineer, db => db.names.put("bo", "Bo"))
}

test "only an engineer can change the tables" {
  expect is_allowed(State {}, :engineer, db => db.tables.put("a", table_of("a")))
  expect not is_allowed(State {}, :analyst, db => db.tables.put("a", table_of("a")))
}

// Table b is a two-day window on table a.
fn linked_pair() -> State {
  var db = State {}
  db.tables.put("a", table_of("a"))
  db.tables.put("b", table_of("b", [("a", :rolling(2))]))
  db
}

test "no table is built from itself, or from one that isn't listed" {
  looped = table_of("a", [("b", :daily)])
  expect not is_allowed(linked_pair(), :engineer, db => db.tables.put("a", looped))
  expect not is_allowed(linked_pair(), :engineer, db => db.tables.remove("a"))
  expect is_allowed(linked_pair(), :engineer, db => db.tables.remove("b"))
}
