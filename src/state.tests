// These tests break each rule in `State.rules` on purpose. The mutations never do, so nothing else
// would notice if a rule were weakened or removed.
import ../share/days { feb_2027 }
import ./helpers/rows { table_of }
import ./history { Rebuild, Warning }
import ./lookups

// Returns whether the rules let Ann make this edit to `before`, if she has this role.
fn is_allowed(before: State, role: Role, make_edit: fn(edit State)) -> Bool {
  var after = copy before, tx = saved_state.fake_tx("ann", Moment.epoch(), role.rank())
  make_edit(edit after)
  saved_state.run_rules(before, after, edit tx)
  tx.broken_rule is none
}

test "only an engineer can set someone else's name" {
  expect is_allowed(State {}, :analyst, db => db.names.put("ann", "Ann"))
  expect not is_allowed(State {}, :analyst, db => db.names.put("bo", "Bo"))
  expect is_allowed(State {}, :engineer, db => db.names.put("bo", "Bo"))
}

test "only an engineer can change the tables" {
  expect is_allowed(State {}, :engineer, db => db.tables.put("a", table_of("a")))
  expect not is_allowed(State {}, :analyst, db => db.tables.put("a", table_of("a")))
}

// Table b is a two-day window on table a, whose February 9 is bad.
fn linked_pair() -> State {
  var db = State {}
  db.tables.put("a", table_of("a"))
  db.tables.put("b", table_of("b", [("a", :rolling(2))]))
  db.history.put(1, warning_by("bo"))
  db
}

fn entry_by(author_id: Str, table_id: Str, event: Event) -> Entry {
  Entry { table_id, table_name: table_id, author_id, at: Moment.epoch(), event }
}

fn warning_by(author_id: Str) -> Entry {
  entry_by(author_id, "a", :warned(Warning { days: feb_2027(9, 9), title: "Wrong" }))
}

test "no table is built from itself, or from one that isn't listed" {
  looped = table_of("a", [("b", :daily)])
  expect not is_allowed(linked_pair(), :engineer, db => db.tables.put("a", looped))
  expect not is_allowed(linked_pair(), :engineer, db => db.tables.remove("a"))
  expect is_allowed(linked_pair(), :engineer, db => db.tables.remove("b"))
}

test "only an engineer adds to the history, and only in their own name" {
  expect is_allowed(linked_pair(), :engineer, db => db.history.put(2, warning_by("ann")))
  expect not is_allowed(linked_pair(), :analyst, db => db.history.put(2, warning_by("ann")))
  expect not is_allowed(linked_pair(), :engineer, db => db.history.put(2, warning_by("bo")))
}

test "history is never rewritten" {
  expect not is_allowed(linked_pair(), :admin, db => db.history.put(each(0, 1), warning_by("ann")))
  expect not is_allowed(linked_pair(), :admin, db => db.history.remove(1))
}

test "entries are numbered from 1, with no gaps" {
  number = each(0..4)
  expect is_allowed(State {}, :admin, db => db.history.put(number, warning_by("ann")))
    == (number == 1)
}

fn may_record(rebuild: Rebuild) -> Bool {
  is_allowed(
    linked_pair(),
    :engineer,
    db => db.history.put(2, entry_by("ann", "b", :rebuilt(rebuild))),
  )
}

test "a rebuild only counts for days whose inputs were clean" {
  expect may_record(Rebuild { days: [feb_2027(1, 28)], cleared: [], held: [feb_2027(9, 10)] })
  expect not may_record(Rebuild { days: [feb_2027(1, 28)], cleared: [], held: [feb_2027(9, 9)] })
  expect not may_record(Rebuild {
    days: [feb_2027(1, 28)],
    cleared: [feb_2027(10, 10)],
    held: [feb_2027(9, 10)],
  })
}

test "each of several rebuilds in one change is judged by those that came before it" {
  (input, output) = (
    entry_by("ann", "a", :rebuilt(Rebuild {
      days: [feb_2027(9, 9)],
      cleared: [feb_2027(9, 9)],
      held: [],
    })),
    entry_by("ann", "b", :rebuilt(Rebuild {
      days: [feb_2027(9, 10)],
      cleared: [feb_2027(9, 10)],
      held: [],
    })),
  )

  is_input_first = each(true, false)
  expect is_input_first == is_allowed(linked_pair(), :engineer, db => {
    db.history.put(if is_input_first { 2 } else { 3 }, input)
    db.history.put(if is_input_first { 3 } else { 2 }, output)
  })
}

test "a removal that the first release saved has nothing for its followers" {
  var db = State {}
  db.history.put(1, entry_by("bo", "a", :removed(none)))
  expect lookups.removal_of(db.public(), "a") is none
}

test "nobody changes what someone else follows" {
  (user_id, owner) = (each("ann", "bo"), each("ann", "bo"))
  row = Private(owner, Following {})
  expect is_allowed(State {}, :admin, db => db.following.put(user_id, row))
    == (user_id == "ann" and owner == "ann")
}
