import ../share/days { feb_2027 }
import ./lineage { lineage_of }

// Table 1 is a three-day window on table 0, and table 2 is its monthly total.
fn warned_chain() -> Damage {
  var damage = Damage(lineage_of([[], [(0, :rolling(3))], [(1, :monthly)]]))
  damage.warn(1, 0, feb_2027(9, 10))
  damage
}

test "fixing a source doesn't fix what was built from it" {
  var damage = warned_chain()
  damage.rebuild(0, [feb_2027(9, 10)])
  expect damage.bad_days(0).is_empty()
  expect damage.bad_days(1) == [feb_2027(9, 12)] and damage.blocked_days(1).is_empty()
  expect damage.bad_days(2) == [feb_2027(1, 28)] and damage.blocked_days(2) == [feb_2027(1, 28)]
}

test "a day clears only if its whole window is clean" {
  var damage = warned_chain()
  damage.rebuild(0, [feb_2027(10, 10)])
  damage.rebuild(1, [feb_2027(1, 28)])
  expect damage.bad_days(1) == [feb_2027(9, 11)]
}

test "one bad day holds back a whole month" {
  var damage = warned_chain()
  damage.rebuild(0, [feb_2027(9, 10)])
  damage.rebuild(1, [feb_2027(9, 11)])
  damage.rebuild(2, [feb_2027(1, 28)])
  expect damage.bad_days(2) == [feb_2027(1, 28)]
}

test "a later warning marks a rebuilt day again" {
  var damage = warned_chain()
  for table in 0..3 { damage.rebuild(table, [feb_2027(1, 28)]) }
  expect damage.marks.all(marks => marks.is_empty())
  damage.warn(2, 0, feb_2027(9, 9))
  expect damage.bad_days(1) == [feb_2027(9, 11)]
}

test "withdrawing a warning leaves the days that another reaches" {
  var damage = warned_chain()
  damage.warn(2, 1, feb_2027(12, 13))
  damage.withdraw(1)
  expect damage.bad_days(0).is_empty() and damage.bad_days(1) == [feb_2027(12, 13)]
}

test "a warning that starts again joins its own marks, in their place" {
  var damage = warned_chain()
  damage.warn(3, 1, feb_2027(1, 1))
  damage.warn_again(1, [[], [feb_2027(13, 13), feb_2027(20, 20)], []])
  damage.warn_again(2, [[feb_2027(5, 5)], [], []])
  expect damage.marks[1] == [
    Mark { warning: 1, days: [feb_2027(9, 13), feb_2027(20, 20)] },
    Mark { warning: 2, days: [feb_2027(5, 7)] },
    Mark { warning: 3, days: [feb_2027(1, 1)] },
  ]
}
