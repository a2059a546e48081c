import ../share/days { feb_2027, span }

// Each table is a list of its sources' positions, and how it draws on them.
pub fn lineage_of(tables: [List<(Size, Draw)>]) -> Lineage {
  var lineage = Lineage()
  for inputs in tables {
    lineage.add(inputs.map(((source, draw)) => Link { source, draw }))
  }

  lineage
}

test "the dates widen at each step" {
  chain = lineage_of([[], [(0, :daily)], [(1, :rolling(7))], [(2, :monthly)], [(3, :rolling(2))]])
  expect chain.reach(0, feb_2027(23, 23)) == [
    some(feb_2027(23, 23)),
    some(feb_2027(23, 23)),
    some(span("2027-02-23", "2027-03-01")),
    some(span("2027-02-01", "2027-03-31")),
    some(span("2027-02-01", "2027-04-01")),
  ]
}

test "a table that's reached along two paths gets the days of both" {
  diamond = lineage_of([[], [(0, :monthly)], [(0, :rolling(5))], [(1, :daily), (2, :daily)]])
  expect diamond.reach(0, feb_2027(27, 27))[3] == span("2027-02-01", "2027-03-03")
}

test "a warning goes neither upstream nor sideways" {
  fork = lineage_of([[], [(0, :daily)], [(0, :daily)]])
  expect fork.reach(1, feb_2027(9, 9)) == [none, some(feb_2027(9, 9)), none]
}

test "days that start in several tables each widen, and keep the gaps between them" {
  chain = lineage_of([[], [(0, :rolling(3))], [(1, :rolling(2))], []])
  expect chain.reach_from([[feb_2027(1, 1)], [feb_2027(9, 9)], [feb_2027(5, 5)], []])
    == [[feb_2027(1, 1)], [feb_2027(1, 3), feb_2027(9, 9)], [feb_2027(1, 5), feb_2027(9, 10)], []]
}
