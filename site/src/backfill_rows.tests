import ../../share/refusals { NewWarning }

const tenth = Span { first: 10, last: 10 }

fn table_with(id: Text, warnings: [Int]) -> ListedTable {
  ListedTable {
    id,
    name: id,
    kind: :table,
    description: "",
    inputs: [],
    bad: [tenth],
    blocked: [],
    causes: warnings.map(warning => Cause {
      warning,
      title: "W{warning}",
      origin_id: id,
      days: [tenth],
    }),
    is_followed: false,
  }
}

test "what a refusal has named counts as shown, whether or not the page has had the change" {
  opened = [table_with("a", [1]), table_with("b", [1]), table_with("c", [1])]
  changed = [table_with("a", [1, 2]), table_with("b", [1])]
  attempt = Attempt(opened, none).having_been_told(Surprises {
    removed: ["c"],
    warnings: [NewWarning { number: 2, table_ids: ["a"] }],
  })

  expect attempt.changes(opened).is_empty() and attempt.changes(changed).is_empty()
  expect attempt.lines(opened).map(line => line.seen.has(2)) == [true, false]
  expect attempt.changes([table_with("a", [1, 2]), table_with("b", [1, 2])])
    == ["“W2” has reached b."]
}
