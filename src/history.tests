import ../share/days { feb_2027 }

test "a change of inputs that the first release saved keeps no days, and isn't a correction" {
  sources: List<Source> = [Source { name: "New", draw: :rolling(7) }]
  saved = EntryV1 {
    table_id: "a",
    table_name: "Shipments",
    author_id: "eve",
    at: Moment.epoch(),
    event: :relinked(sources),
  }

  expect Entry.upgrade(saved).event
    == :relinked(Relink { sources, kept: Map(), is_correction: false })
}

test "a rebuild that was saved with one run of days has just that run, and isn't in a backfill" {
  saved = RebuildV1 {
    days: feb_2027(9, 12),
    cleared: [feb_2027(9, 9)],
    held: [feb_2027(11, 12)],
    note: "Job 1",
  }

  expect Rebuild.upgrade(saved) == Rebuild {
    days: [feb_2027(9, 12)],
    cleared: [feb_2027(9, 9)],
    held: [feb_2027(11, 12)],
    note: "Job 1",
  }
}
