test "a change of inputs that the first release saved keeps no days, and isn't a correction" {
  sources: List<Source> = [Source { name: "New", draw: :rolling(7) }]
  saved = EntryV1 {
    table_id: "a",
    table_name: "Shipments",
    author_id: "eve",
    at: Moment.epoch(),
    event: :relinked(sources),
  }

  expect Entry.upgrade(saved).event
    == :relinked(Relink { sources, kept: Map(), is_correction: false })
}
