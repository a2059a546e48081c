// The lemmas behind catalog.stet's claims.
part of catalog

spec fn are_stuck(tables: Listing, stuck: Map<Text, Table>) -> Bool {
  every id, table in stuck {
    identical(tables.get(id), some(table)) and any input in table.inputs {
      stuck.has(input.source_id) or not tables.has(input.source_id)
    }
  }
}

// If some tables each wait for another of them, or for one that isn't listed, there's no order.
proof fn none_can_be_first(tables: Listing, stuck: Map<Text, Table>) {
  require stuck.size > 0 and are_stuck(tables, stuck)
  claim not can_be_built(tables)

  prove every ranks: Map<Text, Size> { not is_build_order(tables, ranks) } by {
    is_out_of_order(tables, stuck, ranks, stuck.entry_list()[0].key)
  }
}

proof fn is_out_of_order(
  tables: Listing,
  stuck: Map<Text, Table>,
  ranks: Map<Text, Size>,
  id: Text,
) {
  require stuck.has(id) and are_stuck(tables, stuck)
  claim not is_build_order(tables, ranks)
  decreases rank(ranks, id)

  if stuck[id].inputs.first_where(input => stuck.has(input.source_id)) is some(input)
      and rank(ranks, input.source_id) < rank(ranks, id) {
    is_out_of_order(tables, stuck, ranks, input.source_id)
  }
}

pub proof fn Catalog.each_position_has_a_table(self) {
  claim every at in 0..@lineage.inputs.size { @position(@tables.entry_list()[at].key) == at }
}
