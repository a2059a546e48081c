// How a mutation adds to the history.
part of state

// Adds an entry to the history, and returns its number.
pub fn State.record(
  edit self,
  tx: saved_state.Tx,
  table_id: Str,
  table_name: Str,
  take event: Event,
) -> Int {
  proved require if event is :rebuilt(rebuild) {
    @saved().is_outcome(@next_number(), table_id, rebuild)
  }

  proved require if event is :taken_back(it) { not @saved().is_taken_back(it.rebuild) }

  claim @builds_on(old self, tx.user_id)
    and identical(self, State { ..old self, history: @history })
  claim result == old @next_number() and @next_number() == result + 1
  claim @history.differs_only_at(old @history, result)
  claim @history.row(result) is some(entry)
    and entry.table_id == table_id
    and identical(entry.event, old event)
  claim every id: Text {
    every day: Day {
      @saved().has_bad_input(result, id, day) == (old self).has_bad_input(id, day)
    }
  }

  claim every id: Text {
    every day: Day {
      every warning: Int {
        @is_marked(id, day, warning)
          == (@saved().brings(result, id, day, warning)
            or ((old self).is_marked(id, day, warning)
              and not @saved().lifts(result, id, day, warning)))
      }
    }
  }

  number = @next_number()
  @history.insert(number, Entry { table_id, table_name, author_id: tx.user_id, at: tx.now, event })
  proof meaning.the_past_is_fixed((old self).saved(), @saved(), number)
  proof meaning.entries_stay_truthful((old self).saved(), @saved(), number)
  number
}

// Adds several entries to the history, in order.
pub fn State.record_all(edit self, entries: [Entry]) {
  claim identical(self, State { ..old self, history: @history })
  claim @saved().adds((old self).saved(), old @next_number(), entries)
  claim @next_number() == old @next_number() + entries.size

  append(edit @history, entries)
}

// This only takes the history, so the proofs in privacy.stet needn't look inside it.
fn append(edit history: store.Table<Int, Entry, store.InMemory, EntryIndexes>, entries: [Entry]) {
  spec size = (old history).size()
  claim history.size() == size + entries.size
  claim every number: Int {
    if size < number <= history.size() {
      (old history).row(number) is none
        and identical(history.row(number), some(entries[number - size - 1]))
    } else {
      identical(history.row(number), (old history).row(number))
    }
  }

  for at, entry in entries {
    invariant history.size() == size + at
    invariant every number: Int {
      if size < number <= history.size() {
        (old history).row(number) is none
          and identical(history.row(number), some(entries[number - size - 1]))
      } else {
        identical(history.row(number), (old history).row(number))
      }
    }

    history.insert(history.size() + 1, entry)
  }
}

// ## What the claims mean

// Says whether the history is an earlier one with more at its end, all by one author.
pub spec fn State.continues(self, earlier: State, author_id: Str) -> Bool {
  @history.size() >= earlier.history.size() and every number: Int {
    identical(@history.row(number), earlier.history.row(number))
      or (earlier.history.row(number) is none
        and earlier.history.size() < number <= @history.size()
        and @history.row(number)?.author_id == author_id)
  }
}

// Says whether entries were only added, all of them truthful, and the tables were left alone.
pub spec fn State.builds_on(self, earlier: State, author_id: Str) -> Bool {
  @continues(earlier, author_id)
    and identical(@tables, earlier.tables)
    and @is_truthful_since(earlier)
    and every number: Int {
      if number < earlier.next_number() and earlier.saved().is_truthful(number) {
        @saved().is_truthful(number)
      }
    }
}
