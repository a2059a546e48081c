// The lemmas behind standing.stet's claims.
part of standing

proof fn has_the_same_bad_days(
  catalog: Catalog,
  damage: Damage,
  saved: Saved,
  end: Int,
  id: Text,
  at: Size,
) {
  require shows(catalog, damage, saved, end) and catalog.position(id) == at
  claim every day: Day { is_bad(damage.marks[at], day) == saved.is_bad(end, id, day) }

  prove every day: Day {
    every mark in damage.marks[at] {
      if covers(mark.days, day) { saved.is_marked(end, id, day, mark.warning) }
    }
  }
}

proof fn has_the_same_bad_inputs(
  catalog: Catalog,
  damage: Damage,
  saved: Saved,
  end: Int,
  id: Text,
  at: Size,
) {
  require shows(catalog, damage, saved, end) and catalog.position(id) == at
  claim every day: Day {
    damage.has_bad_input(at, day) == saved.has_bad_input(end, id, day)
  }

  (inputs, links) = (catalog.tables[id].inputs, catalog.lineage.inputs[at])
  prove every i in 0..links.size {
    every day: Day {
      is_bad(damage.marks[links[i].source], day) == saved.is_bad(end, inputs[i].source_id, day)
    }
  } by {
    has_the_same_bad_days(catalog, damage, saved, end, inputs[i].source_id, links[i].source)
  }
}

pub proof fn Standing.inputs_come_first(self) {
  claim every id: Text { (@catalog.position(id) is not none) == @saved.tables.has(id) }
  claim every id: Text {
    if @saved.tables.get(id) is some(table) {
      @catalog.position(id) is some(at)
        and at < @catalog.tables.size
        and every input in table.inputs {
          @catalog.position(input.source_id) is some(source) and source < at
        }
    }
  }
}

proof fn still_remembers(cleared: Cleared, saved: Saved, next: Saved, end: Int) {
  require remembers(cleared, saved, end) and saved.is_same_before(next, end)
  require end < Int.max_value()
  claim remembers(cleared, next, end + 1)

  prove every number in cleared.keys() {
    every id: Text {
      every day: Day {
        every warning: Int {
          saved.clears(number, id, day, warning) == next.clears(number, id, day, warning)
        }
      }
    }
  } by {
    meaning.the_past_is_fixed(saved, next, number)
  }
}

proof fn reaches_the_same(saved: Saved, rebuild: Int, lost: WarningDays) {
  require every id: Text {
    every day: Day {
      every warning: Int {
        includes(lost, id, day, warning) == saved.clears(rebuild, id, day, warning)
      }
    }
  }

  claim every id: Text {
    every day: Day {
      every warning: Int {
        saved.reaches_from_cleared(rebuild, id, day, warning)
          == (lost.get(warning) is some(origins)
            and meaning.reaches_from(saved.tables, origins, id, day))
      }
    }
  }
}
