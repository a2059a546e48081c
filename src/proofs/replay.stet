// The lemmas behind replay.stet's claims.
part of replay

pub proof fn has_the_same_bad_days(
  catalog: Catalog,
  damage: Damage,
  saved: Saved,
  end: Int,
  id: Text,
  at: Size,
) {
  require shows(catalog, damage, saved, end) and catalog.position(id) == at
  claim every day: Day { is_bad(damage.marks[at], day) == saved.is_bad(end, id, day) }

  prove every day: Day {
    every mark in damage.marks[at] {
      if covers(mark.days, day) { saved.is_marked(end, id, day, mark.warning) }
    }
  }
}

pub proof fn has_the_same_bad_inputs(
  catalog: Catalog,
  damage: Damage,
  saved: Saved,
  end: Int,
  id: Text,
  at: Size,
) {
  require shows(catalog, damage, saved, end) and catalog.position(id) == at
  claim every day: Day {
    damage.has_bad_input(at, day) == saved.has_bad_input(end, id, day)
  }

  (inputs, links) = (catalog.tables[id].inputs, catalog.lineage.inputs[at])
  prove every i in 0..links.size {
    every day: Day {
      is_bad(damage.marks[links[i].source], day) == saved.is_bad(end, inputs[i].source_id, day)
    }
  } by {
    has_the_same_bad_days(catalog, damage, saved, end, inputs[i].source_id, links[i].source)
  }
}

pub proof fn still_remembers(cleared: Map<Int, WarningDays>, saved: Saved, next: Saved, end: Int) {
  require remembers(cleared, saved, end) and saved.is_same_before(next, end)
  require end < Int.max_value()
  claim remembers(cleared, next, end + 1)

  prove every number in cleared.keys() {
    every id: Text {
      every day: Day {
        every warning: Int {
          saved.clears(number, id, day, warning) == next.clears(number, id, day, warning)
        }
      }
    }
  } by {
    meaning.the_past_is_fixed(saved, next, number)
  }
}

proof fn reaches_the_same(saved: Saved, rebuild: Int, cleared: WarningDays) {
  require is_cleared_by(cleared, saved, rebuild)
  claim every id: Text {
    every day: Day {
      every warning: Int {
        saved.reaches_from_cleared(rebuild, id, day, warning)
          == (cleared.get(warning) is some(origins)
            and meaning.reaches_from(saved.tables, origins, id, day))
      }
    }
  }
}
