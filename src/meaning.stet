// What it means for a day to be bad, in terms of the saved rows alone. None of this runs. The
// claims on the server's replies and writes are stated in these words, so it has to stay apart from
// the code that works those out.
part proofs/meaning

import ../share/days { Day, Span, covers }
import ../share/draws { feeds }
import ./catalog { Catalog, Listing }
import ./damage
import ./history { Entry, Rebuild }
import ./warning_days { TableDays, WarningDays, has_day, includes }

// Says whether some path of inputs leads from a `warned` day of `origin_id` to this day of `id`.
pub spec fn reaches(tables: Listing, origin_id: Text, warned: Span, id: Text, day: Day) -> Bool {
  any steps: Size { reaches_within(tables, origin_id, warned, id, day, steps) }
}

pub spec fn reaches_within(
  tables: Listing,
  origin_id: Text,
  warned: Span,
  id: Text,
  day: Day,
  steps: Size,
) -> Bool {
  decreases steps

  table = tables.get(id) else return false
  (id == origin_id and warned.has(day))
    or (steps > 0 and any input in table.inputs {
      any input_day: Day {
        feeds(input.draw, input_day, day)
          and reaches_within(tables, origin_id, warned, input.source_id, input_day, steps - 1)
      }
    })
}

// Says whether it would be reached by a warning about any one of these days.
pub spec fn reaches_from(tables: Listing, origins: TableDays, id: Text, day: Day) -> Bool {
  any origin_id: Text {
    any origin_day: Day {
      has_day(origins, origin_id, origin_day)
        and reaches(tables, origin_id, Span { first: origin_day, last: origin_day }, id, day)
    }
  }
}

// The saved tables, and the history by its entries' numbers. Each method takes an `end`, and is
// about the moment just before the entry that has that number. Only a correction `counts_carried`
// days, to find out what would be bad without its mistaken links.
pub spec data Saved { tables: Listing, history: SpecMap<Int, Entry>, counts_carried: Bool = false }

// A day is bad because of a warning if some entry brought that to it, and none since has lifted it.
pub spec fn Saved.is_marked(self, end: Int, id: Text, day: Day, warning: Int) -> Bool {
  decreases (end - Int.min_value(), 0)

  any number: Int {
    number < end and @brings(number, id, day, warning) and every later: Int {
      if number < later < end { not @lifts(later, id, day, warning) }
    }
  }
}

// A warning is brought by its own entry. If a change of inputs keeps a day, it's as if the warning
// had been posted again just then, about that day. So it is for the days that a rebuild cleared, if
// that's taken back.
pub spec fn Saved.brings(self, number: Int, id: Text, day: Day, warning: Int) -> Bool {
  decreases (number - Int.min_value(), 5)

  entry = @history.get(number) else return false
  match entry.event {
    :warned(posted) => warning == number and reaches(@tables, entry.table_id, posted.days, id, day)
    :relinked(relink) => @brings_kept(number, relink.kept, id, day, warning)
      or (@counts_carried and @brings_kept(number, relink.carried, id, day, warning))
    :taken_back(it) => @brings_kept(number, it.kept, id, day, warning)
      or (@counts_carried and @brings_kept(number, it.carried, id, day, warning))
      or (it.rebuild < number
        and @is_warning(number, warning)
        and not @is_withdrawn(number, warning)
        and @reaches_from_cleared(it.rebuild, id, day, warning))
    :withdrawn(_) | :rebuilt(_) | :listed(_) | :removed(_) => false
  }
}

pub spec fn Saved.brings_kept(
  self,
  number: Int,
  kept: WarningDays,
  id: Text,
  day: Day,
  warning: Int,
) -> Bool {
  @is_warning(number, warning)
    and kept.get(warning) is some(days)
    and reaches_from(@tables, days, id, day)
}

pub spec fn Saved.is_warning(self, end: Int, number: Int) -> Bool {
  number < end and @history.get(number)?.event is some(:warned(_))
}

pub spec fn Saved.is_withdrawn(self, end: Int, warning: Int) -> Bool {
  any number: Int {
    number < end and @history.get(number)?.event is some(:withdrawn(it)) and it.warning == warning
  }
}

pub spec fn Saved.takes_back(self, number: Int, rebuild: Int) -> Bool {
  @history.get(number)?.event is some(:taken_back(it)) and it.rebuild == rebuild
}

pub spec fn Saved.is_taken_back(self, rebuild: Int) -> Bool {
  any number: Int { @takes_back(number, rebuild) }
}

// Says whether this entry is a rebuild that, by today's links, cleared this warning from this day.
// A correction also counts a day that it cleared at the time, and that only a later link holds
// back.
pub spec fn Saved.clears(self, number: Int, id: Text, day: Day, warning: Int) -> Bool {
  decreases (number - Int.min_value(), 4)

  @history.get(number) is some(entry)
    and entry.event is :rebuilt(rebuild)
    and @is_marked(number, id, day, warning)
    and (@lifts(number, id, day, warning)
      or (@counts_carried
        and entry.table_id == id
        and rebuild.marks is some(marks)
        and damage.is_marked(marks, day, warning)))
}

// Says whether this day is reached from one that this entry cleared the warning from.
pub spec fn Saved.reaches_from_cleared(
  self,
  number: Int,
  id: Text,
  day: Day,
  warning: Int,
) -> Bool {
  opaque

  decreases (number - Int.min_value(), 5)

  any origin_id: Text {
    any origin_day: Day {
      @clears(number, origin_id, origin_day, warning)
        and reaches(@tables, origin_id, Span { first: origin_day, last: origin_day }, id, day)
    }
  }
}

// An entry lifts a warning from a day if it withdraws the warning, or rebuilds the day from clean
// inputs. A day that was held back when it was rebuilt never counts, whatever the links are now.
pub spec fn Saved.lifts(self, number: Int, id: Text, day: Day, warning: Int) -> Bool {
  decreases (number - Int.min_value(), 3)

  entry = @history.get(number) else return false
  match entry.event {
    :withdrawn(withdrawal) => withdrawal.warning == warning
    :rebuilt(rebuild) => entry.table_id == id
      and covers(rebuild.days, day)
      and not covers(rebuild.held, day)
      and not @has_bad_input(number, id, day)
    :warned(_) | :listed(_) | :relinked(_) | :removed(_) | :taken_back(_) => false
  }
}

// Says whether a change of inputs was saved as having carried this warning to this day, and nobody
// has rebuilt the day or withdrawn the warning since.
pub spec fn Saved.is_still_carried(self, end: Int, id: Text, day: Day, warning: Int) -> Bool {
  any number: Int {
    number < end
      and @is_warning(number, warning)
      and @history.get(number)?.event is some(:relinked(relink))
      and includes(relink.carried, id, day, warning)
      and every later: Int {
        if number < later < end and @history.get(later) is some(entry) {
          match entry.event {
            :withdrawn(it) => it.warning != warning
            :rebuilt(it) => entry.table_id != id or not covers(it.days, day)
            else => true
          }
        }
      }
  }
}

pub spec fn Saved.is_correction(self, number: Int) -> Bool {
  @history.get(number)?.event is some(:relinked(relink)) and relink.is_correction
}

pub spec fn Saved.is_bad(self, end: Int, id: Text, day: Day) -> Bool {
  decreases (end - Int.min_value(), 1)

  any warning: Int { @is_marked(end, id, day, warning) }
}

pub spec fn Saved.has_bad_input(self, end: Int, id: Text, day: Day) -> Bool {
  decreases (end - Int.min_value(), 2)

  @tables.get(id) is some(table) and any input in table.inputs {
    any input_day: Day {
      feeds(input.draw, input_day, day) and @is_bad(end, input.source_id, input_day)
    }
  }
}

// Says whether these are the days that a rebuild holds back and clears, if it's recorded at `end`.
pub spec fn Saved.is_outcome(self, end: Int, id: Text, rebuild: Rebuild) -> Bool {
  every day: Day {
    is_blocked = @has_bad_input(end, id, day)
    covers(rebuild.held, day) == (covers(rebuild.days, day) and is_blocked)
      and covers(rebuild.cleared, day)
        == (covers(rebuild.days, day) and @is_bad(end, id, day) and not is_blocked)
      and rebuild.marks is some(marks)
      and every warning: Int {
        damage.is_marked(marks, day, warning)
          == (covers(rebuild.cleared, day) and @is_marked(end, id, day, warning))
      }
  }
}

// If this entry is a rebuild, it was saved with the right outcome. If it takes one back, it's the
// first to.
pub spec fn Saved.is_truthful(self, number: Int) -> Bool {
  opaque

  entry = @history.get(number) else return true
  match entry.event {
    :rebuilt(rebuild) => @is_outcome(number, entry.table_id, rebuild)
    :taken_back(it) => every earlier: Int {
      if earlier < number { not @takes_back(earlier, it.rebuild) }
    }
    :warned(_) | :withdrawn(_) | :listed(_) | :relinked(_) | :removed(_) => true
  }
}

pub spec fn Saved.has_links_of(self, other: Saved) -> Bool {
  identical(@tables, other.tables) and @counts_carried == other.counts_carried
}

pub spec fn Saved.is_same_before(self, other: Saved, end: Int) -> Bool {
  @has_links_of(other) and every number: Int {
    if number < end { identical(@history.get(number), other.history.get(number)) }
  }
}

// Says whether these are the earlier rows with more entries, which are numbered from `first`.
pub spec fn Saved.adds(self, earlier: Saved, first: Int, entries: [Entry]) -> Bool {
  @has_links_of(earlier) and every number: Int {
    if first <= number < first + entries.size {
      identical(@history.get(number), some(entries[number - first]))
    } else {
      identical(@history.get(number), earlier.history.get(number))
    }
  }
}
