// The lemma behind take_backs.stet's claims. `number` is the rebuild's, and `end` the take-back's.
part of take_backs

// Says whether `kept` is what the rebuild was saved as clearing, and doesn't by today's links.
spec fn is_the_rest(kept: WarningDays, saved: Saved, end: Int, number: Int) -> Bool {
  every id: Text {
    every day: Day {
      every warning: Int {
        includes(kept, id, day, warning)
          == (saved.history.get(number)?.table_id == id
            and saved_marks(saved, number) is some(marks)
            and is_marked(marks, day, warning)
            and not saved.clears(number, id, day, warning)
            and not saved.is_withdrawn(end, warning))
      }
    }
  }
}

proof fn brings_back_all_it_cleared(
  saved: Saved,
  after: Saved,
  end: Int,
  number: Int,
  kept: WarningDays,
) {
  require saved.is_same_before(after, end)
    and not saved.counts_carried
    and number < end
    and is_the_rest(kept, saved, end, number)
  require after.history.get(end)?.event is some(:taken_back(it))
    and it.rebuild == number
    and identical(it.kept, kept)
  claim every id: Text {
    every day: Day {
      every warning: Int {
        after.brings(end, id, day, warning)
          == (not saved.is_withdrawn(end, warning)
            and (saved.reaches_from_cleared(number, id, day, warning)
              or reaches_from_marks(saved, end, number, id, day, warning)))
      }
    }
  }

  meaning.the_past_is_fixed(saved, after, number)
  meaning.clears_the_same(saved, after, number)
  prove every warning: Int {
    after.is_withdrawn(end, warning) == saved.is_withdrawn(end, warning)
      and after.is_warning(end, warning) == saved.is_warning(end, warning)
  }

  prove every id: Text {
    every day: Day {
      every warning: Int {
        if saved.reaches_from_cleared(number, id, day, warning) { saved.is_warning(end, warning) }
      }
    }
  }

  prove every id: Text {
    every day: Day {
      every warning: Int {
        if after.brings_kept(end, kept, id, day, warning) {
          not saved.is_withdrawn(end, warning)
            and reaches_from_marks(saved, end, number, id, day, warning)
        }
      }
    }
  }
}
