// Days, and runs of them. A set of days is a list of spans, which may overlap until it's `merged`.
import time

// A day is counted from January 1, 1970, so that widening a span is plain arithmetic.
pub type Day = time.DayNumber

pub const last_day: Day = 2_932_896  // December 31, 9999

// A span includes both of its ends.
pub data Span { first: Day, last: Day } where first <= last

pub fn Span.between(first: time.Date, last: time.Date) -> Span? {
  claim every day: Day {
    (result is some(span) and span.has(day)) == is_between(first, last, day)
  }

  (from, to) = (first.day_number(), last.day_number())
  if from <= to { Span { first: from, last: to } } else { none }
}

pub spec fn is_between(first: time.Date, last: time.Date, day: Day) -> Bool {
  first.day_number() <= day <= last.day_number()
}

pub fn Span.first_date(self) -> time.Date { time.Date.from_day_number(@first) }
pub fn Span.last_date(self) -> time.Date { time.Date.from_day_number(@last) }
pub fn Span.has(self, day: Day) -> Bool { @first <= day <= @last }
pub fn Span.length(self) -> Int { @last - @first + 1 }

// Returns the calendar month that a day is in.
pub fn month_of(day: Day) -> Span {
  claim result.has(day)

  date = time.Date.from_day_number(day)
  first = day - date.day + 1
  Span { first, last: first + time.days_in_month(date.year, date.month) - 1 }
}

pub proof fn months_match_the_calendar(day: Day, other: Day) {
  claim month_of(day).has(other)
    == (time.Date.from_day_number(day).year_month()
      == time.Date.from_day_number(other).year_month())
  claim if month_of(day).has(other) { month_of(other) == month_of(day) }
}

pub fn covers(spans: [Span], day: Day) -> Bool { spans.any(span => span.has(day)) }

// Returns the days of `spans` that aren't in `cuts`.
pub fn without(spans: [Span], cuts: [Span]) -> List<Span> {
  claim every day: Day {
    covers(result, day) == (covers(spans, day) and not covers(cuts, day))
  }

  var left: List<Span> = spans
  for cut in cuts { left = without_span(left, cut) }
  left
}

fn without_span(spans: [Span], cut: Span) -> List<Span> {
  claim every day: Day {
    covers(result, day) == (covers(spans, day) and not cut.has(day))
  }

  var left = List<Span>()
  for span in spans {
    if span.first < cut.first {
      left.push(Span { first: span.first, last: min(span.last, cut.first - 1) })
    }

    if span.last > cut.last {
      left.push(Span { first: max(span.first, cut.last + 1), last: span.last })
    }
  }

  left
}

// Returns the days that are in both.
pub fn common(spans: [Span], others: [Span]) -> List<Span> {
  claim every day: Day {
    covers(result, day) == (covers(spans, day) and covers(others, day))
  }

  without(spans, without(spans, others))
}

pub fn are_apart(spans: [Span], others: [Span]) -> Bool {
  claim result == every day: Day { not (covers(spans, day) and covers(others, day)) }

  shared_days = common(spans, others)
  prove shared_days.is_empty() or covers(shared_days, shared_days[0].first)
  shared_days.is_empty()
}

// Returns the same days in order, in as few spans as will hold them.
pub fn merged(spans: [Span]) -> List<Span> {
  claim every day: Day { covers(result, day) == covers(spans, day) }
  claim every i in 1..result.size { result[i - 1].last + 1 < result[i].first }

  in_order = spans.sorted_by(span => span.first)
  var runs = List<Span>()
  for at, span in in_order {
    invariant every day: Day { covers(runs, day) == covers(in_order[..at], day) }

    if runs.last() is some(run) and span.first <= run.last + 1 {
      runs[runs.size - 1] = Span { first: run.first, last: max(run.last, span.last) }
    } else {
      runs.push(span)
    }
  }

  runs
}

pub fn count(spans: [Span]) -> Int { merged(spans).sum(span => span.length()) }
