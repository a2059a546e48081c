// Days, and runs of them. A set of days is a list of spans, which may overlap until it's `merged`.
import time

// A day is counted from January 1, 1970, so that widening a span is plain arithmetic.
pub type Day = time.DayNumber

pub const first_day: Day = -719_528  // January 1 of the year 0
pub const last_day: Day = 2_932_896  // December 31, 9999

pub const start_of_2000: Day = 10_957

// No warning, rebuild or backfill may include such a day. That catches a year that was typed with
// two digits.
pub fn is_too_early(day: Day) -> Bool { day < start_of_2000 }

// A span includes both of its ends.
pub data Span { first: Day, last: Day } where first <= last

pub fn Span.between(first: time.Date, last: time.Date) -> Span? {
  claim every day: Day {
    (result is some(span) and span.has(day)) == is_between(first, last, day)
  }

  (from, to) = (first.day_number(), last.day_number())
  if from <= to { Span { first: from, last: to } } else { none }
}

pub spec fn is_between(first: time.Date, last: time.Date, day: Day) -> Bool {
  first.day_number() <= day <= last.day_number()
}

pub fn Span.first_date(self) -> time.Date { time.Date.from_day_number(@first) }
pub fn Span.last_date(self) -> time.Date { time.Date.from_day_number(@last) }
pub fn Span.has(self, day: Day) -> Bool { @first <= day <= @last }
pub fn Span.meets(self, other: Span) -> Bool { @first <= other.last and other.first <= @last }
pub fn Span.length(self) -> Int { @last - @first + 1 }

// Returns the calendar month that a day is in.
pub fn month_of(day: Day) -> Span {
  claim result.has(day)

  date = time.Date.from_day_number(day)
  first = day - date.day + 1
  Span { first, last: first + time.days_in_month(date.year, date.month) - 1 }
}

pub proof fn months_match_the_calendar(day: Day, other: Day) {
  claim month_of(day).has(other)
    == (time.Date.from_day_number(day).year_month()
      == time.Date.from_day_number(other).year_month())
  claim if month_of(day).has(other) { month_of(other) == month_of(day) }
}

pub fn covers(spans: [Span], day: Day) -> Bool { spans.any(span => span.has(day)) }

// Returns the days of `spans` that aren't in `cuts`.
pub fn without(spans: [Span], cuts: [Span]) -> List<Span> {
  claim every day: Day {
    covers(result, day) == (covers(spans, day) and not covers(cuts, day))
  }

  Runs(cuts).cut_from(spans)
}

// Returns the days that are in both.
pub fn common(spans: [Span], others: [Span]) -> List<Span> {
  claim every day: Day {
    covers(result, day) == (covers(spans, day) and covers(others, day))
  }

  without(spans, without(spans, others))
}

pub fn are_apart(spans: [Span], others: [Span]) -> Bool {
  claim result == every day: Day { not (covers(spans, day) and covers(others, day)) }

  not Runs(others).meets(spans)
}

// Returns the same days in order, in as few spans as will hold them.
pub fn merged(spans: [Span]) -> List<Span> {
  claim every day: Day { covers(result, day) == covers(spans, day) }
  claim are_in_order(result)

  in_order = spans.sorted_by(span => span.first)
  var runs = List<Span>()
  for at, span in in_order {
    invariant every day: Day { covers(runs, day) == covers(in_order[..at], day) }

    if runs.last() is some(run) and span.first <= run.last + 1 {
      runs[runs.size - 1] = Span { first: run.first, last: max(run.last, span.last) }
    } else {
      runs.push(span)
    }
  }

  runs
}

// Each span comes after all those before it, with a gap.
pub spec fn are_in_order(spans: [Span]) -> Bool {
  every later in 0..spans.size {
    every earlier in 0..later { spans[earlier].last + 1 < spans[later].first }
  }
}

// Returns one span that has all of these days, or none if there aren't any.
pub fn extent(spans: [Span]) -> Span? {
  claim every day: Day {
    if covers(spans, day) { result is some(whole) and whole.has(day) }
  }

  var whole = try spans.first()
  for span in spans {
    whole = Span { first: min(whole.first, span.first), last: max(whole.last, span.last) }
  }

  whole
}

pub fn count(spans: [Span]) -> Int { merged(spans).sum(span => span.length()) }

// Some days, put in order once so that they can be searched. Use it to compare them with many
// lists.
pub type Runs { pub readonly spans: List<Span> }
  claim are_in_order(@spans)

pub fn Runs.new(spans: [Span]) -> Runs {
  claim every day: Day { covers(result.spans, day) == covers(spans, day) }

  Runs { spans: merged(spans) }
}

// Says whether any of these days is in `others`.
pub fn Runs.meets(self, others: [Span]) -> Bool {
  claim result == any day: Day { covers(@spans, day) and covers(others, day) }

  others.any(other => @meets_span(other))
}

fn Runs.meets_span(self, other: Span) -> Bool {
  claim result == any day: Day { covers(@spans, day) and other.has(day) }

  at = @count_before(other.first)
  at < @spans.size and @spans[at].first <= other.last
}

// Returns the days of `others` that aren't among these.
pub fn Runs.cut_from(self, others: [Span]) -> List<Span> {
  claim every day: Day {
    covers(result, day) == (covers(others, day) and not covers(@spans, day))
  }

  var left = List<Span>()
  for other in others { @add_gaps(edit left, other) }
  left
}

fn Runs.add_gaps(self, edit gaps: List<Span>, within: Span) {
  claim every day: Day {
    covers(gaps, day) == (covers(old gaps, day) or (within.has(day) and not covers(@spans, day)))
  }

  var first = within.first
  for at in @count_before(first)..@spans.size {
    run = @spans[at]
    if run.first > within.last { break }
    if run.first > first { gaps.push(Span { first, last: run.first - 1 }) }
    if run.last >= within.last { return }
    first = run.last + 1
  }

  gaps.push(Span { first, last: within.last })
}

// Returns how many runs end before this day.
fn Runs.count_before(self, day: Day) -> Size {
  claim result <= @spans.size
  claim every at in 0..@spans.size { (at < result) == (@spans[at].last < day) }

  @spans.partition_point(run => run.last < day)
}
