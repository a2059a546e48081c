// How days are written, and which day it is for the reader.
import locale
import time { Date }
import ../../share/days { Day, Span }

pub var today = local_today()

fn local_today() -> Date {
  now = Clock.now()
  locale.local_date(now) else time.date(now)
}

// A board may be left open overnight.
pub fn refresh_today() { @today = local_today() }

// Gives text such as "Feb 11–16, Feb 23".
pub fn describe(spans: [Span]) -> Text { runs_of(spans).join(", ") }

// Days that come within a sentence, where a whole month has no capital.
pub fn in_sentence(spans: [Span]) -> Text { describe(spans).replace("All of", "all of") }

// Days that begin a sentence, where only the first run can have one.
pub fn opening(spans: [Span]) -> Text { describe(spans).replace(", All of", ", all of") }

pub fn runs_of(spans: [Span]) -> List<Text> {
  days.merged(spans).map(span => span_text(span, @today.year))
}

// Shortens a list of runs to about `room` characters, as in ["Feb 1–7", "+2 more"].
pub fn abridge(runs: [Text], room: Int) -> List<Text> {
  // No run is cut short, at least one is given, and the rest are counted.
  claim result == runs
    or any shown in 1..runs.size { result == runs[..shown] + ["+{runs.size - shown} more"] }
  claim if fits(runs, room) { result == runs } else { fits(result, room) or result.size <= 2 }

  if runs.size <= 1 or fits(runs, room) { return runs }

  var shown = 1
  while shown + 1 < runs.size and fits(first_runs(runs, shown + 1), room) {
    invariant 1 <= shown < runs.size and (shown == 1 or fits(first_runs(runs, shown), room))

    shown += 1
  }

  first_runs(runs, shown)
}

fn fits(parts: [Text], room: Int) -> Bool { parts.join(", ").char_count() <= room }

fn first_runs(runs: [Text], count: Size) -> List<Text> {
  runs[..count] + ["+{runs.size - count} more"]
}

pub fn describe_day(day: Day) -> Text { describe([Span { first: day, last: day }]) }

pub fn count_text(spans: [Span]) -> Text { days.count(spans).with_noun("day", "days") }

// The year is left out if it's this one.
fn span_text(span: Span, this_year: Int) -> Text {
  (first, last) = (span.first_date(), span.last_date())
  if first.year != last.year {
    return "{day_text(first)} {first.year} – {day_text(last)} {last.year}"
  }

  year: Text = if first.year == this_year { "" } else { " {first.year}" }
  if first == last { return "{day_text(first)}{year}" }
  if span == days.month_of(span.first) { return "All of {month_name(first)}{year}" }
  if first.month == last.month { return "{day_text(first)}–{last.day}{year}" }
  "{day_text(first)} – {day_text(last)}{year}"
}

pub fn month_name(date: Date) -> Text { time.month_names[date.month - 1] }

fn day_text(date: Date) -> Text { "{month_name(date).first_bytes(3)} {date.day}" }
