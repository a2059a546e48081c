pub fn date(text: Str) -> time.Date { time.Date.parse(text) else panic("not a date") }

pub fn span(first: Str, last: Str) -> Span {
  Span.between(date(first), date(last)) else panic("the dates are out of order")
}

// Scenes start on March 1, 2027. A page leaves out the present year, so it only prints 2026.
pub fn feb_2026(first: Int, last: Int) -> Span {
  span("2026-02-{first.zero_pad(2)}", "2026-02-{last.zero_pad(2)}")
}

pub fn feb_2027(first: Int, last: Int) -> Span {
  span("2027-02-{first.zero_pad(2)}", "2027-02-{last.zero_pad(2)}")
}

expect start_of_2000 == date("2000-01-01").day_number()
expect Span.between(date("2027-02-02"), date("2027-02-01")) is none

test "a month runs from its first day to its last, in a leap year too" {
  expect month_of(date("2027-02-14").day_number()) == feb_2027(1, 28)
  expect month_of(date("2028-02-01").day_number()) == span("2028-02-01", "2028-02-29")
  expect month_of(date("2026-12-31").day_number()) == span("2026-12-01", "2026-12-31")
  expect month_of(last_day) == span("9999-12-01", "9999-12-31")
}

test "cutting the middle out of a span leaves both ends" {
  expect without([feb_2027(1, 9)], [feb_2027(3, 4), feb_2027(9, 12)])
    == [feb_2027(1, 2), feb_2027(5, 8)]
  expect without([feb_2027(3, 4)], [feb_2027(1, 9)]).is_empty()
  expect common([feb_2027(1, 9)], [feb_2027(3, 4), feb_2027(9, 12)])
    == [feb_2027(3, 4), feb_2027(9, 9)]
}

test "spans that overlap or touch are merged, and no day is counted twice" {
  spans = [feb_2027(8, 9), feb_2027(1, 4), feb_2027(2, 3), feb_2027(5, 6)]
  expect merged(spans) == [feb_2027(1, 6), feb_2027(8, 9)]
  expect count(spans) == 8 and count([]) == 0
}

test "days that have been put in order are cut from spans that haven't" {
  runs = Runs([feb_2027(20, 21), feb_2027(3, 4), feb_2027(9, 12)])
  expect runs.cut_from([feb_2027(11, 25), feb_2027(1, 3)])
    == [feb_2027(13, 19), feb_2027(22, 25), feb_2027(1, 2)]
  expect runs.meets([feb_2027(25, 26), feb_2027(12, 12)])
    and not runs.meets([feb_2027(13, 19), feb_2027(1, 2)])
}
