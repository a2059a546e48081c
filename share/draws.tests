import ./days { feb_2027, span }

expect Draw.daily.widen(feb_2027(9, 10)) == feb_2027(9, 10)

test "a window carries a bad day forward, and never back" {
  expect Draw.rolling(7).widen(feb_2027(9, 9)) == feb_2027(9, 15)
  expect Draw.rolling(3).widen(feb_2027(27, 28)) == span("2027-02-27", "2027-03-02")
}

test "a monthly total is spoiled for every month that has a bad day" {
  expect Draw.monthly.widen(feb_2027(9, 9)) == feb_2027(1, 28)
  expect Draw.monthly.widen(span("2026-12-31", "2027-01-01")) == span("2026-12-01", "2027-01-31")
}

test "a window stops at the end of the calendar" {
  last_days = span("9999-12-30", "9999-12-31")
  expect Draw.rolling(366).widen(last_days) == last_days
}
