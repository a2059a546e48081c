import ../../share/days { feb_2027, span }

expect span_text(feb_2027(9, 9), 2027) == "Feb 9"
expect span_text(feb_2027(9, 9), 2028) == "Feb 9 2027"
expect span_text(feb_2027(1, 27), 2027) == "Feb 1–27"
expect span_text(feb_2027(1, 28), 2027) == "All of February"
expect span_text(span("2028-02-01", "2028-02-28"), 2028) == "Feb 1–28"
expect span_text(span("2027-02-01", "2027-03-31"), 2027) == "Feb 1 – Mar 31"
expect span_text(span("2026-02-03", "2027-02-05"), 2027) == "Feb 3 2026 – Feb 5 2027"

const three_runs: List<Text> = ["Feb 1–7", "Feb 10–16", "Feb 20–26"]

expect abridge(three_runs, 29) == three_runs
expect abridge(three_runs, 28) == ["Feb 1–7", "Feb 10–16", "+1 more"]
expect abridge(three_runs, 26) == ["Feb 1–7", "+2 more"]
expect abridge(three_runs, 0) == ["Feb 1–7", "+2 more"]
