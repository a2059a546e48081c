// A table's bad days, on a calendar.
import time { Date }
import ../../share/days { Day, Span }
import ../../src/board { Cause, ListedTable }
import ./dates

const months_at_a_time = 6

// Draws the months that have a bad day, beginning with the latest few.
pub view Calendar(table: ListedTable) {
  var limit = months_at_a_time
  live months = months_of(table.bad)
  live hidden = max(0, @months.size - @limit)

  if @hidden > 0 {
    <button class="link" on.click={@limit += months_at_a_time}>"Show earlier months"</button>
  }
  <div class="calendar">
    for month in @months[@hidden..] key month.first { <Month month={month} causes={table.causes}/> }
  </div>
}

fn months_of(spans: [Span]) -> List<Span> {
  var months = List<Span>()
  for span in spans {
    for year_month in span.first_date().year_month().through(span.last_date().year_month()) {
      month = days.month_of(year_month.first_day().day_number())
      if months.last() != month { months.push(month) }
    }
  }

  months
}

view Month(month: Span, causes: [Cause]) {
  live first = month.first_date()

  <div class="month">
    <h3>"{dates.month_name(@first)} {@first.year}"</h3>
    for i, initial in ["M", "T", "W", "T", "F", "S", "S"] key i {
      <span class="weekday" aria-hidden="true">{initial}</span>
    }
    for _ in 1..@first.weekday() { <span class="blank"></span> }
    for day in month.first..=month.last { <DayCell day={day} causes={causes}/> }
  </div>
}

view DayCell(day: Day, causes: [Cause]) {
  live date = Date.from_day_number(day)
  live titles = causes.filter(cause => days.covers(cause.days, day)).map(cause => cause.title)
  live verdict = if @titles.is_empty() { "clean" } else { @titles.join("; ") }

  <span
    class="day"
    class.bad={not @titles.is_empty()}
    class.today={@date == dates.today}
    data-tip="{dates.describe_day(day)}: {@verdict}"
  >
    "{@date.day}"
  </span>
}
