// The ways in which one table draws on another, and how each widens a run of bad days.
import ./days { Day, Span }

pub type WindowDays = Int where 2 <= it <= 366, "Choose a window of 2 to 366 days."

pub type Draw = daily | rolling(WindowDays) | monthly

// Says whether `day` of a table is built from `input_day` of its input. Every claim about where bad
// data goes rests on this definition.
pub spec fn feeds(draw: Draw, input_day: Day, day: Day) -> Bool {
  match draw {
    :daily => input_day == day
    :rolling(length) => day - length < input_day <= day
    :monthly => days.month_of(input_day).has(day)
  }
}

// Returns the days that are built from any day of `input`.
pub fn Draw.widen(self, input: Span) -> Span {
  claim result.first <= input.first and input.last <= result.last
  claim every day: Day {
    result.has(day) == any input_day: Day { input.has(input_day) and feeds(self, input_day, day) }
  }

  match self {
    :daily => input
    :rolling(length) => Span {
      first: input.first,
      last: min(input.last + length - 1, days.last_day),
    }
    :monthly => Span {
      first: days.month_of(input.first).first,
      last: days.month_of(input.last).last,
    }
  }
}

pub fn Draw.widen_all(self, inputs: [Span]) -> List<Span> {
  claim every day: Day {
    days.covers(result, day) == any input_day: Day {
      days.covers(inputs, input_day) and feeds(self, input_day, day)
    }
  }

  inputs.map(input => @widen(input))
}
