// The ways in which one table draws on another, and how each widens a run of bad days.
import ./days { Day, Span }

pub type WindowDays = Int where 2 <= it <= 366, "Choose a window of 2 to 366 days."

pub type Draw = daily | rolling(WindowDays) | monthly

// Says whether `day` of a table is built from `input_day` of its input. Every claim about where bad
// data goes rests on this definition.
pub spec fn feeds(draw: Draw, input_day: Day, day: Day) -> Bool {
  match draw {
    :daily => input_day == day
    :rolling(length) => day - length < input_day <= day
    :monthly => days.month_of(input_day).has(day)
  }
}

// Returns the days that are built from any day of `input`.
pub fn Draw.widen(self, input: Span) -> Span {
  claim result.first <= input.first and input.last <= result.last
  claim every day: Day {
    result.has(day) == any input_day: Day { input.has(input_day) and feeds(self, input_day, day) }
  }

  match self {
    :daily => input
    :rolling(length) => Span {
      first: input.first,
      last: min(input.last + length - 1, days.last_day),
    }
    :monthly => Span {
      first: days.month_of(input.first).first,
      last: days.month_of(input.last).last,
    }
  }
}

pub fn Draw.widen_all(self, inputs: [Span]) -> List<Span> {
  claim every day: Day {
    days.covers(result, day) == any input_day: Day {
      days.covers(inputs, input_day) and feeds(self, input_day, day)
    }
  }

  inputs.map(input => @widen(input))
}

// Returns a span that has every day of the input which any of `built` is built from.
pub fn Draw.look_back(self, built: Span) -> Span {
  claim every day: Day {
    every input_day: Day {
      if built.has(day) and feeds(self, input_day, day) { result.has(input_day) }
    }
  }

  match self {
    :daily => built
    :monthly => {
      prove every day: Day {
        every input_day: Day { feeds(self, input_day, day) == feeds(self, day, input_day) }
      } by {
        days.months_match_the_calendar(day, input_day)
        days.months_match_the_calendar(input_day, day)
      }

      @widen(built)
    }
    :rolling(length) => Span {
      first: max(built.first - length + 1, days.first_day),
      last: built.last,
    }
  }
}
