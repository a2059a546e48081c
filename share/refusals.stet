// The refusals that several calls give, or that the page reads or gives too.
import calls { CallError }
import json { Json }
import time { Date }
import ./days { Span }

// ## Dates

// Returns the days from a form's first to its last.
pub fn checked_span(first: Date, last: Date) -> Span {
  if days.is_too_early(first.day_number()) {
    fail calls.invalid("Choose a day in 2000 or later.", field: "first")
  }

  Span.between(first, last) else fail out_of_order()
}

pub fn out_of_order() -> CallError {
  calls.invalid("The last day can't be before the first.", field: "last")
}

// ## Rebuilds

// When a rebuild or a backfill is refused for a colleague's change, the refusal's code tells the
// page what it named.
const prefix = "new_warning_"

pub fn code_for(warning: Int) -> Text {
  claim warning_in(result) == warning

  "{prefix}{warning}"
}

pub fn warning_in(code: Str) -> Int? { code.strip_prefix(prefix)?.to_int() }

// ## Backfills

pub data NewWarning { number: Int, table_ids: List<Text> }

// `removed` is the ids of tables.
pub data Surprises { removed: List<Text>, warnings: List<NewWarning> }

pub Surprises is Json

pub fn Surprises.code(self) -> Text { json.encode(self) }
pub fn surprises_in(code: Str) -> Surprises? { json.try_decode<Surprises>(code) }

// The page stops a press in the same words as the server does.
pub fn reached_text(title: Str, table_names: [Text]) -> Text {
  "“{title}” has reached {some_of(table_names)}."
}

// Hundreds of names would bury the warning's title.
pub fn some_of(names: [Text]) -> Text {
  if names.size <= 12 { return names.join(", ") }
  "{names[..10].join(", ")} and {names.size - 10} more tables"
}

expect some_of(List.filled(13, Text("a"))) == "a, a, a, a, a, a, a, a, a, a and 3 more tables"

pub fn removed_text(table_name: Str) -> Text { "{table_name} has been removed." }

pub fn stop_text(changes: [Text]) -> Text {
  "Nothing was recorded. {changes.join(" ")} If the ticked rows are still right, record them again."
}
