// When a rebuild or a backfill is refused for a colleague's change, the refusal's code tells the
// page what it named.
import json { Json }

const prefix = "new_warning_"

pub fn code_for(warning: Int) -> Text {
  claim warning_in(result) == warning

  "{prefix}{warning}"
}

pub fn warning_in(code: Str) -> Int? { code.strip_prefix(prefix)?.to_int() }

// ## Backfills

pub data NewWarning { number: Int, table_ids: List<Text> }

// `removed` is the ids of tables.
pub data Surprises { removed: List<Text>, warnings: List<NewWarning> }

pub Surprises is Json

pub fn Surprises.code(self) -> Text { json.encode(self) }
pub fn surprises_in(code: Str) -> Surprises? { json.try_decode<Surprises>(code) }

// The page stops a press in the same words as the server does.
pub fn reached_text(title: Str, table_names: [Text]) -> Text {
  "“{title}” has reached {some_of(table_names)}."
}

// Hundreds of names would bury the warning's title.
pub fn some_of(names: [Text]) -> Text {
  if names.size <= 12 { return names.join(", ") }
  "{names[..10].join(", ")} and {names.size - 10} more tables"
}

expect some_of(List.filled(13, Text("a"))) == "a, a, a, a, a, a, a, a, a, a and 3 more tables"

pub fn removed_text(table_name: Str) -> Text { "{table_name} has been removed." }

pub fn stop_text(changes: [Text]) -> Text {
  "Nothing was recorded. {changes.join(" ")} If the ticked rows are still right, record them again."
}
