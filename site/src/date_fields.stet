// A browser gives no text for a date that's mistyped or half typed, so its field comes back blank.
// A form that takes a blank date for an answer has to keep a mark, to tell the two apart.
import browser
import calls { CallError }

// This is also the field's name.
pub type End = first | last

// Call this after each input and each key, since half a date sends no input event. It's none if the
// field is blank and wasn't just erased, since one that came back blank has to keep its mark.
pub fn is_mistyped(end: End, key: Str = "") -> Bool? {
  field = try document.query_selector("input[name={end.name}]")?.as<HTMLInputElement>()

  // Half a year is given as one such as 0026.
  if field.validity.bad_input or field.value.starts_with("0") { return true }
  if not field.value.is_empty() or key is "Backspace" | "Delete" { false } else { none }
}

pub fn asking_again(end: End) -> CallError {
  message = "The {end.name} day was mistyped or half typed, and has to be entered again."
  calls.invalid(message, field: end.name)
}
