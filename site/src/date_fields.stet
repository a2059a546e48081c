// A browser gives no text for a date that's mistyped or half typed, so its field comes back blank.
// A form that takes a blank date for an answer has to keep a mark, to tell the two apart.
import browser
import calls { CallError }
import ./layout { Field }

// This is also the field's name.
pub type End = first | last

// A date that may be left blank. `on.mistyped` says whether it now needs the mark.
pub view OptionalDate(label: Str, end: End, on.mistyped: Bool, ...input) {
  fn look(key: Str) { on.mistyped(is_mistyped(end, key) else return) }

  // Half a date sends no input event, so this looks after each key too.
  <Field
    label={label}
    type="date"
    on.input={look("")}
    on.keyup={look(event.key)}
    on.blur={look("")}
    ...
  />
}

// It's none if the field is blank and wasn't just erased, since one that came back blank has to
// keep its mark.
fn is_mistyped(end: End, key: Str) -> Bool? {
  field = try document.query_selector("input[name={end.name}]")?.as<HTMLInputElement>()

  // Half a year is given as one such as 0026.
  if field.validity.bad_input or field.value.starts_with("0") { return true }
  if not field.value.is_empty() or key is "Backspace" | "Delete" { false } else { none }
}

pub fn asking_again(end: End) -> CallError {
  message = "The {end.name} day was mistyped or half typed, and has to be entered again."
  calls.invalid(message, field: end.name)
}
