// When a rebuild is refused for a new warning, the refusal's code tells the page which one.
const prefix = "new_warning_"

pub fn code_for(warning: Int) -> Text {
  claim warning_in(result) == warning

  "{prefix}{warning}"
}

pub fn warning_in(code: Str) -> Int? { code.strip_prefix(prefix)?.to_int() }
