// A form's attempt is all that it holds: what has been entered, and what the board showed when it
// was opened or last stopped a press. Once anything is entered, the form's draft gets the whole
// attempt, so none of it comes back without the rest. Until then the draft is empty, so a form that
// brings nothing back is a new one.
//
// Devices keep drafts through an upgrade, so each form's has to stay in the shape that it has.

// `in_draft` reads the form's draft, and `on.keep` replaces it. `emptied` is given a changed
// attempt and the untouched one, and returns the first with nothing entered.
pub helper keeping<T: Owned + Copy + Equal>(
  if_opened_now: T,
  in_draft: fn() -> T?,
  emptied: fn(T, T) -> T,
  on.keep: T?,
) {
  // This doesn't follow the board, so that a new warning can't change what the engineer says they
  // did.
  pub var untouched = if_opened_now

  pub live attempt = in_draft() else @untouched

  pub fn change(take changed: T) {
    @untouched = emptied(changed, @untouched)
    on.keep(if changed == @untouched { none } else { some(changed) })
  }

  pub fn start_over() { @untouched = if_opened_now }
}
