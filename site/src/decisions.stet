// Stops a press if what it's about has changed since the screen was opened, or since the last stop.
import calls { CallError, Seen }

const double_click_time = 500ms

// The second half of a double click doesn't show that they've looked, so it gets the same stop.
pub helper stopping() {
  var recent: CallError? = none

  pub fn check_has_looked() {
    if @recent is some(error) { fail error }
  }

  // Stops the press if what's shown isn't what was noticed. `notice` has to catch up with it, so
  // that the person can look, and then press again.
  pub fn confirm<T: Owned + Copy + Equal>(noticed: T, shown: T, notice: fn()) -> Seen<T> {
    check_has_looked()

    // allow(unchecked-edit): A refresh changes `shown`, and never `noticed`.
    seen = Seen.of(noticed)
    seen.check_unchanged(shown) catch error {
      notice()
      fail hold(error)
    }

    seen
  }

  // Returns the error, for the caller to fail with.
  pub fn hold(error: CallError) -> CallError {
    keep_briefly(copy error)
    error
  }

  action keep_briefly(take error: CallError) {
    restart if running

    @recent = error
    await sleep(double_click_time)
    @recent = none
  }
}

// Use this in place of `calls.deciding_on`, which stops nothing for a change that's first drawn as
// someone signs in again. It counts a person's own changes too, so leave the screen after a save.
// A form that comes back keeps what was noticed in its attempt, and uses `stopping` directly.
pub helper watching<T: Owned + Copy + Equal>(shown: T) {
  var noticed = shown
  live stops = stopping()

  // Fails once after a change.
  pub fn confirm() -> Seen<T> {
    @stops.confirm(copy @noticed, shown, () => { @noticed = shown })
  }

  // Pass the server's refusals through this, so that a change which it has stopped a press for
  // doesn't stop another.
  pub fn take_note(error: CallError) -> CallError {
    if error.code != "changed_elsewhere" { return error }
    @noticed = shown
    @stops.hold(error)
  }
}
