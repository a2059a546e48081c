// Stops a press if what it's about has changed since the screen was opened, or since the last stop.
import calls { Seen }

const double_click_time = 500ms

// Use this in place of `calls.deciding_on`, which stops nothing for a change that's first drawn as
// someone signs in again. It counts a person's own changes too, so leave the screen after a save.
pub helper watching<T: Owned + Copy + Equal>(shown: T) {
  var noticed = shown

  // Fails once after a change, so that the person can look, and then press again.
  pub fn confirm() -> Seen<T> {
    // allow(unchecked-edit): A refresh changes `shown`, and never this.
    seen = Seen.of(@noticed)
    if @noticed != shown { notice_soon(shown) }
    seen.check_unchanged(shown)
    seen
  }

  // The second half of a double click doesn't show that they've looked.
  action notice_soon(take value: T) {
    skip if running

    await sleep(double_click_time)
    @noticed = value
  }
}
