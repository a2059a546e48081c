# Notes

## Open questions about the spec
Each has the answer that the app gives today.

- **Does fixing a source fix what was built from it?** No. Each table keeps its bad days until it is rebuilt itself.
- **What does changing a link do to the past?** A link says how a table has always been built. So a new link or table picks up every earlier warning that wasn't withdrawn, and an old rebuild stops counting if the new input was bad at the time. Removing a link takes away the days that only it reached, but never makes a held-back rebuild count.
- **Should moving a table to a new source clear its bad days?** Today it does, with no rebuild. The reports that were built from the old source's bad data show as clean, and once that source is fixed its warning shows as cleared. The alternative is a link that applies from a given day.
- **Should a table that's new start with old warnings?** Today it does, even if they were fixed in its inputs before it existed, until a rebuild of it is recorded. The alternative is to count listing it as a rebuild.
- **Does an old rebuild count against a warning that a new link brings?** Yes, if the new input had been fixed by then. Its engineer was never shown that warning, but the rebuild did use clean inputs.
- **Is a rebuild form that's reloaded, or returned to with Back, still the same form?** No. It shows the warnings as they are now, and stops no press for them. The note comes back, but dates that weren't typed start again from the days that are ready, so they may take in a new warning's. The alternative is to have the engineer tick each warning that the rebuild fixes.
- **Should one new warning stop two presses?** Today it can. If the server refuses a rebuild for it, the page stops the next press too, though the refusal says to record it again. That errs on the safe side.
- **Are analysts told when a report that they follow is removed?** Only in the history. It leaves their first screen, even if it had bad days.
- **Does the history record a change to a table's name, kind or description?** No, and earlier entries show its new name.
- **Which days does a monthly total spoil?** The whole calendar month, including the days before the bad one.
- **Are days that haven't come yet affected?** Yes, if a window or a month reaches them. A rebuild may cover them too, and a later warning marks them again.
- **Who may see the board?** Only people who were invited, since it describes a company's systems.

## Rules that must always hold
Who may do what:
- A visitor sees nothing.
- An analyst sees every table, warning and rebuild, and chooses what to follow.
- An engineer also lists, changes and removes tables, posts and withdraws warnings, records rebuilds, and invites or disables analysts.
- An admin also gives out roles, and can load an example onto an empty board.
- Nobody sees or changes what someone else follows.

The data:
- A table's bad days are exactly those reached along any path from a warning, less those that a later rebuild has cleared.
- A rebuild clears a day only if all its inputs were clean when it was recorded, whatever the engineer's screen showed.
- No day is shown as clean while a day that it's built from is bad.
- Recording a rebuild never clears a warning that its engineer hasn't been shown.
- No table is built from itself, however indirectly, or from one that isn't listed.
- History is never rewritten, and nobody acts in someone else's name.

## Other rules that a user would notice
- A window of N days is the day itself and the N − 1 before it. N is from 2 to 366.
- A warning is about days from the year 2000 on that have begun somewhere on Earth.
- Any engineer can withdraw a false alarm, with a reason. Days that another warning reaches stay bad.
- A rebuild that's held back is still recorded, and has to be recorded again once its inputs are clean.
- If a table's warnings change while its rebuild form is open, the next press is stopped, even if the engineer has had to sign in again.
- Removing a table is stopped once in the same way, if a colleague has changed it while the editor was open.
- No two tables have the same name, whatever its capitals.
- A table has up to 100 inputs, and may draw on one source in several ways.
- A table can't be removed while another draws on it. Its history stays.
