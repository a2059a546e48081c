# Notes

## Rules that must always hold
Who may do what:
- A visitor sees nothing. Only people who were invited see the board.
- An analyst sees every table, warning and rebuild, and chooses what to follow.
- An engineer also lists, changes and removes tables, posts and withdraws warnings, records rebuilds and backfills, takes back rebuilds, and invites or disables analysts.
- An admin also gives out roles, and can load an example onto an empty board.
- Nobody sees or changes what someone else follows or has dismissed.

The data:
- A table's bad days are exactly those reached along any path from a warning, a kept day or a day whose rebuild was taken back, less those that a later rebuild has cleared.
- No day is shown as clean while a day that it's built from is bad.
- A listed table's bad day only becomes clean by a rebuild, a withdrawal or a correction of inputs.
- A rebuild clears a day only if all its inputs were clean when it was recorded, whatever the engineer's screen showed.
- A rebuild or a backfill never clears a warning that its engineer hasn't been shown.
- A backfill leaves exactly the bad days that recording its rebuilds singly, inputs first, would leave at that moment. It's saved whole or not at all.
- A backfill never records a table or a day that its engineer didn't choose, even from a form that has come back.
- A correction never clears a day that also came by a link which was really removed, and not marked as a mistake.
- A rebuild is taken back at most once. That never makes a bad day clean, and never brings back a withdrawn warning.
- No table is built from itself, however indirectly, or from one that isn't listed.
- History is never rewritten, and nobody acts in someone else's name.
- A board that an earlier release saved opens with the same bad days.

The screens:
- Every hyperlink that a person is shown leads to the screen that it names.
- A diagram shows each table's whole name, and never a date or a run of days that's cut short. No box covers another box or a label.

## Other rules that a user would notice
Warnings and rebuilds:
- A window of N days is the day itself and the N − 1 before it, and N is from 2 to 366. A bad day spoils the whole calendar month of a monthly total.
- No warning, rebuild or backfill includes a day before 2000, and a warning's days have to have begun somewhere on Earth.
- Days that haven't come yet are bad if a window or a month reaches them. A rebuild may cover them too, and a later warning marks them again.
- Any engineer can withdraw a false alarm, with a reason. Days that another warning reaches stay bad.
- A rebuild that's held back is still recorded, and never counts. It has to be recorded again once its inputs are clean.

Changing a table's inputs:
- Each day of any table that would lose a warning keeps it, as if the warning had also been posted about that day at the moment of the change. Fixing or removing the old source doesn't clear it. The warning stays open, and its screen lists the kept days that are still bad.
- A correction is a change that's saved with "The old inputs were listed by mistake", and the history says so. The box is off each time that the editor opens, even after a reload or Back, and does nothing if the inputs are the same.
- A correction only takes away what came by the links that it removes, so kept days stay. In any table, a day becomes a kept day instead if it had also come by a link that was really removed, and hasn't been rebuilt since or has come back with a take-back. That's so even if both links were on one path: if Daily is moved from Raw to Staging, and Weekly's link to Daily is then corrected, Weekly keeps its days.
- A day didn't come by a link if it had been rebuilt, and was only bad again because of another link. To change how a table draws on a source is to remove one link and add another.
- A new link or table picks up kept days, and every earlier warning that wasn't withdrawn, even one that had been fixed in its inputs. An old rebuild counts against those if the new input was clean at the time and the rebuild is never taken back, and otherwise stops counting.

Forms that come back:
- Once anything is typed or ticked, the form for a warning, a rebuild or a backfill comes back whole after a reload, Back, a hyperlink or a closed tab. It's the same form, so what has changed since it was first opened still stops a press. A form that brings nothing back is a new one.
- It stays on the device, even through a sign-out, until it's recorded, canceled or discarded, or has been left for six months. Each table has its own forms, each warning has its own backfill, and so has the Rebuilds screen.
- If it comes back with a date that was mistyped or half typed, every press records nothing and names that date, until it's entered again. Backspace or Delete in the empty field leaves an optional one blank.

Presses that are stopped:
- A colleague's change stops the next press once, even if the engineer has had to sign in again. A press within half a second of a stop is taken for the rest of a double click, and is stopped too.
- A rebuild is stopped if its table's warnings have changed, and a table's removal if the table has.
- A backfill is stopped if any row's table, ticked or not, has gained or lost a warning or been removed, or if a warning that it already had has spread to the row's days. The form says what changed.
- If the change reaches the server first, the press is refused if it would clear a warning that wasn't shown, or includes a removed table. What the refusal names stops no further press, and anything else still does.
- A rebuild's refusal names one warning. A backfill's names each removed table, and each such warning with the tables that it has reached, or ten of them if there are over 12.

Backfills:
- An open warning's screen offers a form for the tables and days where that warning is still bad, kept days included. The Rebuilds screen offers one for every bad day. Neither does if there are none.
- A row comes after everything that it's built from, by today's links, and none starts ticked. It keeps the days that it opened with, even once a colleague has rebuilt those, and drops out if its table is removed. An optional first and last day cut every row's days.
- A row names every warning on the days that it has left. A ticked one says which would be cleared, and which each input would hold back, counting the other ticks.
- One press records a rebuild of each ticked row that has days left, by the links at that moment. With no days ticked, or dates out of order, it records nothing and says why.
- A double click or a retry records it once. If nobody can say whether a press was saved, the next one repeats it, unless the form has been edited. Only the server's refusal stops that one.
- A backfill has a screen of its own, with each table's rebuilt, cleared and held-back days. The press opens it, and so does its one item on the History screen. A table's own history gives that table's part.
- If two of its tables are linked later, they count as rebuilt in the order that its screen lists them.

Taking back a rebuild:
- Any engineer can take back a rebuild that cleared days of a table that's still listed, however old it is, with a reason. That's offered beside it in the history, and on a backfill's screen, where it's for that table alone.
- The days that it cleared get back the warnings that it cleared from them, as if those were posted again just then. So do the days that are built from those, even if either has been rebuilt in between. Those other rebuilds aren't marked, and the other warnings that they cleared stay cleared.
- It brings back all that it cleared even if inputs have changed in between, as a correction or not. What today's links don't bring to the table becomes kept days. A later correction takes away the days that only came back by its mistaken link.
- The history's item gives the days that the rebuild had cleared, even if their warnings have all been withdrawn. The rebuild is marked with who took it back, and a backfill's item says how many of its tables were.
- The form stays open if a colleague takes the rebuild back or removes its table, and the press is then refused, saying which. A removed table's own screen goes, with its form.

Tables:
- No two tables have the same name, whatever its capitals, the length of its gaps, or any characters that a screen doesn't show, such as a zero-width space. Letters from different alphabets count as different, even if they look alike. A name can't have a line break. A name is only checked when it's given or changed.
- The history doesn't record a change of name, kind or description. Wherever a table is named, even as an input in an earlier entry, it has its present name, or its last one if it has been removed.
- A table has up to 100 inputs, and may draw on one source in several ways.
- A table can't be removed while another draws on it. Its history stays, and gives its name with no hyperlink.
- A removed table stays on each follower's first screen until they dismiss it, with who removed it, when, and the bad days that it had then. It's never shown or counted as clean.

Wording:
- A whole month is "all of February" within a sentence, and "All of February" where the days come first or stand alone, as they do in bold on a table's screen.
- An open warning's screen counts the reports and the tables that are still bad, and leaves out a count of none.

Diagrams:
- A box gives its earliest runs of bad days, about two lines of them and at least one, and counts the rest, as in "+2 more". Its tip and the table's screen give them all.
- A diagram opens with its names and dates in type of at least 10 pixels. It opens whole if it fits its frame at that size, and otherwise at 11 pixels, with a line that says there's more. The frame is never taller than the window has room for under the Diagram screen's heading, unless the window is very low.
- It opens at the screen's own table or the warned one, or else at a followed table with bad days, any table with some, or any table. On a warning's screen, only that warning's days count. The page itself doesn't scroll to the diagram.
- A colleague's change or a turn of the screen keeps the reader's place, and the type's size once they've moved. After "Show all" it stays whole. Tab brings each box into view.
- A printout has the whole diagram, with no zoom buttons, tips or messages, and the Diagram screen's begins on the first sheet.

On a phone:
- A table's name or a warning's title has its row's whole width, with the dates, bar, badge or button below it. In the list of tables, a name shares its line with the Follow button, and in a backfill's form with its tick box.
- The message that stops a backfill's press is brought into view, clear of the menu.
