# Notes

## Open questions about the spec
- Should a correction clear a day that came through both a mistaken link and, on the same path, one that was really removed? For example, Daily is moved from Raw to Staging, and then Weekly's link to Daily is called a mistake. For now Weekly keeps its days, since they came by the removed link, and that's the safer answer. A rebuild clears them.

## Rules that must always hold
Who may do what:
- A visitor sees nothing. Only people who were invited see the board.
- An analyst sees every table, warning and rebuild, and chooses what to follow.
- An engineer also lists, changes and removes tables, posts and withdraws warnings, records rebuilds and backfills, takes back rebuilds, and invites or disables analysts.
- An admin also gives out roles, and can load an example onto an empty board.
- Nobody sees or changes what someone else follows or has dismissed.

The data:
- A table's bad days are exactly those reached along any path from a warning, a kept day or a day whose rebuild was taken back, less those that a later rebuild has cleared.
- A listed table's bad day only becomes clean by a rebuild from clean inputs, a withdrawal, or a change that's marked as correcting a mistake.
- A correction never clears a day that also came by a link which was removed without being marked as a mistake.
- A rebuild clears a day only if all its inputs were clean when it was recorded, whatever the engineer's screen showed.
- No day is shown as clean while a day that it's built from is bad, kept days included.
- Recording a rebuild or a backfill never clears a warning that its engineer hasn't been shown.
- A backfill leaves exactly the bad days that recording its rebuilds singly, inputs first, would leave at that moment. It's saved whole or not at all.
- A backfill never records a table or a day that its engineer didn't choose, even from a form that has come back.
- A board that an earlier release saved opens with the same bad days.
- Taking back a rebuild never makes a bad day clean, and never brings back a withdrawn warning.
- A rebuild is taken back at most once, and only by an engineer or an admin.
- No table is built from itself, however indirectly, or from one that isn't listed.
- History is never rewritten, and nobody acts in someone else's name.

The screens:
- Every link that a person is shown leads to the screen that it names.
- A diagram shows each table's whole name, and never a date or a run of days that's cut short. No box covers another box or a label.

## Other rules that a user would notice
Warnings and rebuilds:
- A window of N days is the day itself and the N − 1 before it. N is from 2 to 366.
- A bad day spoils the whole calendar month of a monthly total, including the days before it.
- A warning is about days from the year 2000 on that have begun somewhere on Earth. A rebuild or a backfill can't include a day before 2000 either.
- Days that haven't come yet are bad if a window or a month reaches them. A rebuild may cover them too, and a later warning marks them again.
- Fixing a source doesn't fix what was built from it. Each table has its bad days until it's rebuilt itself.
- Any engineer can withdraw a false alarm, with a reason. Days that another warning reaches stay bad.
- A rebuild that's held back is still recorded, and never counts. It has to be recorded again once its inputs are clean.

Changing a table's inputs:
- Each day of any table that would lose a warning keeps it, as if the warning had also been posted about that day at the moment of the change. Fixing or removing the old source doesn't clear it.
- Later warnings don't pass through a link that's gone, even if they're about days before it went.
- A warning stays open while it has kept days, and its screen lists those that are still bad.
- A change that's saved with "The old inputs were listed by mistake" only takes away what came by the links that it removes, and the history says that it corrected a mistake. Days that earlier changes kept stay. The box is off each time that the editor opens, even after a reload or Back, and does nothing if the inputs are the same.
- In any table, a day that also had the warning by a link which was removed without that tick stays too, unless it has been rebuilt since. The correction makes it a kept day. So it is if the day has come back with a take-back. To change how a table draws on a source is to remove one link and add another.
- A day didn't have a warning by a link if it had been rebuilt, and was only bad again because of some other link.
- Changes that were saved before days could be kept have kept none. Nor does a correction keep anything for a link that an earlier release removed.
- A new link or table picks up every earlier warning that wasn't withdrawn, even one that had been fixed in its inputs, and kept days too. An old rebuild counts against those if the new input was clean at the time, and otherwise stops counting.

Dates in forms:
- If a form comes back with a date that was mistyped or half typed, every press records nothing and names that date, until it's entered again. Backspace or Delete in the empty field leaves an optional one blank.
- The form for a warning stays on the device, as the rebuild form does.

The rebuild form:
- If a table's warnings change while its form is open, the next press is stopped, even if the engineer has had to sign in again.
- If a new warning reaches the server first, the refusal names it, and it stops no further press. A refusal names one warning, and any other still stops a press.
- A press within half a second of a stop is taken for the rest of a double click, and is stopped too.
- Once anything is typed, the form comes back after a reload, Back, a link or a closed tab, with its note and both dates. It's the same form, so a warning that has come since it was first opened stops one press. A form that brings nothing back is a new one.
- That draft stays on the device, even through a sign-out, until it's recorded, canceled or discarded, or has been left for six months.

Backfills:
- An open warning's screen offers a form for the tables and days where that warning is still bad, kept days included. The Rebuilds screen offers one for every bad day. Neither does if there are none.
- A row comes after everything that it's built from, by today's links. None starts ticked. An optional first and last day cut every row's days, and a row with none left isn't recorded.
- A row names every warning on the days that it has left. A ticked one says which would be cleared, and which each input would hold back, counting the other ticks.
- One press records a rebuild of each ticked row's days, inputs first, by the links at that moment. With no days ticked, or dates out of order, it records nothing and says why. A double click or a retry records it once.
- If two tables of a backfill are linked later, they count as rebuilt in the order that its screen lists them.
- A backfill has a screen of its own, with each table's rebuilt, cleared and held-back days. The press opens it, and so does its one item on the History screen. A table's own history gives that table's part.
- A form's rows keep the days that they opened with, even once a colleague has rebuilt those. A removed table drops out.
- If any row's table, ticked or not, gains or loses a warning or is removed, the next press is stopped once, and the form says what changed. So it is if a warning that the table already had spreads to the row's days.
- If a change reaches the server first, and the backfill would clear a warning that a row didn't show, or includes a removed table, nothing is recorded. The refusal names each such table, and each such warning with the tables that it has reached, or ten of them if there are over 12. None of those stops a further press.
- If nobody can say whether a press was saved, the next one repeats it, unless the form has been edited. Only the server's refusal stops that one.
- Once anything is ticked or typed, the form comes back whole, as the rebuild form does, and a press just after a stop is stopped too. Each warning has its own, and so has the Rebuilds screen. Cancel or discard it to get a new one, with the new bad days.

Taking back a rebuild:
- Any engineer can take back a rebuild that cleared days of a table that's still listed, however old it is, with a reason. That's offered beside it in the history, and on a backfill's screen, where it's for that table alone.
- The days that it cleared get back the warnings that it cleared from them, apart from withdrawn ones, as if those were posted again just then. So a rebuild that was recorded in between doesn't clear them. A later correction of inputs takes away those that only came by the mistaken link.
- The days that are built from those get the same warnings, even if they've been rebuilt since, because no day is clean while its input is bad. Those tables' rebuilds aren't marked, and other warnings that they cleared stay cleared.
- If inputs have changed in between, even as a correction, it still brings back all that it cleared. What today's links don't bring to the table is kept, as a change of inputs keeps days.
- A rebuild that was recorded before any could be taken back is refused, with the reason, if the inputs of its table, or of one that it's built from, have changed since.
- A rebuild that's taken back doesn't count against the earlier warnings that a new link picks up, whether the link came before or after.
- The history's item gives the days that the rebuild had cleared, even if their warnings have all been withdrawn. The rebuild is marked with who took it back, and a backfill's item says how many of its tables were.
- The form stays open if a colleague takes the rebuild back or removes its table, and the press is then refused, saying which. A removed table's own screen goes, with its form.

Tables:
- No two tables have the same name, whatever its capitals, the length of its gaps, or any characters that a screen doesn't show, such as a zero-width space. Letters from different alphabets count as different, even if they look alike.
- A name can't have a line break. A table that's already listed keeps its name until it's renamed, even if that would now be refused.
- The history doesn't record a change of name, kind or description. Wherever a table is named, even as an input in an earlier entry, it has its present name, or its last one if it has been removed.
- A table has up to 100 inputs, and may draw on one source in several ways.
- A table can't be removed while another draws on it. Its history stays, and gives its name with no link.
- Removing a table is stopped once, if a colleague has changed it while the editor was open.
- A removed table stays on each follower's first screen until they dismiss it, with who removed it, when, and the bad days that it had then. It's never shown or counted as clean. Removals that were saved before there were notices have none.

Wording:
- A whole month is "all of February" within a sentence, and "All of February" where the days come first or stand alone, as they do in bold on a table's screen.
- An open warning's screen counts the reports and the tables that are still bad, and leaves out a count of none.

Diagrams:
- A box gives its earliest runs of bad days, about two lines of them and at least one, and counts the rest, as in "+2 more". Its tip and the table's screen give them all.
- A diagram opens with its names and dates in type of at least 10 pixels. It opens whole if it fits its frame at that size, and otherwise at 11 pixels, with a line that says there's more. The frame is never taller than the window has room for under the Diagram screen's heading, unless the window is very low.
- It opens at the screen's own table or the warned one, or else at a followed table with bad days, any table with some, or any table. On a warning's screen, only that warning's days count. The page itself doesn't scroll to the diagram.
- A colleague's change or a turn of the screen keeps the reader's place, and the type's size once they've moved. After "Show all" it stays whole.
- Tab brings each box into view.
- A printout has the whole diagram, with no zoom buttons, tips or messages, and the Diagram screen's begins on the first sheet. It's shrunk to fit one sheet, unless it's over about 25 boxes tall. It then runs on, and a sheet's edge may pass through a box.

On a phone:
- A table's name or a warning's title has its row's whole width, with the dates, bar, badge or button below it. In the list of tables, a name shares its line with the Follow button, and in a backfill's form with its tick box.
- The message that stops a backfill's press is brought into view, clear of the menu.
