# Reviews
Each is as it was written. README.md lists the findings that are still open.

## 2027-01-08, of b587160
I tried the built server and its page in Chromium, and some scenes:
- Changes of inputs, corrections, withdrawals and take-backs in various orders, odd names, a leap day and the limits on dates.
- A visitor, an engineer who's demoted with a form open, an engineer who invites someone of a higher rank, 32 take-backs of one rebuild from 16 callers at once, and a restart.
- Double clicks, dates typed by key, reloads, two tabs, an outage, two people editing one table, and long names on a phone.
- Boards of up to 330 tables, with years of warnings and backfills.

I didn't try an earlier release's data, a deployment or any other browser. Dates below are in February 2026, and links are daily copies.

### Bugs
**1. With a long history, listing one table in the middle of a chain stops rebuilds from being recorded.**
- Input: list Raw, Daily from Raw, and 300 tables from Daily. Then 750 times, warn about one day of Raw and backfill all that's bad. (I used every second day, up to December 29, 2026.) The board is clean, and loads in 0.12 s. Now list Staging from Raw, and move Daily to Staging.
- Right: the old warnings reopen, as README.md says, and a backfill clears them. README.md gives no limit on history, and says that a well-formed rebuild of a listed table is only refused for an unseen warning.
- Seen: the move is accepted. Each load of the board then takes 7 to 9 s, and is 40 MB. The backfill is refused with 422, "this needs more CPU time than a request's limit of 10000 ms: nothing was saved, so ask for less at once". So is a rebuild of Staging alone. Moving Daily back, marked as a mistake, brought the load down to 0.15 s.
- With 100 tables and 1,500 warnings it's the same. With 100 and 1,000 the backfill took 8.6 s, and was refused when the machine was busy. Once it was recorded, the clean board still took 4 s a load, against 0.06 s before the move.

**2. A take-back keeps days that today's links still bring, so a correction can't take them away.**
- Input: Report is from Raw, and Rates stands alone. Warn "Wrong weights" about 10–12 in Raw, and rebuild Raw. Warn "Bad rates" about 10–12 in Rates. Rebuild 10–12 in Report. Add Rates to Report's inputs, and take back Report's rebuild. Then remove Raw from its inputs, marked as a mistake.
- Right: Report has only "Bad rates". NOTES.md says that a take-back keeps "what today's links don't bring", and that "a later correction of inputs takes away those that only came by the mistaken link". That's what happens if the take-back comes before Rates is added.
- Seen: Report still has "Wrong weights" on 10–12. Even before the correction, that warning's screen lists them under "Kept days", as having come "through a link that has since changed", though the link from Raw hasn't.

**3. A removed table's notice hides the end of a long name.**
- Input: follow `analytics_prod.warehouse_shipments.fct_shipment_weights_by_lane_daily` and `…_by_lane_weekly`, remove the second, and open My reports at 1280 by 800.
- Right: the name wraps, as it does on a listed table's card, so that the follower can tell which was removed.
- Seen: it runs out of its card and under the next one, and reads only as far as `…_weights_b`. On a phone 390 pixels wide, a long name makes the whole screen scroll sideways, and so does the heading of the table's editor.

**4. The history records a correction that changed nothing.**
- Input: in a table's editor, remove its one input, add the same one again, tick "The old inputs were listed by mistake", and save.
- Right: no item, since NOTES.md says that the box "does nothing if the inputs are the same".
- Seen: History gains "Admin corrected a mistake in the inputs of Report".

### For the owner to decide
README.md or NOTES.md allows each of these, or can be read to, and I saw each. The first four show a day as clean that may well be bad.
- **A correction can clear days that came by a real link.** Report and Staging are both from Raw, which has a warning about 10–12. Move Report to Staging, which keeps nothing, since Staging has those days too. Then correct that to Other, as a mistake. Report is clean, though it was built from Raw's bad days and never rebuilt. Moved straight to Other, it keeps them.
- **A take-back misses a table that has moved since.** Warn about 10–12 in Raw, rebuild Raw and then Daily, and move Daily to New. Take back Raw's rebuild. Daily stays clean, though it was rebuilt from Raw's bad days. If the take-back comes before the move, Daily keeps them.
- **So does a late warning.** Move Report from Raw to New, and then warn about days of Raw from before the move. Report stays clean.
- **An old rebuild hides a warning that its engineer never saw, and can't be taken back.** Report has no inputs. Warn about Raw and rebuild it. Rebuild 1–20 in Report, which clears nothing, and then link Report to Raw. Report is clean because of that rebuild, which offers no "Take back".
- **A false alarm that was withdrawn can undo a rebuild.** Warn about 10–12 in Raw, and rebuild Raw. Warn about 10–12 in Rates, rebuild Report, which is from Raw, and withdraw the warning about Rates. The board is clean. Add Rates to Report's inputs, and Raw's warning is back on Report.
- **A new table reopens every old warning above it,** for itself and all that's built from it, however long ago they were fixed. That's the setting of bug 1. On a board where 700 reopened in 153 tables, the backfill's form was too large for the device to keep. The page said so, and a reload lost its ticks.
- **A take-back doesn't stop a backfill's press if it leaves the board as the form first saw it.** Eve ticks every row. A colleague records the same backfill, and takes back each part as "Job failed". Eve's first press is recorded and clears everything, with no word of the failure.

## 2027-01-08, of 2209ba7
This second review looked where the one above didn't. The code is the same, so that one's bugs are still open. I tried the built server and its page in Chromium:
- Data from three earlier releases (9168194, 33e4e5d and 4e166be), in 24 random histories with 220 take-backs. No upgrade changed a bad day, and no take-back missed one. I also left old tabs open across an upgrade, and tried going back a release.
- Twelve screens left open through random changes, and compared with fresh loads. They always agreed.
- Renames, the editor's rows, mistyped dates, a slow script, a shared device, far time zones, odd addresses and printing.
- Disabled accounts, a session that ends behind a dialog, two admins demoting each other, and two engineers racing to make a loop.
- A board of 1,500 tables, a table with 100 inputs, and the server that `stet release` builds, with a new ADMIN_EMAIL, a missing data folder and one that's in use.

I couldn't try `stet deploy docker`, out/backup or `--verify`, whose tools aren't installed here. I didn't try a real mail relay or another browser.

Each case starts from the ticket's board, unless it says otherwise. Daily is a copy of Raw, Weekly is a 7-day window on Daily, and "Wrong weights" is about February 10–12, 2026 in Raw.

### Bugs
I found none in how bad days are worked out. All five are in what the screens show or keep.

**1. A printed diagram cuts a report's bad days short.**
- Input: open Weekly's screen and print it, on A4 or Letter.
- Right: its box reads "Feb 10–18 2026". NOTES.md says that a printout has the whole diagram, and that a run of days is never cut short.
- Seen: the zoom buttons are printed over that box, and leave "Feb 10", which reads as one bad day of the nine. With 20 more tables built from Daily, the Diagram screen prints on four pages. The first two have no diagram, and the buttons cover part of the last box.

**2. After a rename, the history and a warning name the wrong table.**
- Input: rename Raw to Raw_old, and list a new table called Raw. Look at Daily's history. Then move Daily to the new Raw, remove Raw_old, and look at the warning.
- Right: "Built from Raw_old", and "Feb 10–12 2026 in Raw_old". NOTES.md says that "earlier entries show the new name".
- Seen: Daily's history says "Built from Raw" straight after the rename, and its later move has the same words. The warning says "in Raw_old" until the removal, and then goes back to "in Raw", as do its items in History and its row in Warnings. So they blame a listed table that never had the warning. History says that Raw was listed twice, and that Raw_old was removed without having been listed.

**3. A reload drops a backfill's mistyped last day, and the press then clears days after it.**
- Input: also warn about March 5–6 in Raw. On the Rebuilds screen's backfill form, tick Raw and type 02/29/2026 as the last day, which doesn't exist. The press is refused with "Enter a date." Reload, and press again.
- Right: it's still refused, or the form says that the date was lost. NOTES.md says that the form "comes back whole".
- Seen: the tick comes back, under "You typed this earlier", but the last day is blank, which means no limit. The press clears March 5–6 too. The row's forecast does give those days, but it gave them before the reload as well, while the date was typed.

**4. "Post a warning" on the Warnings screen can't find a table by its whole name.**
- Input: list `sales_store_0` to `sales_store_99`, and a report called Sales that's built from them. Press "Post a warning", and type "Sales".
- Right: Sales is offered, or the list says that there are more.
- Seen: it has the 100 other tables, and no Sales or word of any more. Nothing more can be typed to narrow it. The report's own screen still offers a warning.

**5. On a phone, the message about a held-back rebuild covers the menu, and stays.**
- Input: at 390 by 800, record 10–12 in Daily. Have a colleague backfill everything.
- Right: the menu can still be used.
- Seen: "Still bad in Daily, because an input is: Feb 10–12 2026." lies over five of the menu's six links until it's dismissed. A minute later it was still there, beside "There's nothing to rebuild."

### For the owner to decide
- **A rebuild that the form said would be held back can clear its days.** Eve rebuilds Daily while Raw is bad, and her form says "Feb 10–12 2026 will stay bad, because of Raw". She presses while offline, and a colleague records Raw before her press arrives. Daily is then clean, though it was built from the bad days and she was never shown that it would clear. If she's online, the forecast changes, but no press is stopped. SPEC.md allows this, since the inputs were clean when it was recorded.
- **Every admin that ADMIN_EMAIL adds is called "Admin",** and nobody can change a name once its account is in use. After README.md's way of adding another admin, there are two of that name, and the history gives only the name.
- **A printed calendar barely marks its bad days,** unless backgrounds are turned on. They come out in a paler gray than the clean ones. The same days are given in words above it.
