# Reviews

## 2027-01-08, of b587160
I tried the built server and its page in Chromium, and some scenes:
- Changes of inputs, corrections, withdrawals and take-backs in various orders, odd names, a leap day and the limits on dates.
- A visitor, an engineer who's demoted with a form open, an engineer who invites someone of a higher rank, 32 take-backs of one rebuild from 16 callers at once, and a restart.
- Double clicks, dates typed by key, reloads, two tabs, an outage, two people editing one table, and long names on a phone.
- Boards of up to 330 tables, with years of warnings and backfills.

I didn't try an earlier release's data, a deployment or any other browser. Dates below are in February 2026, and links are daily copies.

### Bugs
**1. With a long history, listing one table in the middle of a chain stops rebuilds from being recorded.**
- Input: list Raw, Daily from Raw, and 300 tables from Daily. Then 750 times, warn about one day of Raw and backfill all that's bad. (I used every second day, up to December 29, 2026.) The board is clean, and loads in 0.12 s. Now list Staging from Raw, and move Daily to Staging.
- Right: the old warnings reopen, as README.md says, and a backfill clears them. README.md gives no limit on history, and says that a well-formed rebuild of a listed table is only refused for an unseen warning.
- Seen: the move is accepted. Each load of the board then takes 7 to 9 s, and is 40 MB. The backfill is refused with 422, "this needs more CPU time than a request's limit of 10000 ms: nothing was saved, so ask for less at once". So is a rebuild of Staging alone. Moving Daily back, marked as a mistake, brought the load down to 0.15 s.
- With 100 tables and 1,500 warnings it's the same. With 100 and 1,000 the backfill took 8.6 s, and was refused when the machine was busy. Once it was recorded, the clean board still took 4 s a load, against 0.06 s before the move.

**2. A take-back keeps days that today's links still bring, so a correction can't take them away.**
- Input: Report is from Raw, and Rates stands alone. Warn "Wrong weights" about 10–12 in Raw, and rebuild Raw. Warn "Bad rates" about 10–12 in Rates. Rebuild 10–12 in Report. Add Rates to Report's inputs, and take back Report's rebuild. Then remove Raw from its inputs, marked as a mistake.
- Right: Report has only "Bad rates". NOTES.md says that a take-back keeps "what today's links don't bring", and that "a later correction of inputs takes away those that only came by the mistaken link". That's what happens if the take-back comes before Rates is added.
- Seen: Report still has "Wrong weights" on 10–12. Even before the correction, that warning's screen lists them under "Kept days", as having come "through a link that has since changed", though the link from Raw hasn't.

**3. A removed table's notice hides the end of a long name.**
- Input: follow `analytics_prod.warehouse_shipments.fct_shipment_weights_by_lane_daily` and `…_by_lane_weekly`, remove the second, and open My reports at 1280 by 800.
- Right: the name wraps, as it does on a listed table's card, so that the follower can tell which was removed.
- Seen: it runs out of its card and under the next one, and reads only as far as `…_weights_b`. On a phone 390 pixels wide, a long name makes the whole screen scroll sideways, and so does the heading of the table's editor.

**4. The history records a correction that changed nothing.**
- Input: in a table's editor, remove its one input, add the same one again, tick "The old inputs were listed by mistake", and save.
- Right: no item, since NOTES.md says that the box "does nothing if the inputs are the same".
- Seen: History gains "Admin corrected a mistake in the inputs of Report".

### For the owner to decide
README.md or NOTES.md allows each of these, or can be read to, and I saw each. The first four show a day as clean that may well be bad.
- **A correction can clear days that came by a real link.** Report and Staging are both from Raw, which has a warning about 10–12. Move Report to Staging, which keeps nothing, since Staging has those days too. Then correct that to Other, as a mistake. Report is clean, though it was built from Raw's bad days and never rebuilt. Moved straight to Other, it keeps them.
- **A take-back misses a table that has moved since.** Warn about 10–12 in Raw, rebuild Raw and then Daily, and move Daily to New. Take back Raw's rebuild. Daily stays clean, though it was rebuilt from Raw's bad days. If the take-back comes before the move, Daily keeps them.
- **So does a late warning.** Move Report from Raw to New, and then warn about days of Raw from before the move. Report stays clean.
- **An old rebuild hides a warning that its engineer never saw, and can't be taken back.** Report has no inputs. Warn about Raw and rebuild it. Rebuild 1–20 in Report, which clears nothing, and then link Report to Raw. Report is clean because of that rebuild, which offers no "Take back".
- **A false alarm that was withdrawn can undo a rebuild.** Warn about 10–12 in Raw, and rebuild Raw. Warn about 10–12 in Rates, rebuild Report, which is from Raw, and withdraw the warning about Rates. The board is clean. Add Rates to Report's inputs, and Raw's warning is back on Report.
- **A new table reopens every old warning above it,** for itself and all that's built from it, however long ago they were fixed. That's the setting of bug 1. On a board where 700 reopened in 153 tables, the backfill's form was too large for the device to keep. The page said so, and a reload lost its ticks.
- **A take-back doesn't stop a backfill's press if it leaves the board as the form first saw it.** Eve ticks every row. A colleague records the same backfill, and takes back each part as "Job failed". Eve's first press is recorded and clears everything, with no word of the failure.
