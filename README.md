# Bad Data Downstream

This is a warning board that follows bad data through the tables built from it. If Tuesday's shipment weights were wrong, it tells each analyst which of their reports are affected, and on which dates.

Engineers list their tables, and say how each draws on others: as a daily copy, a rolling window or a monthly total. They post warnings about particular days, and later record rebuilds. Analysts follow reports, and see the bad dates, their causes and a diagram. Open screens update by themselves, and no alerts are mailed.

## Try it
You need Stet, and Node 22.15 or later. Start the server from this folder:

    ADMIN_EMAIL=you@example.com ADMIN_PASSWORD=a-long-password stet run --watch

Open http://127.0.0.1:8081, and sign in with that address and password.

1. **List a source.** Go to Tables, and press "Add a table". Name it Raw, and press "Add to the board".
2. **List a copy of it.** Add Daily in the same way, but first press "Add an input" and choose Raw.
3. **List a report.** Add Weekly, with Report as its kind. Give it Daily as an input, "over a rolling window" of 7 days. Once it's added, press Follow.
4. **Post a warning.** Open Raw from Tables, and press "Post a warning". Say "Wrong weights", from February 10 to February 12, 2026, and press "Post warning". The board says "Still bad in 1 report and 2 tables."
5. **See the report's bad days.** Go to My reports. Weekly has "Feb 10–18 2026", because each of those days has a bad one in its window.
6. **Rebuild the source.** Go to Rebuilds, where only Raw is ready. Press "Record a rebuild", and then "Record rebuild". Weekly is still bad, since fixing a source doesn't fix what was built from it.
7. **Rebuild the rest.** Do the same for Daily, and then for Weekly. My reports now says "Everything that you follow is clean."

A *backfill* records several tables' rebuilds with one press, and a rebuild that was recorded by mistake can be *taken back*. If you change a table's inputs, the bad days that it would lose stay as *kept days*, unless you mark the change as a *correction* of a mistake. On an empty board, "Load an example" on the Tables screen lists a larger set of tables to explore.

Nobody can join without an invitation from the People screen. Until mail is set up, its link is printed in the server's log. Admins give out roles, and can demote or disable each other. NOTES.md has the rules in full.

## What's proved, and what's only tested
The proofs share one definition, which is in src/meaning.stet. A day is bad if a warning reaches it along some path of today's links, and since then the warning hasn't been withdrawn, and the day hasn't been rebuilt from clean inputs. A path starts at the warning's own days, at a kept day, or at a day whose rebuild was taken back.

These things are proved of the server:
- **The board** is sent with every table, its inputs, exactly its bad days, and the warnings behind each. No day is sent as clean while a day that it's built from is bad.
- **A warning** marks exactly the days that its dates reach. Withdrawing it takes away its days, and no other warning's.
- **A rebuild** clears exactly those of its days whose inputs are all clean, and nothing in any other table. Its reply says which were cleared and which were held back. An engineer's is refused only for an unseen warning, a table that isn't listed, or dates that are out of order or before 2000.
- **A backfill** is saved as one rebuild of each chosen table's chosen days, inputs first, or not at all. It clears exactly those whose inputs end up clean, and never includes a day before 2000. An engineer's is accepted if it chooses some days of listed tables, from 2000 on, and their warnings were all seen.
- **No unseen warning is cleared** by a rebuild or a backfill. A warning counts as seen if the page lists it in the call.
- **A take-back** never makes a bad day clean, or brings back a withdrawn warning. It brings back the other warnings that its rebuild cleared, at the time or by today's links, and spreads them downstream. An engineer's is accepted just when the rebuild cleared days of a listed table, and hasn't been taken back. For an earlier release's rebuild, only the part about today's links is proved, and it may be refused.
- **A change of inputs** keeps exactly the days that the new links would lose. A correction keeps those of them that would be bad without its mistaken links, counting the days that were saved as having come by a link which was really removed.
- **A removal** is saved with exactly the days that were bad.
- **No write loses a bad day** of a listed table, except by a rebuild from clean inputs, a withdrawal or a correction.
- **Only engineers and admins change the board.** They only add to the end of the history, in their own names, and no table is ever built from itself or from one that isn't listed.
- **What someone follows or has dismissed** can't be changed by anyone else, and makes no difference to anyone else's replies about the board.

On the page, it's proved that a diagram's shortened list of days keeps at least one run, cuts none short, and counts the rest.

The proofs take Stet's store and sign-in on trust. They say nothing of timing, or of a call that panics or is stopped after 10 seconds of work, though such a call saves nothing.

These things are only tested:
- The page draws what it should, sends just what the engineer ticked and was shown, and brings back a form that was left. Chromium is the only browser that has been tried.
- The server finds the right days as having come by a removed link. A slow, plain model checks this and the rest of the bad days, over random histories.
- A valid table, warning or withdrawal is accepted, and a table is saved as it was sent. A name that's taken or has a line break is refused.
- Refusals say the right things, and the right names, titles and order are sent. So are the history, a removed table's notice, and the screens for a warning or a backfill.
- What an earlier release saved is read correctly.
- Visitors see nothing, only the right people manage accounts and set others' names, and neither accounts nor loading the example give away what someone follows.

## Limits
- **The board goes by today's links, and doesn't know when one began.** So a warning or a take-back doesn't reach a table that has already been moved off its source. And a new link picks up earlier warnings, which an old rebuild from clean inputs counts against, though its engineer never saw them.
- **Every call replays the history, so calls slow down as it grows.** The largest that's been tried has 303 tables, 750 warnings and 750 backfills. With every warning reopened, the board loads in 0.5 seconds, and a backfill of it all takes 1.2, or about 10 through the form. Moving a table near the top takes 2.5 seconds, and with that whole backfill taken back, a load takes 3.3.
- **A very large diagram is hard to read.** On a phone, its type opens below 10 pixels at about 1,400 layers, or 6,000 tables in one. On paper it's shrunk to one sheet, so at 20 boxes tall its type is about 4 points. Over about 25 it runs on, and a sheet's edge may cross a box.
- **Earlier releases saved less.** If a rebuild is from before take-backs, and the inputs of its table or any upstream have changed since, a take-back is refused with the reason, so post a new warning instead. A change of inputs from before kept days has none, and a correction keeps nothing for a link that an earlier release removed. A removal from before notices has no notice. An input in an old history item may keep its old name or get another table's, if tables were renamed around then.

## Known faults
In what's shown as bad:
- A take-back can make kept days of ones that today's links still bring. It happens if, after the rebuild, the table gains another input that was bad when it was rebuilt. Correcting the first link as a mistake then fails to take them away.
- A rebuild that cleared nothing can't be taken back, and yet can hide a warning. Warn about Raw and rebuild it, rebuild those days in an unlinked Report, and then link Report to Raw. Report is shown as clean.
- A withdrawn false alarm can undo a rebuild. Rebuild Report while an unrelated table has a warning about the same days, withdraw that, and then add the table to Report's inputs. The warning that the rebuild had cleared comes back.

In forms:
- If the form for a warning comes back after 02/29/2026 was typed as its last day, Backspace or Delete in that empty field doesn't leave it blank, as NOTES.md says it does. Each press says "Enter a date." until something is typed there.
- A rebuild's form may say that its days will stay bad, because an input is. If a colleague rebuilds that input before the press arrives, the days are cleared, and nothing stops the press.
- If a colleague records a backfill and then takes it all back, a backfill's form that was open throughout sees no change. Its press isn't stopped, and clears those days again.
- With hundreds of warnings open in over a hundred tables, a backfill's form is too large for the device to keep. The page says so, and a reload loses its ticks.
- If you remove an input in the editor and add the same one again, the history records a change or a correction, though nothing changed.
- "Post a warning" on the Warnings screen offers only the first 100 matches, so it can miss Sales among 100 names that contain "sales". That table's own screen still offers it.

Elsewhere:
- A long name runs out of a removed table's notice. On a phone it makes that screen scroll sideways, and the table's editor too.
- On a phone, the message about a held-back rebuild covers the menu until it's dismissed, even once it's no longer true.
- A printed calendar barely marks its bad days, unless backgrounds are turned on.
- Every admin that ADMIN_EMAIL adds is called "Admin", and nobody can change a name once its account is in use.

## The code
    stet test --scripts      # runs the tests and the built page, which takes Chromium
    stet prove --thorough    # proves the claims
    stet accept              # records the stored types after they change
    slow/longest_history.sh  # times the longest histories, after `stet build`

- share/ has spans of days, and the three ways to draw on a table.
- src/ is the server. Start at meaning.stet, and then read lineage.stet, damage.stet, replay.stet and standing.stet, which work out the bad days for each request. state.stet has the rules for every write, and relinks.stet explains kept and carried days.
- src/helpers/ has what the tests share, including the board that most scenes start from. meaning.stet, model.tests and trails.tests check the server, so they mustn't share its logic.
- site/ is the page. It uses Stet's look, data tables, zoomable, dialogs, toasts, tabs, tooltips, combobox and drafts. It leaves out tree_view, since a table can have several parents. A backfill's rows aren't a data table, since their order is fixed and their ticks have to be in the form's draft. A table's inputs are plain selects, since the combobox's `SelectField` edits an optional and an input always has a source.

## Putting it online
Stet's pages are experimental. Take a backup before upgrading, since an earlier release may not start on this one's data.

For a hosting service, run `stet release --verify --target x86_64-linux-gnu` and then `stet deploy docker`, which adds a Dockerfile and out/backup. Ship everything in out/, and give it these settings. `stet doc DEPLOY BACKUPS` has the rest.
- HOST=0.0.0.0 serves other machines, and PORT is 8080 by default. HOSTS lists the names that people call it by, separated by commas, such as notes.example.com or a router's nas.lan or nas.fritz.box. The server refuses any other, apart from an address or a local name such as localhost.
- STET_BEHIND_PROXY=https says that a proxy in front of it handles TLS. With no proxy, as on a local network, set it to `none`. Passwords and cookies then travel unencrypted.
- DATA is the folder that it saves in, which has to be on a disk that lasts. After the first start, set DATA_THERE=1, so that it won't start empty if that disk is missing. Back it up with `out/backup --from FOLDER --to NEW_FOLDER`, and never with cp.
- ADMIN_EMAIL and ADMIN_PASSWORD add an admin. The server starts without them, but then nobody can be invited. Use an address that's yours, since its mail can reset the password. If no admin can sign in, a new address adds another.
- SMTP is the mail relay's HOST:PORT, and SMTP_LOGIN is user:password@HOST if it needs a login. MAIL_FROM is the sender's address, and SITE_URL is where a mail's links lead. Without them a built server invites nobody, since only `stet run` prints the links.
