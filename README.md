# Bad Data Downstream

A warning board that follows bad data through the tables built from it. Engineers list their tables and how each draws on others, post warnings about particular days, and record rebuilds, one table at a time or a whole backfill in one go. A rebuild that was recorded by mistake can be taken back. Analysts follow reports, and see the bad dates, their causes and a diagram. Open screens update by themselves. No alerts are mailed.

    ADMIN_EMAIL=you@example.com ADMIN_PASSWORD=a-long-password stet run --watch

Open http://127.0.0.1:8081 and sign in. **Load an example** fills an empty board, and the People screen invites analysts and engineers. Nobody can join without an invitation, and until mail is set up its link is printed in the log. Admins give out roles, and can demote or disable each other. This needs Node 22.15 or later.

Changing a table's inputs keeps the bad days that it would lose. If the change is marked as correcting a mistake, it takes away just what came by the mistaken links alone. The board doesn't know when a link began, though. So a new link or table picks up earlier warnings, and an old rebuild from clean inputs counts against them, though its engineer was never shown them.

Taking back a rebuild makes the days that it cleared bad again, and those that are built from them. Each rebuild is saved with the warnings that it cleared, but earlier releases didn't do that. **So one of their rebuilds can't be taken back if the inputs of its table, or of any that it's built from, have changed since,** because it's then unclear which warnings those were. The form says so, and the remedy is a new warning.

A diagram opens in readable type, and is dragged or zoomed if it doesn't fit. Stet's zoomable enlarges by 1,000 times at most, so on a phone the type opens below 10 pixels once a board has about 1,400 layers, or 6,000 tables in one. On paper, a diagram up to about 25 boxes tall is shrunk to one sheet, which at 20 leaves its type at about 4 points. A taller one runs on, and a sheet's edge may pass through a box.

**The largest history that's been tried** has 303 tables, 750 warnings and 750 backfills, which is about 227,000 entries. With every warning reopened in 302 tables, the server sends the board in 0.5 seconds, records a backfill of it all in 1.2, and then sends the clean board in 0.4. In Chromium, that form takes about 10 seconds in all to open, tick and send. 1,000 warnings on 103 tables take about half as long. Every call replays the history, so it slows as that grows: moving a table near the top of that board while it's all bad takes 2.5 seconds and adds 0.05 to each load, and with all 302 parts of the backfill taken back, a load takes 3.3.

**An input in an earlier release's history item may keep its old name,** if that release also changed the table's inputs again or removed it. Renames aren't recorded, so the input is then found from the names in the entries before and after. If several tables were renamed around then, it's unclear which was meant, and the old name stays. A table that was renamed and then renamed back, with no entry in between, goes unnoticed, and another may be taken for it.

Earlier releases saved less. A change of inputs from before days could be kept has kept none, a correction keeps nothing for a link that an earlier release removed, and a removal from before there were notices has none.

NOTES.md has the rules, and what was decided where the spec is silent.

## Known faults
REVIEWS.md has the steps for each of these.
- A take-back can keep days that today's links still bring, if its table has since gained an input that was bad at the time. A correction then doesn't take them away.
- An old rebuild that cleared nothing can hide a warning that a new link picks up, and it can't be taken back.
- A withdrawn false alarm can undo an old rebuild, if its table later becomes one of that table's inputs.
- A rebuild that its form said would be held back clears its days, with no stop, if a colleague records the input before the press arrives.
- A take-back doesn't stop a backfill's press, if it leaves the board as the form first saw it.
- With hundreds of warnings open in over a hundred tables, a backfill's form is too large for the device to keep. The page says so, and a reload loses its ticks.
- Removing an input and adding the same one again is recorded as a change or a correction, though nothing changed.
- "Post a warning" on the Warnings screen offers only the first 100 matches, and so can miss a table whose whole name is in 100 others. That table's own screen still offers it.
- A long name runs out of a removed table's notice. On a phone it makes that screen scroll sideways, and the table's editor too.
- On a phone, the message about a held-back rebuild covers the menu until it's dismissed, even once it's no longer true.
- A printed calendar barely marks its bad days, unless backgrounds are turned on.
- Every admin that ADMIN_EMAIL adds is called "Admin", and nobody can change a name once its account is in use.

## What's proved and what's tested
The proofs use the definition of a bad day in src/meaning.stet. A day is bad if a warning reaches it along some path of today's links, and since then the warning hasn't been withdrawn, and the day hasn't been rebuilt from clean inputs. A path starts at the warning's own days, at a day that a change of inputs kept, or at a day whose rebuild was taken back.

All the rules below share these limits:
- **They go by today's links, and not by how a table was built at the time.** So a warning or a take-back doesn't reach a table that has already been moved off that source.
- **They say nothing of a call that panics, or that's stopped after 10 seconds of work.** Such a call saves nothing.
- They take Stet's store and sign-in on trust.

Proved of the server's calls (src/board.stet, warnings.stet, rebuilds.stet, backfills.stet, take_backs.stet and tables.stet):
- The board is sent with every saved table and its inputs, and exactly its bad days, which of those have a bad input, and which warnings each has. No day is sent as clean while a day that it's built from is bad.
- Posting a warning marks exactly the days that are reached from its dates. Withdrawing one takes away its days, and no other's.
- Recording a rebuild clears exactly those of its days whose inputs are all clean at that moment, and nothing in any other table. Its reply gives exactly the days that were cleared and held back.
- Recording a rebuild never clears a warning that isn't in the list which the page sends with it. That this list is what the engineer was shown is only tested.
- An engineer's well-formed rebuild is refused only for such a warning, a table that isn't listed, or dates that are out of order or before 2000.
- A backfill is saved as one rebuild of exactly the chosen days for each chosen table, and none comes before that of one of its own inputs. It clears exactly the chosen days whose inputs end up clean, and if it's refused it changes nothing.
- A backfill never clears a warning that isn't in the list which the page sends for that table. That the page sends just what was ticked and shown is only tested.
- A backfill never includes a day before 2000.
- An engineer's backfill is accepted if it chooses some days of listed tables, none before 2000, and every warning on those days is in the page's list. A warning that isn't in the list doesn't stop it where a bad input day, which wasn't chosen, holds the day back. The same for a day that's held back from further upstream is only tested, and so is what a refusal names.
- Taking back a rebuild never makes a bad day clean, and never brings back a withdrawn warning.
- A take-back gives each day the other warnings that the rebuild cleared from it, either at the time or by today's links. Those spread to the days that are built from it, and nothing else changes. For an earlier release's rebuild, only the part about today's links is proved.
- A rebuild or a backfill is saved with exactly the warnings that it cleared from each day.
- An engineer's take-back is accepted just when the rebuild cleared days of a listed table and hasn't been taken back, and otherwise changes nothing. The exception is an earlier release's rebuild, and which of those are refused is only tested.
- A change of inputs keeps exactly the days that the new links alone would lose, so no day of any table loses a warning. The exception is a correction. That the page only sends one when the box is ticked is only tested.
- A correction keeps exactly those of them that would be bad without the links that it removes, counting the days that were saved as having come by an earlier, real link. So it never clears such a day that hasn't been rebuilt since. Finding which days had come by a link, when that's removed or a rebuild is taken back, is only tested.
- A removal is saved with exactly the days that were bad.

Proved for every mutation (src/state.stet): a listed table's day only loses a warning by a rebuild from clean inputs, that warning's withdrawal, or a change that's marked as correcting a mistake.

Proved for every mutation, and checked on every write too:
- Only an engineer or an admin changes the tables or the history.
- History is only added to, at its end, and in the caller's own name.
- A rebuild is only saved as counting for days whose inputs were clean.
- A rebuild is taken back at most once.
- No table is built from itself, or from one that isn't listed. So `State.catalog` never reaches its panic. Rows that another build saved are checked for this at a start.
- Nobody changes what someone else follows or has dismissed.

Proved in src/privacy.stet: what other people follow or have dismissed makes no difference to a reply, a refusal or the public rows that are saved, in any export about tables, warnings, rebuilds, backfills, take-backs, the history, the board or following. That says nothing of timing. For loading the example and for accounts, it's only tested.

Proved in site/src/dates.stet: when a box's list of runs of days is shortened, it keeps at least one, cuts none short, and counts the rest. How a run is worded, and that the box has room for it, are only tested.

Only tested:
- That a valid table, link, warning or withdrawal is accepted, that a table is saved as it was sent, and that a look-alike name or a line break is refused.
- Which name a renamed or removed table is given, and how long a call takes.
- What the warnings' own screens, the preview, the history and a backfill's screen are sent, and the board's names, titles and order, and which of its tables the reader follows.
- The table, days and reason in a take-back's item, what its refusals say, and which rebuilds are marked or offer "Take back".
- That a removed table's followers are sent its notice, until they dismiss it.
- How a change of inputs, a removal and a rebuild that an earlier release saved are read.
- That visitors see nothing, who may manage accounts, and all that the page draws.

src/standing.tests compares the whole server with a plain model that walks a date at a time. It lists, relinks and removes tables between warnings, sends rebuilds and backfills from old screens, takes rebuilds back, and crosses a new year and a leap day. It also checks against src/trails.tests, which follows each warning as it really went, that no correction clears a day which had come by a real link. src/open_screens.tests checks that a colleague's change stops a press, after a tab has been hidden, offline or signed out, and only one. src/returning_forms.tests leaves the rebuild form in each way, and comes back. src/open_backfills.tests and returning_backfills.tests do the like for a backfill's form, and lose its press on the way. src/mistyped_dates.tests mistypes each form's dates, and comes back. src/renames.tests has tables keep taking each other's names. src/backfill_form.tests compares its rows' forecasts with what's then recorded. test/large_board.py records a backfill of 301 tables on the built server, takes back each part, and restarts it. test/long_history.py reopens a long history and times it, and slow/longest_history.sh does that at the sizes above, in about six minutes. src/take_backs.tests and take_back_form.tests have two engineers take back the same rebuild, and change inputs before and after.

src/hyperlinks.tests follows every link of every screen, and checks where it leads. src/boxes.tests, frames.tests and phone_rows.tests measure the diagram and a phone's rows in Chromium, and test/printouts.py prints diagrams on A4 and Letter. No other browser has been tried.

Only checked on every write, and tested: that an analyst can't set someone else's name, and that no two tables have the same name, whatever its capitals.

## The code
    stet test --scripts      # runs the tests and the built page, which takes Chromium
    slow/longest_history.sh  # times the longest histories, after `stet build`
    stet prove               # proves the claims
    stet accept              # records the stored types after they change

- share/ has spans of days, and the three ways to draw on a table. `feeds`, in draws.stet, is the definition that the proofs rest on.
- src/ is the server. Start at meaning.stet, and then lineage.stet, damage.stet and standing.stet. Bad days are worked out from the history for each request. A change of inputs saves the days that it keeps in its entry, and also the others that its removed links had carried, which only a correction uses (removed_links.stet). A take-back is an entry that names its rebuild's. A backfill is one entry for each of its tables, which the History screen shows as one item. src/proofs/ has the lemmas.
- site/ is the page. It uses Stet's look, data tables, zoomable, dialogs, toasts, tabs, tooltips, combobox and drafts. It leaves out tree_view, since a table can have several parents. A backfill's rows are a plain list and not a data table, since their order is fixed, and their ticks have to be in the form's draft. A table's inputs are plain selects, since the combobox's `SelectField` edits an optional and an input always has a source. site/src/decisions.stet takes the place of `calls.deciding_on`, which misses a change that comes while someone signs in again. A diagram has the browser measure its boxes and its frame, so it appears once the script has loaded, and any scene that shows one runs in Chromium.

## Putting it online
Stet's pages are experimental, and `stet doc KNOWN.pages` lists their known bugs.

Take a backup before upgrading, since an earlier release can't start on this one's data.

For a hosting service, run `stet release --verify --target x86_64-linux-gnu` and then `stet deploy docker`, which adds a Dockerfile and out/backup. Ship everything in out/, and give it these settings. `stet doc DEPLOY BACKUPS` has the rest.
- HOST=0.0.0.0 serves other machines, and PORT is 8080 by default. HOSTS lists the names that people call it by, separated by commas, such as notes.example.com or a router's nas.lan or nas.fritz.box. The server refuses any other, apart from an address or a local name such as localhost.
- STET_BEHIND_PROXY=https says that a proxy in front of it handles TLS. With no proxy, as on a local network, set it to `none`. Passwords and cookies then travel unencrypted.
- DATA is the folder that it saves in, which has to be on a disk that lasts. After the first start, set DATA_THERE=1, so that it won't start empty if that disk is missing. Back it up with `out/backup --from FOLDER --to NEW_FOLDER`, and never with cp.
- ADMIN_EMAIL and ADMIN_PASSWORD add an admin. The server starts without them, but then nobody can be invited. Use an address that's yours, since its mail can reset the password. If no admin can sign in, a new address adds another.
- SMTP is the mail relay's HOST:PORT, and SMTP_LOGIN is user:password@HOST if it needs a login. MAIL_FROM is the sender's address, and SITE_URL is where a mail's links lead. Without them a built server invites nobody, since only `stet run` prints the links.
