# Bad Data Downstream

A warning board that follows bad data through the tables built from it. Engineers list their tables and how each draws on others, post warnings about particular days, and record rebuilds. Analysts follow reports, and see the bad dates, their causes and a diagram. Open screens update by themselves. No alerts are mailed.

    ADMIN_EMAIL=you@example.com ADMIN_PASSWORD=a-long-password stet run --watch

Open http://127.0.0.1:8081 and sign in. **Load an example** fills an empty board, and the People screen invites analysts and engineers. Nobody can join without an invitation, and until mail is set up its link is printed in the log. Admins give out roles, and can demote or disable each other. This needs Node 22.15 or later.

NOTES.md has the rules, and what was decided where the spec is silent.

## What's proved and what's tested
Proved, for any links without a loop (src/lineage.stet and src/damage.stet):
- A warning marks exactly the days that are reached along some path from it.
- A rebuild clears exactly those of its days whose inputs are all clean, and nothing in any other table.
- Withdrawing a warning takes away its marks and no others.
- No day is clean while a day that it's built from is bad.

Turning the saved tables into those links, and replaying the saved history through those steps, is only tested. One test compares the whole server with a plain model that walks a date at a time.

Proved for every mutation (src/state.stet):
- Only an engineer or an admin changes the tables or the history.
- History is only added to, and only in the caller's own name.
- Nobody changes what someone else follows.

Checked on every write, and not proved: that the links have no loop or missing table, and that a rebuild is only saved as counting for days whose inputs were clean.

Only tested: that recording a rebuild doesn't clear a warning which its engineer wasn't shown, that visitors see nothing, that no reply gives away what someone else follows, and all that the page draws.

## The code
    stet test --scripts    # runs the tests, and opens the built page in Chromium
    stet prove             # proves the claims
    stet accept            # records the stored types after they change

- share/ has spans of days, and the three ways to draw on a table. `feeds`, in draws.stet, is the definition that the proofs rest on.
- src/ is the server. Start at lineage.stet, damage.stet and standing.stet. Bad days aren't saved, but are worked out from the history for each request.
- site/ is the page. It uses Stet's look, data tables, zoomable, dialogs, toasts, tabs, tooltips and combobox. It leaves out tree_view, since a table can have several parents. A table's inputs are plain selects, since the combobox's `SelectField` edits an optional and an input always has a source.

## Putting it online
Stet's pages are experimental, and `stet doc KNOWN.pages` lists their known bugs.

For a hosting service, run `stet release --verify --target x86_64-linux-gnu` and then `stet deploy docker`, which adds a Dockerfile and out/backup. Ship everything in out/, and give it these settings. `stet doc DEPLOY BACKUPS` has the rest.
- HOST=0.0.0.0 serves other machines, and PORT is 8080 by default. HOSTS lists the names that people call it by, separated by commas, such as notes.example.com or a router's nas.lan or nas.fritz.box. The server refuses any other, apart from an address or a local name such as localhost.
- STET_BEHIND_PROXY=https says that a proxy in front of it handles TLS. With no proxy, as on a local network, set it to `none`. Passwords and cookies then travel unencrypted.
- DATA is the folder that it saves in, which has to be on a disk that lasts. After the first start, set DATA_THERE=1, so that it won't start empty if that disk is missing. Back it up with `out/backup --from FOLDER --to NEW_FOLDER`, and never with cp.
- ADMIN_EMAIL and ADMIN_PASSWORD add an admin. The server starts without them, but then nobody can be invited. Use an address that's yours, since its mail can reset the password. If no admin can sign in, a new address adds another.
- SMTP is the mail relay's HOST:PORT, and SMTP_LOGIN is user:password@HOST if it needs a login. MAIL_FROM is the sender's address, and SITE_URL is where a mail's links lead.
