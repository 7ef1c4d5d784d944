# Returns Bench Test Parts

A lending catalog of known-good chargers, batteries and remotes, for testing returned goods. A grader types a model, borrows a part against the return's number, and records pass or fail when handing it back. When a lead finds a part faulty, every return that failed with it since its last good check goes back to its grader, before working goods are scrapped.

## Starting it
    ADMIN_EMAIL=you@example.com ADMIN_PASSWORD='choose a long one' stet run --watch

That needs Node 22.15 or later. Open http://127.0.0.1:8081, sign in, and press **Load sample stock**. Invite graders and leads under **People**, and `stet run` prints the links that it would mail them. The keyboard button in the header lists the shortcuts.

Nobody can join without an invitation. Admins give out roles, and can demote or disable each other. NOTES.md has the rules, and the questions that the brief left open.

## What's proved, and what's only tested
`stet prove` shows that no call to the server can break these, on the assumption that Stet's store works as it says. The server also checks them at every change.
- A part has one loan at a time. Only a known-good part is lent, to the return's own grader, and never ahead of the first in its queue.
- No return is released while it has a part on loan or a retest open.
- A verdict is recorded only by the grader who has that part for that return, never with a condemned part, and is never changed or removed.
- Only leads add, edit, check or condemn parts, and a condemned part stays condemned.
- Condemning a part opens a retest for every fail with it since its last good check, and for no other verdict.
- A retest ends only with a new verdict on that return from the same kind of part, or with a lead's waiver.
- Only a lead ends another grader's loan, or changes another grader's return.

Two calculations are proved too. A request that reaches the queue gets the loan exactly when the part is free and it's that return's turn, and otherwise a place. And a return counts as failed exactly when its newest verdict with some kind of part is a fail. Fetching those verdicts in order is only tested.

That a queue keeps its order, and that only a lead removes someone else from it, is checked on every change but isn't proved.

The rest is only tested: that allowed actions succeed and save what was typed, that a part fits the model, the search, signing in, who sees email addresses, and all that the screens show. The tests include people acting at once, stale screens, lost replies, crashes, and a long random shift that's compared with a plain model.

    stet prove --thorough
    stet test --thorough --scripts

## Finding your way
- src/ is the server. Start with rows.stet and state.stet for the data, rules.stet for what every change obeys, access.stet for who may do what, and trace.stet for the trace.
- site/src/ is the page, with a file for each screen. share/ has what both sides use.
- After changing a saved type, run `stet accept`, and commit saved/.

The page uses Stet's look, data table, dialogs, toasts, tooltips, combobox and shortcuts. It leaves out tabs, since each screen has its own address, and menus and the command palette, since there are few enough actions to show them all.

## Putting it online
Stet's pages are experimental, and `stet doc KNOWN.pages` lists their known bugs.

For a hosting service, run `stet release --verify --target x86_64-linux-gnu` and then `stet deploy docker`, which adds a Dockerfile and out/backup. Ship everything in out/, and give it these settings. `stet doc DEPLOY BACKUPS` has the rest.
- HOST=0.0.0.0 serves other machines, and PORT is 8080 by default. HOSTS lists the names that people call it by, separated by commas, such as notes.example.com or a router's nas.lan or nas.fritz.box. The server refuses any other, apart from an address or a local name such as localhost.
- STET_BEHIND_PROXY=https says that a proxy in front of it handles TLS. With no proxy, as on a local network, set it to `none`. Passwords and cookies then travel unencrypted.
- DATA is the folder that it saves in, which has to be on a disk that lasts. After the first start, set DATA_THERE=1, so that it won't start empty if that disk is missing. Back it up with `out/backup --from FOLDER --to NEW_FOLDER`, and never with cp.
- ADMIN_EMAIL and ADMIN_PASSWORD add an admin. Use an address that's yours, since its mail can reset the password. If no admin can sign in, a new address adds another.
- SMTP is the mail relay's HOST:PORT, and SMTP_LOGIN is user:password@HOST if it needs a login. MAIL_FROM is the sender's address, and SITE_URL is where a mail's links lead. Without them nobody can be invited. For a trial, SMTP=log prints the mail instead.
