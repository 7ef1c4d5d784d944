# Returns Bench Test Parts

A lending catalog of known-good chargers, batteries and remotes, for testing returned goods. A grader types a model, borrows a part against the return's number, and records pass or fail when handing it back. When a lead finds a part faulty, every return that failed with it since its last good check goes back to its grader, before working goods are scrapped. A lead who takes a model off a part can send back that model's fails in the same way.

For a pallet of one model, she scans the **Next return** into the verdict's dialog, and keeps the part. If others are waiting for it, that return takes its turn in the queue.

A return that's released as failed goes on the scrap rack, and is quarantined until each part that it failed with has passed a check. The **Scrap** screen lists the rack and the parts to check, and says whether a scanned return may be scrapped. A lead scraps cleared returns there, and that's final.

## Starting it
    ADMIN_EMAIL=you@example.com ADMIN_PASSWORD='choose a long one' stet run --watch

That needs Node 22.15 or later. Open http://127.0.0.1:8081, sign in, and press **Load sample stock**. Invite graders and leads under **People**, and `stet run` prints the links that it would mail them. The keyboard button in the header lists the shortcuts. F2 passes, F4 fails and **F9 releases,** each followed by Enter. F8 goes to Undo.

Nobody can join without an invitation. Admins give out roles, and can demote or disable each other. NOTES.md has the rules.

**The search only knows the models in the catalog.** Part of a name finds the parts of every model that has it, and those may not fit: "Canon EOS R5" lists the R50's battery. The page then says that no model has exactly that name, and Borrow leaves the model for the grader to choose. It can't tell if she chooses the wrong one. A longer name, such as "Dyson V11 Absolute", lists nothing, and offers the models whose names are inside it.

## What's proved, and what's only tested
**The proofs are about the server, and start from what the page sends it.** They don't show that it sends the number that a grader scanned, or the models that a lead typed. That's only tested, and if it sent others, the rules would hold for the wrong return or model.

`stet prove` shows that no call to the server can break these, even one that's added later, on the assumption that Stet's store works as it says. The server also checks them at every change, and no change may skip the proofs.
- A part has one loan at a time. It goes straight from one return to another only with a verdict, and for the same grader at the same bench. Only a known-good part is lent, for a model that it fits, to the return's own grader, and never ahead of the first in its queue.
- A queue keeps its order, and only a lead removes someone else from it. Each place belongs to an open return and to its grader, and a return has at most one in each queue.
- A return joins a queue only for a part that fits it, and loses its place if its model is taken off that part.
- No released return has a part on loan or a retest open.
- A return keeps its model. Only a lead changes its grader, and only while it's open and has no loan.
- A verdict is recorded only by the grader who has that part for that return, never with a part that's condemned or no longer fits, and is never changed or removed.
- Only leads add, edit, check or condemn parts. A part's condition changes only by a check that finds it so, and the date of its last good check only by another good check. A part keeps its kind and its use, a part on loan isn't retired, and a condemned part stays condemned.
- Condemning a part opens a retest for every fail with it since its last good check, unless that fail has one already.
- Only a fail is sent back, and once at most. Its retest gives a true cause: the part is condemned and has had no good check since, or the return's model has just been taken off it.
- A retest ends only with a new verdict on that return from a part of the same kind and use, or with a lead's waiver.
- A return goes on the rack exactly when it's released as failed, and comes off only by being reopened, sent back or scrapped.
- A return is scrapped only by a lead, in her name and at that time, and only while it's on the rack and each of its fails has been followed by a good check of that part, or sent back.
- A scrapped return's record never changes, and it gets no new verdict or retest. Condemning a part never has to send one back.
- Only a lead ends another grader's loan, or changes another grader's return.

Those rules judge each change as a whole. So a new call could end a loan and release or move its return all at once. If it also recorded a verdict, the rule for the rack would go by the earlier verdicts alone.

These are proved of today's calls, so a new call would need claims of its own.
- A request for a part, a release, a check, a waiver or a scrapping is accepted exactly when it's allowed. A release or a check also needs a screen that's up to date. A grader can always hand back their own loan, with a verdict if the part is good and still fits.
- A release is refused while there's a loan or a retest, and doesn't end one itself.
- A request gets the loan exactly when the part is free and it's that return's turn, and otherwise a place. Its reply says which, and it ends nobody else's loan or place.
- A verdict is saved with the grade and the note that were given, and ends all of that return's retests for that kind and use of part.
- Going on to a next return is accepted exactly when the verdict would be, and the number is new or is another of her open returns of that model. It adds one verdict, on the return just tested, and the next gets no verdict and loses no retest.
- The next return is then hers and of that model. It gets the part, at the same bench, exactly when nobody is ahead of it, and otherwise a place. The reply says which, and nobody else loses a loan or a place.
- Releasing or reopening a return doesn't change its grader. Neither those, nor moving or discarding it, changes another return or gives up another's place. Leaving a queue gives up just the place that was named.
- A release, a move or a discard acts on the return that the screen showed, and not on a later one with the same number. A move or a discard is also refused if its grader, or whether it's released, isn't as shown.
- Scrapping takes exactly the returns that were named, or none, and changes nothing else.
- A return on the rack waits on a part exactly when it failed with that part, the fail was never sent back, and the part has had no good check since.
- Condemning a part reopens only the returns that failed with it, and leaves each with its grader.
- A model comes off a part only if the edit names each of that model's fails with it that was never sent back. The lead has to send them all back or let them all stand, apart from those of scrapped returns, which stay as they are. No other return is reopened.
- Apart from that, editing a part changes only its details and its queue, where just the returns that it doesn't fit lose their places. Disabling someone gives up just their places, and a waiver changes only its own retest.
- A return counts as failed exactly when its newest verdict with some kind and use of part is a fail.

**Where the proofs stop.** These are only tested:
- Which spellings are the same model, use or number. The proofs that a part fits, or stands in for another, take that as given.
- That the fails which an edit names are those that its form listed, and that the returns which a scrapping names are those that the lead selected. That a refusal names the right ones, and that a scan selects and scraps nothing.
- That a refused call changes nothing, as when a next return is refused, and that a request which is sent twice is saved once. Both rest on Stet's store.
- That parts saved before there were uses get the right ones, and that returns released before there was a rack are off it.
- Which of a return's verdicts is the newest. The proofs of whether it has failed, and so goes on the rack, take that order as given.
- That a check is refused if the part has had a fail that the lead hasn't seen. The counts that she's shown before a check, and when one is due.
- That the other allowed actions succeed, and that a part's use and details are saved as they were typed.
- Signing in, giving out roles, that a visitor is refused, and who sees email addresses. The proofs take the caller and their role from Stet's accounts.
- That a part is asked for under the number that was scanned, and gains only the models that a lead typed or chose. That a scan records no check, waives no retest, and releases or reopens nothing.
- The search, the model that Borrow fills in, the shortcuts and which return and part they pick, every query, and all that the screens show. That includes the order of the bench, and the Scrap screen's answer to a scan.

**Checked only as it runs.** That only a lead changes someone else's name is checked at every change. The proofs cover changes, and not data that's already saved, so a new version of the server checks that data when it starts. Loans, places and open retests have to belong to open returns, and loans and places to those returns' graders. No place may be repeated, and no scrapped return may still wait on a part. The proofs about queues, and that scrapping is final, rest on that check.

The tests include stale screens, lost replies, crashes, and starts on data that was saved before parts had uses, and before there was a rack. A long random shift has three people take every kind of step, on their own returns and on each other's, and is compared with a plain model. Three races are tried in all 720 orders of their six calls, and shorter ones through the server in a sample of over a hundred runs each. The calls that change or show a queue are also tried on one of 100,000, to catch work that grows with the square of its length.

The simulated browser differs from Chromium in what a click selects and what Enter sends. So after changing how keys or the focus are handled, also run that screen's tests with `stet test FILE --browser`.

    stet prove --thorough
    stet test --thorough --scripts

## Finding your way
- src/ is the server. Start with rows.stet and state.stet for the data, rules.stet for what every change obeys, access.stet for who may do what, trace.stet for the trace, and rack.stet for the scrap rack.
- site/src/ is the page, with a file for each screen. share/ has what both sides use.
- After changing a saved type, run `stet accept`, and commit saved/.

The page uses Stet's look, data table, dialogs, toasts, tooltips, combobox and shortcuts. It leaves out tabs, since each screen has its own address, and menus and the command palette, since there are few enough actions to show them all. The rack has its own checkboxes in place of the data table's, since only cleared returns may be selected, and one that leaves the rack has to stay selected. Scrapping has its own dialog in place of `dialog.confirm`, so that a scan's Enter can't press its button.

## Putting it online
Stet's pages are experimental, and `stet doc KNOWN.pages` lists their known bugs.

Take a backup before you upgrade from a release that had no scrap rack, since that release can't start on this one's data.

For a hosting service, run `stet release --verify --target x86_64-linux-gnu` and then `stet deploy docker`, which adds a Dockerfile and out/backup. Ship everything in out/, and give it these settings. `stet doc DEPLOY BACKUPS` has the rest.
- HOST=0.0.0.0 serves other machines, and PORT is 8080 by default. HOSTS lists the names that people call it by, separated by commas, such as notes.example.com or a router's nas.lan or nas.fritz.box. The server refuses any other, apart from an address or a local name such as localhost.
- STET_BEHIND_PROXY=https says that a proxy in front of it handles TLS. With no proxy, as on a local network, set it to `none`. Passwords and cookies then travel unencrypted.
- DATA is the folder that it saves in, which has to be on a disk that lasts. After the first start, set DATA_THERE=1, so that it won't start empty if that disk is missing. Back it up with `out/backup --from FOLDER --to NEW_FOLDER`, and never with cp.
- ADMIN_EMAIL and ADMIN_PASSWORD add an admin. Use an address that's yours, since its mail can reset the password. If no admin can sign in, a new address adds another.
- SMTP is the mail relay's HOST:PORT, and SMTP_LOGIN is user:password@HOST if it needs a login. MAIL_FROM is the sender's address, and SITE_URL is where a mail's links lead. Without them nobody can be invited. For a trial, SMTP=log prints the mail instead.
