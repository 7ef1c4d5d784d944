# Returns Bench Test Parts

This is a web app for the people who test returned goods. Half of those goods arrive without the charger, battery or remote that's needed to test them, so the app keeps a catalog of known-good parts to borrow. A **grader** borrows a part against a return's number, and records a pass or a fail when she hands it back. A **lead** checks the parts themselves.

A faulty part makes working goods look broken. So when a lead condemns one, the app sends back every return that failed with it since its last good check, for its grader to test again. Failed returns wait on a scrap rack until their parts have passed a check, and only then can a lead scrap them.

## Try it
You need Stet, and Node 22.15 or later. Start the app from this folder:

    ADMIN_EMAIL=you@example.com ADMIN_PASSWORD='choose a long one' stet run --watch

The admin can do all that a grader and a lead can, so you can follow a faulty charger through by yourself. To *scan* a number, type it and press Enter, as a scanner does.

1. **Load the parts.** Open http://127.0.0.1:8081, sign in with that address and password, and press **Load sample stock**.
2. **Borrow a charger.** Type `Dyson V11` in the search box, and press **Borrow** beside CH-01. Scan `R-1` as the return's number, and then `1` as your bench. The page says "CH-01 is yours for R-1."
3. **Fail the return.** Press F4 and then Enter, which records the fail and hands the charger back. Press F9 and then Enter to release the return. The page says "R-1 is released. Put it on the scrap rack."
4. **Ask whether to scrap it.** Go to **Scrap**, and scan `R-1`. The answer is "Don't scrap R-1. It's quarantined, and waits on CH-01."
5. **Condemn the charger.** Press **Check** beside CH-01, choose **Faulty**, and press **Condemn**. Go to **Bench**, which now says "1 return has been sent back to you for a retest."
6. **Retest the return.** Press **Find one** on R-1's card, **Borrow** beside CH-02, and Enter. Then press F2 and Enter to pass it.
7. **Read its record.** Click **R-1**. It has passed, and its earlier fail is still there, marked "Superseded".

The app saves in the folder data/. A part can't be deleted, so stop the app and remove that folder before you add real ones.

Nobody can join without an invitation. Invite graders and leads under **People**, and `stet run` prints the links that it would mail them. For a pallet of one model, scan the **Next return** into the verdict's dialog, which keeps the part if nobody is waiting. The keyboard button in the header lists the shortcuts, and NOTES.md has the rules in full.

## What's proved, and what's only tested
The proofs are about the server. They start from what the page sends it, and assume that Stet's store works as it says. These commands run the proofs and the tests:

    stet prove --thorough
    stet test --thorough --scripts

### The brief's promises are proved
- **A faulty part's fails are sent back.** Condemning a part opens a retest for every fail with it since its last good check, unless that fail has had one already. It reopens no other return, and each stays with its grader.
- **No part is packed with the goods.** A return is never released while a part is on loan to it, or while it waits for a retest.
- **Two claims on one part make one loan and one place.** A request gets the loan exactly when the part is free and nobody is ahead in its queue, and otherwise gets a place. That the store takes simultaneous requests one at a time is only tested.
- **Graders record only their own verdicts,** with a part that's on loan to them for that return.
- **Only leads condemn parts,** and a condemned part stays condemned.
- **A retest keeps the earlier verdict,** since no verdict is ever changed or removed. That the page shows it is only tested.

### These are proved too
- A part is lent, or gives a verdict, only if it's known to be good and fits the return's model. A queue keeps its order, and only a lead ends someone else's loan or place, or changes someone else's return.
- Only leads change the catalog, and only a check changes a part's condition. A model comes off a part only if the edit names that model's fails with it, and either sends them back or lets them stand.
- A fail is sent back once at most, and for a true cause. Its retest ends only with a new verdict from a part of the same kind and use, or with a lead's waiver.
- A return goes on the rack exactly when it's released as failed. Only a lead scraps it, and only once each of its fails has been followed by a good check of that part, or sent back. It never changes after that.
- A request for a part, a next return, a release, a check, a waiver or a scrapping is accepted exactly when it's allowed, though a release or a check also needs a screen that's up to date. A grader can always hand back her own loan.
- A verdict is saved as it was given, on the return that had the part, and never on the next return. Scrapping takes exactly the returns that were named.

The rules in src/rules.stet are proved of every call, even one that's added later, and the server checks them at each change too. The one that only a lead changes someone else's name is just checked. The rules judge a change as a whole, so a new call could end a loan and release its return at once. When a call is accepted, and just what it changes, are claims on that call, so a new one needs its own.

### These are only tested
- Everything on the page is only tested, as is every query. That includes the search, the shortcuts and what a scan may do. If the page sent another number than the one that was scanned, or other models or returns than a lead chose, the proofs would hold for the wrong ones.
- The proofs take as given which spellings are the same model, use or number, and which of a return's verdicts is the newest.
- They take the caller and her role from Stet's accounts. So signing in, giving out roles, refusing visitors and hiding email addresses are only tested.
- Stet's store is what makes a refused call change nothing, and a repeated request save once.
- Tests show that a check is refused if there's a fail that the lead hasn't seen, that the other allowed actions succeed, and that a part's details are saved as typed.
- Tests show that data from earlier releases still opens. The proofs cover only changes, so a new release also checks saved data as it starts (src/soundness.stet), and the proofs about queues and scrapping rest on that.

The tests include stale screens, lost replies, crashes, races between callers and a queue of 100,000. They also compare a long random shift with a plain model of the rules.

## Known limits
**These can cost working goods, or pass broken ones.**
- A pass stands even if its part is later condemned, and even if it replaced a fail.
- A good check can't be withdrawn. If a lead records Works by mistake and then condemns the part, nothing is sent back, and its fails may be scrapped.
- A return whose retest was waived needs no further check to be scrapped, and the waive dialog doesn't say so.
- The search knows only the catalog's models. Part of a name finds parts that may not fit, as "Canon EOS R5" finds the R50's battery. The page warns of that, but can't tell if the grader then chooses the wrong model.

**A scan or a key can still do what nobody meant.**
- Once a lead has chosen "Send them back" in a part's edit, Enter saves it, even a scan's. That reopens those returns.
- If a grader misses the Tab to **Next return**, the number becomes the verdict's note, and the part is handed back. A part's tag that's scanned there makes a new return.
- A scan presses whichever button has the focus on the People screen or in a part's queue. So it can enable someone again, or remove a place.
- **Pick up** fills in the return that the part is held for, even if she came by another return's **Find one**.
- The bench's shortcuts, apart from F9, don't work while the focus is in the header.

**The screens leave some things out.**
- A part's page shows its last 100 checks and verdicts, and no screen has older checks.
- "Failing often" counts verdicts and not returns, so one return that fails three times can flag a part.
- A lead's removal of a place can't be undone, and its grader isn't told.
- A grader can be told to shelve a part that only her own returns are waiting for.
- Retests shows the 200 ended ones that were sent back last, so an old one can vanish as it ends.
- Two people with one name look the same when a return is moved, and no screen changes a name.
- On a phone or an upright tablet, the names under Waiting break every few letters. At 1024 pixels, a long name and number can push Borrow out of sight.

## Finding your way
- src/ is the server. Start with rows.stet and state.stet for the data, rules.stet for what every change obeys, and access.stet for who may do what. trace.stet finds the fails to send back, rack.stet is the scrap rack, and specs.stet has what several claims share.
- site/src/ is the page, with a file for each screen and most dialogs. The small views that they share are in the three files named *_pieces.stet. **Before you add a dialog or a button, read the top of scans.stet,** which says how to guard it against a scan.
- share/ has what both sides use. The tests of both are in src/, and their helpers are in floor.tests.
- After changing a saved type, run `stet accept`, and commit saved/.
- The simulated browser differs from Chromium in what a click selects and what Enter sends. So after changing how keys or the focus are handled, also run that screen's tests with `stet test FILE --browser`.

The page uses Stet's look, data table, dialogs, toasts, tooltips, combobox and shortcuts. It leaves out tabs, since each screen has its own address, and menus and the command palette, since there are few enough actions to show them all. The rack has its own checkboxes in place of the data table's, since only cleared returns may be selected, and one that leaves the rack has to stay selected. Scrapping has its own dialog in place of `dialog.confirm`, so that a scan's Enter can't press its button.

## Putting it online
Stet's pages are experimental, and `stet doc KNOWN.pages` lists their known bugs.

Take a backup before you upgrade from a release that had no scrap rack, since that release can't start on this one's data.

For a hosting service, run `stet release --verify --target x86_64-linux-gnu` and then `stet deploy docker`, which adds a Dockerfile and out/backup. Ship everything in out/, and give it these settings. `stet doc DEPLOY BACKUPS` has the rest.
- HOST=0.0.0.0 serves other machines, and PORT is 8080 by default. HOSTS lists the names that people call it by, separated by commas, such as notes.example.com or a router's nas.lan or nas.fritz.box. The server refuses any other, apart from an address or a local name such as localhost.
- STET_BEHIND_PROXY=https says that a proxy in front of it handles TLS. With no proxy, as on a local network, set it to `none`. Passwords and cookies then travel unencrypted.
- DATA is the folder that it saves in, which has to be on a disk that lasts. After the first start, set DATA_THERE=1, so that it won't start empty if that disk is missing. Back it up with `out/backup --from FOLDER --to NEW_FOLDER`, and never with cp.
- ADMIN_EMAIL and ADMIN_PASSWORD add an admin. Use an address that's yours, since its mail can reset the password. If no admin can sign in, a new address adds another.
- SMTP is the mail relay's HOST:PORT, and SMTP_LOGIN is user:password@HOST if it needs a login. MAIL_FROM is the sender's address, and SITE_URL is where a mail's links lead. Without them nobody can be invited. For a trial, SMTP=log prints the mail instead.
