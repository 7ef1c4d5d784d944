# Notes

## Rules that must always hold
### Who may do what
- Only people who were invited can sign in, and a visitor sees nothing.
- Everyone who is signed in can read every part, loan, queue, return and verdict, and each part's checks among its last 100 checks and verdicts. Only leads see email addresses.
- A **grader** borrows and waits for parts for her own returns, records their verdicts, and releases them. Nobody borrows, waits or records a verdict in someone else's name, not even a lead.
- Only a **lead** adds, edits, checks, retires or condemns a part, ends someone else's loan or place, moves a return or releases someone else's, waives a retest, scraps a return, or invites a grader.
- An **admin** is a lead who can also give out roles, and demote or disable another admin.

### Lending
- A part is on loan to one return at a time. If two graders claim it at once, one gets the loan and the other a place in the queue.
- Only a known-good part is lent or gives a verdict, and only for a model that it fits.
- Nobody jumps the queue, even by going on to a next return with only her own returns ahead, and those who wait keep their order.
- A loan or a place belongs to an open return and to its grader, and a return has at most one place in each queue.
- Nobody waits for a part that she could never pick up. A return loses its place if its model is taken off the part, and a grader who is disabled loses all of hers.
- A return keeps its model, and keeps its grader unless a lead moves it.
- A return can't be released while a part is on loan to it, or while it waits for a retest.

### Verdicts
- A verdict is recorded by the grader who has the part, on the return that it's lent to, and never on the next return.
- If a next return is refused, nothing changes: there's no verdict and no new return, and she still has her loan.
- A verdict is never changed or removed. A return's newest with each kind and use of part is the one that counts, and it has failed if any of those is a fail. Chargers, batteries and remotes have no use, and go by kind alone.

### Parts and retests
- A check is never changed or removed, and a condemned part stays condemned.
- Only a check changes a part's condition, and only a good one changes the date that its next is counted from. A part that's on loan can be condemned, but not checked as good or retired.
- A part gains only models that a lead typed or chose.
- When a part is condemned, every return that failed with it since its last good check goes back to its grader for a retest, and no other does. None of those has ever been scrapped.
- A model comes off a part only once a lead has seen that model's fails with it that were never sent back, from any time, and has chosen to send them all back or let them all stand. Those of scrapped returns are shown apart, need no choice and get no retest. The edit is refused if either list isn't the one that was shown.
- Only a fail is sent back, and once at most. Its retest says truly whether the part was faulty or didn't fit.
- A return is sent back even if it has since passed, or was released. A released one is reopened, and marked as one to fetch back.
- A retest ends only with a new verdict from a part of the same kind and use, or when a lead waives it and says why.

### The rack and scrapping
- A return goes on the scrap rack exactly when it's released as failed. It comes off only by being reopened, sent back or scrapped.
- There it waits on each part that it failed with, until that part passes a check after that fail. That includes a fail that a later verdict replaced, but not one whose retest has ended. It's Quarantined while it waits, and otherwise Cleared. Neither time nor retiring a part clears it.
- Only a return that's on the rack and cleared is scrapped, with no override. Exactly those that the lead selected are scrapped, or else none is, and the refusal names any that's no longer cleared.
- A scrapped return never changes again. Its page keeps its verdicts and says who scrapped it and when, and it can always be found by its number.

### Scans
- A part is lent or queued only for the number that the grader scanned or typed, or that the dialog opened with.
- Wherever the focus is, a scan or other typing never starts a verdict, releases or reopens a return, presses Undo, records a check, waives a retest, or selects or scraps a return. Nor does it move the focus to a verdict's or a release's button. The one exception is a part's edit: once a lead has chosen "Send them back", Enter saves it, even a scan's, and that reopens those returns.

## Other rules that a user would notice
### Searching and borrowing
- A return is recorded when a part is first asked for in its name, and belongs to that grader. Numbers and tags are letters, digits and dashes, and their case doesn't matter.
- Models and uses are matched without regard to case, accents, spaces, dashes or characters that don't show. A model's whole name finds only that model, and not longer ones that begin with it.
- When a search matches no model, each model whose whole name is inside it is offered, even one whose parts are all out of use. Nothing is listed or filled in until the grader chooses one.
- Borrow fills in a model only when the search is its whole name, even if the part fits just one. Otherwise the grader chooses, unless the return already has its model. Once the dialog is open, only she changes its number, model or bench.
- A part that's handed back is held on its shelf for the first in its queue, until she picks it up or leaves, or a lead removes her. A hold doesn't run out, and a queue has no limit.

### Grading and releasing
- A part can be handed back with no verdict, and a return can be released with none.
- A next return is either new, and becomes hers with the same model, or is another of her open returns of that model. A box with only spaces names none, and a refusal is shown beside the box.
- The next return gets the part, at the same bench, if nobody is ahead of it. Otherwise it joins the queue, and she's told its place and where to leave the part.
- It then comes first on her bench, and the one just tested stays until she releases it. One that was already waiting, and still has to, moves neither in the queue nor on her bench.
- Whoever releases a failed return is told to put it on the scrap rack. If that wasn't its grader, her bench tells her too, for as long as it's there.
- A released return can be reopened. One with no verdict and no loan can be discarded, and one with no loan can be moved. Releasing, discarding or moving a return gives up its places in queues.
- Discarding or moving a return is refused if it has been released, reopened or moved since the screen showed it. Those and a release are also refused if its number now belongs to another return.

### Keys and scans
- F2 starts a pass and F4 a fail, even from the search box. They go to the first return on her bench with a part that can give a verdict, and use the one of those that was lent to it last. **Next return** is one Tab from the note.
- F9 goes to the first return that can be released, has a verdict and isn't waiting for a part. If there's none, Enter presses nothing. F8 goes to Undo.
- A scan replaces a return's number that was filled in or refused. In the Borrow dialog, typing goes to that box from anywhere but the bench's, so the model is chosen with the mouse or the arrow keys.
- On the Scrap screen, unless a dialog is open, typing goes to the number's box, and Enter says whether that return may be scrapped, or why not. So the shortcuts that begin with G don't work there.
- A check, a waiver or a scrapping is confirmed only by its dialog's button, and a scan in a note or a reason stays there as text. Typing takes the focus off those buttons, a return's buttons and Undo.
- In "Models that it fits", Enter adds what was typed, in the catalog's capitals if it has that model. Any other suggestion takes a click or the arrow keys.

### Parts, retests and the rack
- Adding a part counts as its first good check. Its tag, kind and use can't be changed, so one that has been repaired is added under a new tag. The sample stock can only be loaded into an empty catalog.
- A cable or an accessory has a use, such as "Switch dock", in up to 80 characters, and one that's only dashes or characters that don't show is refused. A sample, or a part from before there were uses, has its description at that time as its use, for its older verdicts too.
- A retired part isn't lent until it passes a check. Its fails stand, unless a lead condemns it. A condemned part's loan stays until it's handed back. A retired or condemned part's page says so beside its title, and those who wait for it are told on their bench.
- A part that's overdue for its check is still lent. One is flagged as "Failing often" if at least three of its verdicts since its check are fails, and more than half. That counts verdicts and not returns, even those of models that have since been taken off it.
- A fail that a lead let stand can still be sent back if its part is condemned, or if its model is put back and taken off again. A model that's only respelled hasn't been taken off.
- An edit names each fail that it shows, so the server's 2 MB limit on a request allows about 55,000 in one edit. At least as many returns can be scrapped at once.
- A retest goes to whoever has the return now, even a grader who has left, until a lead moves it. There's one for each fail, and one new verdict ends all of a return's retests for that kind and use of part. The return then has to be released again, as it does after a waiver.
- A return that was released before there was a rack is off it, and can't be scrapped, unless it's released as failed again.
- The Scrap screen lists the whole rack, longest there first, going by each return's latest release. It lists the parts to check by how many returns wait on each, and then by tag. A part's check dialog says how many returns a good check would clear, and how many retiring it would leave quarantined.
- A selected return stays selected if it stops being cleared. If it's cleared again by the time of the confirmation, it's scrapped.
