# Notes

## Rules that must always hold
### Who may do what
- Only people who were invited can sign in, and a visitor sees nothing.
- Everyone who is signed in can read every part, loan, queue, return and verdict. A part's page shows its last 100 checks and verdicts, so an older check can't be read. Only leads see email addresses.
- A **grader** borrows parts for their own returns, waits for them, records verdicts, and releases those returns.
- A **lead** can also add, edit, check, retire and condemn parts, take back a loan, remove someone from a queue, give a return to another grader, release anyone's return, waive a retest, scrap cleared returns, and invite graders.
- An **admin** is a lead who can also give out roles.

### Lending
- A part is on loan to one return at a time. If two graders claim it at once, one gets the loan and the other a place in the queue.
- Nobody jumps the queue, even by going on to a next return with only her own returns ahead, and those who wait keep their order.
- A loan or a place in a queue belongs to an open return and to that return's grader. A return has at most one place in each queue.
- Nobody waits for a part that they could never pick up. If a lead takes a model off a part, that model's returns lose their places in its queue, and a grader who is disabled loses all of theirs.
- A return keeps its model, and keeps its grader unless a lead moves it.
- Only a known-good part is lent, and only for a model that it fits.
- A part is lent or queued only for the number that the grader scanned or typed, or that the dialog opened with.
- Nobody borrows or waits in someone else's name. Only its grader or a lead ends a loan or gives up a place.
- A return can't be released while a part is on loan to it.

### Verdicts
- Graders record only their own verdicts, for a part that's on loan to them. Not even a lead records one for someone else.
- A verdict is never changed or removed, so a retest keeps the earlier one visible.
- A verdict is replaced only by a later one from a part of the same kind and use. Chargers, batteries and remotes have no use, and go by kind alone.
- No verdict is recorded with a part that has been condemned, or that no longer fits the return's model.
- When a grader names a next return, the verdict goes on the return that was just tested, once, and never on the next.
- If that's refused, nothing changes: there's no verdict and no new return, and she still has her loan.
- Typed or scanned letters, digits and dashes never start a verdict or a release, or move the focus to their buttons.
- A scan never releases or reopens a return, so it doesn't press Undo either. The one exception is a part's edit: once a lead has chosen "Send them back", Enter saves it, even a scan's, and that reopens those returns.

### Checks and retests
- Only leads change the catalog, check parts or condemn them. A check is never changed or removed, so a good one can't be withdrawn. A condemned part stays condemned.
- A part gains only models that a lead typed or chose.
- Only a check changes a part's condition, and only a good check changes the date that its next one is counted from.
- On any screen, a scan records no check and waives no retest, wherever the focus is.
- A part that's on loan isn't retired.
- When a part is condemned, every return that failed with it since its last good check goes back to its grader for a retest, unless that fail has been sent back already. No other does, and none of those fails ever belongs to a scrapped return.
- A model comes off a part only once a lead has seen that model's fails with it that were never sent back, from any time, and has chosen to send them all back or let them all stand. Those of scrapped returns are shown apart, need no choice and get no retest. The edit sends back exactly the others, and is refused if either list isn't the one that was shown.
- A fail is sent back once at most, and its retest says truly whether the part was faulty or didn't fit.
- A return is sent back even if it has since passed, or was released. A released one is reopened, and marked as one to fetch back.
- Only fails are sent back. A pass with a faulty part stands, even one that replaced a fail.
- A return can't be released while it's waiting for a retest.
- A retest ends only with a new verdict from a part of the same kind and use, or when a lead waives it and says why.

### The rack and scrapping
- A return goes on the scrap rack exactly when it's released as failed, and still counts as released. It comes off only by being reopened, sent back or scrapped.
- A return on the rack waits on each part that it failed with, until that part passes a check after that fail. That includes a fail that a later verdict replaced, but not one whose retest has ended, by a verdict or a waiver.
- It's Quarantined while it waits on any part, and otherwise Cleared. Neither time nor retiring a part clears anything.
- A return is scrapped only by a lead, and only while it's on the rack and cleared. There's no override.
- Exactly the returns that she selected are scrapped. If any is no longer cleared, none is, and the refusal names it.
- A scrapped return never changes again. It can't be reopened, tested, moved, discarded or sent back. Its page keeps its verdicts and says who scrapped it and when, and it can always be found by its number.
- Typing or scanning never selects a return for scrapping, or scraps one.

## Other rules that a user would notice
- A return is recorded when a part is first asked for in its name, and belongs to that grader. Numbers and tags are letters, digits and dashes, and their case doesn't matter.
- A model is matched without regard to case, accents, spaces, dashes or characters that don't show. Its whole name finds only that model, and not longer ones that begin with it.
- When a search matches no model, each model in the catalog whose whole name is inside it is offered, even one whose parts are all out of use. Nothing is listed or filled in until the grader chooses one.
- Borrow fills in a model only when the search is its whole name, even if the part fits just one. Otherwise the grader chooses, unless the return already has its model.
- In the Borrow dialog, a scan replaces a number that was filled in or refused. Typing goes to the number's box from anywhere but the bench's, so the model is chosen with the mouse or the arrow keys. Once the dialog is open, only she changes its number, model or bench.
- A part that's handed back is held on its shelf for the first in its queue, until they pick it up or leave, or a lead removes them. A hold doesn't run out, and a queue has no limit.
- A part can be handed back with no verdict, and a return can be released with none.
- The dialog for a pass or a fail has an optional "Next return" box, one Tab from the note. With a number in it, one confirmation records the verdict and asks for the part for that return, at the bench of the loan that's ending. A box with only spaces is blank.
- A next return that's new becomes hers, of the same model. Otherwise it has to be another of her own open returns of that model. A refusal is shown beside the box, and what she typed stays, selected so that another scan replaces it.
- She keeps the part if nobody is waiting for it, or if the next return is first in its queue. Otherwise the next return joins the queue, even behind one of her own, and she's told its place and where to leave the part.
- The next return then comes first on her bench, and the one just tested stays until she releases it. A next return that was already waiting, and still has to, moves neither in the queue nor on her bench.
- A return's newest verdict with each kind and use of part is the one that counts, and it has failed if any of those is a fail.
- F2 starts a pass, and F4 starts a fail, even from the search box. Enter then confirms. They go to the first return on her bench with a part that can give a verdict, and of those parts use the one that was lent to it last.
- **F9 is the key that releases,** since Stet's toasts keep F8 for going to Undo. It goes to the first return on her bench that can be released, has a verdict and isn't waiting for a part, and Enter releases that. If there's none, Enter presses nothing. The others keep their Release buttons.
- Typing on one of a return's buttons, or on Undo, takes the focus off it, so that a scan's Enter doesn't press it.
- A released return can be reopened, unless it has been scrapped. One with no verdict and no loan can be discarded, as when its number was mistyped.
- Discarding or moving a return is refused if it has been released, reopened or moved since the screen showed it. Those and a release are also refused if its number now belongs to another return.
- A return can't be moved to another grader while it has a loan. Releasing, discarding or moving it gives up its places in queues.
- A retest goes to whoever has the return now. There's one for each fail, and one new verdict ends all of a return's retests for that kind and use of part. After a retest or a waiver, the return has to be released again.
- A fail that a lead let stand can still be sent back if its part is condemned, or if its model is put back and taken off again. A model that's only respelled in its case, accents, spaces or dashes hasn't been taken off.
- An edit names each fail that it shows, scrapped or not, so the server's 2 MB limit on a request allows about 55,000 in one edit. At least as many returns can be scrapped at once.
- The retests of a grader who has left stay in her name until a lead moves those returns.
- A cable or an accessory has a use, such as "Switch dock", in up to 80 characters. Uses are compared as models are, so one that's only dashes or characters that don't show is refused as blank. A sample, or a part from before there were uses, took its description as its use. Older verdicts count by those uses too, but no return or retest was reopened for that.
- In "Models that it fits", Enter adds what was typed, or the catalog's spelling of that same model, and nothing if nothing was. Any other suggestion takes a click or the arrow keys.
- Adding a part counts as its first good check. Its tag, kind and use can't be changed, and it can't be deleted. A part that has been repaired is added under a new tag.
- A part that's on loan can be condemned, but not checked as good or retired. Its loan stays until it's handed back.
- A retired part isn't lent until it passes a check, and its fails stand. A lead who doubts it can still condemn it. Those who were waiting for a retired or condemned part are told so on their bench.
- A part that's overdue for its check is still lent. One is flagged under Parts as "Failing often" if at least three of its verdicts since its check are fails, and more than half. That counts verdicts and not returns, even those of models that have since been taken off it.
- A condemned or retired part's page says so beside its title.
- Whoever releases a failed return is told to put it on the scrap rack. If that wasn't its grader, her bench tells her too, for as long as it's on the rack.
- A return that was released before there was a rack stays off it, and can't be scrapped, unless it's released as failed again.
- The Scrap screen lists the whole rack, longest there first, going by each return's latest release. It lists the parts to check by how many returns wait on each, and then by tag.
- Unless a dialog is open, whatever is typed or scanned on the Scrap screen goes to its number box, and Enter then says whether that return may be scrapped, or why not. So the shortcuts that begin with G don't work there. Space or Enter by itself still works the button or checkbox that has the focus.
- A selected return stays selected if it stops being cleared, so that scrapping is refused and names it. One that was reopened, and has been released and cleared again by the time of the confirmation, is scrapped.
- A check or a waiver is confirmed only by its dialog's button. Enter in the note or the reason does nothing, and a scan there stays as its text.
- A part's check dialog says how many returns a good check would clear, and how many retiring it would leave quarantined.
- The sample stock can only be loaded into an empty catalog.
