# Notes

## Open questions
- **Is a return recalled if it has since passed with another part?** The brief says every return that failed, so it is. A lead can waive that retest, with a reason.
- **Is a return recalled once it has been released?** Yes, since a failed return that's released is on its way to scrap. It's reopened, and marked as one to fetch back. If it's gone for good, a lead waives the retest.
- **What if a good check was itself wrong,** as with a fault that comes and goes? The trace stops at the last good check, as the brief says, and a check can't be withdrawn. The part's page still lists the older verdicts.
- **Should a pass with a faulty part be doubted too?** The brief only traces fails, so passes stand.

## Rules that must always hold
### Who may do what
- Only people who were invited can sign in, and a visitor sees nothing.
- Everyone who is signed in can read every part, loan, queue, return, verdict and check. Only leads see email addresses.
- A **grader** borrows parts for their own returns, waits for them, records verdicts, and releases those returns.
- A **lead** can also add, edit, check, retire and condemn parts, take back a loan, remove someone from a queue, give a return to another grader, release anyone's return, waive a retest, and invite graders.
- An **admin** is a lead who can also give out roles.

### Lending
- A part is on loan to one return at a time. If two graders claim it at once, one gets the loan and the other a place in the queue.
- Nobody jumps the queue.
- Only a known-good part is lent, and only for a model that it fits.
- Nobody borrows or waits in someone else's name. Only its grader or a lead ends a loan or gives up a place.
- A return can't be released while a part is on loan to it.

### Verdicts
- Graders record only their own verdicts, for a part that's on loan to them. Not even a lead records one for someone else.
- A verdict is never changed or removed, so a retest keeps the earlier one visible.
- No verdict is recorded with a part that has been condemned.

### Checks and retests
- Only leads change the catalog, check parts or condemn them. A check is never changed or removed, and a condemned part stays condemned.
- When a part is condemned, every return that failed with it since its last good check goes back to its grader for a retest, and no other does.
- A return can't be released while it's waiting for a retest.
- A retest ends only with a new verdict from a part of the same kind, or when a lead waives it and says why.
