# Reviews

## 2027-01-09, of b30e92a
I read the server and the page, and drove the built program in Chromium with real key presses and clicks. Each case starts from the sample stock. Lee is a lead, Ann and Bo are graders, and returns are Dyson V11s. To scan is to type a number and Enter.

These went right: a pallet of twenty, a second scan while the first is being sent, a reload with the verdict's dialog filled in, 40 requests at once for one part, a request sent again after the server was killed, visitors, invitations above one's rank, two leads editing one part, a fail that arrives during a check or an edit, a part condemned during a verdict, scans in the scrapping dialog and offline, and odd dashes and signs in models. Nothing took over a few seconds with 10,000 on the rack, 7,500 scrapped at once, 2,500 retests on one bench or 1,000 parts. I didn't try upgrades or backups. I found no bug in the server.

### Bugs, worst first
**1. A scan in the Borrow dialog is added to the number that's already there, and the part is lent to a return that doesn't exist.**
- Ann has CH-01 for R-1. She presses **+ Part** on its card, presses Borrow on BA-01, and scans R-1 into the box, which has the focus and already shows R-1. BA-01 should be lent to R-1. It was lent to a new return, "R-1R-1". She then passed R-1 with CH-01 and **released R-1 with the battery still out**, which is what SPEC.md says mustn't happen.
- R-6 has been sent back for a retest. She presses **Find one**, presses Borrow on CH-01, scans R-6, and presses F2 and Enter. R-6 should pass, and its retest end. The pass went on a new return, "R-6R-6", and R-6 still waits. A return with a verdict can't be discarded, so that record is there for good.
- R-8 is Bo's. Ann searches for Dyson V11, presses Borrow on CH-01 and scans R-8, which is refused. She scans R-12, and presses F4 and Enter. R-12 should have the fail. It went on "R-8R-12", so a trace would send back that number and not R-12. The Next return box gets this case right.

Nothing was refused, and the only sign is the odd number in the toast, the card and the dialog's title. Scanning at **Pick up** in the table of parts doubles the number too, but that's refused with "Say which model this return is."

**2. Enter in "Models that it fits" saves a model that the lead didn't type.** The part is then listed as known-good for goods that it doesn't fit, and those can fail with it.
- Lee edits CH-03, types "Dyson V6," with the comma that the form asks for, and presses Enter. It should fit the V7, V8 and V6. Enter added **Switch** as well, and a second Enter saved all four.
- Lee adds the battery BA-06, types "Canon EOS R5" and Enter, fills in the shelf, and saves. It should fit the R5. It was saved as fitting only the **Canon EOS R50**, and a grader's search for the R50 lists it.
- It happens with a whole name that's in the catalog too. Once a part AA-1 fits the "Dyson V8 Slim", typing "Dyson V8" and Enter for CH-01 adds the Slim.

The wrong model is highlighted in the list before Enter, and shows as a chip afterward, but she never chose it.

**3. On the Scrap screen, a scan confirms an open check.** K-1 is on the rack, and waits on CH-01. Lee presses Check beside CH-01, chooses Works, and scans K-1 before she confirms. NOTES.md says that whatever is scanned on that screen goes to its number box, so nothing should be recorded. The good check was recorded, which can't be withdrawn, and K-1 was cleared. With Faulty chosen, the scan condemned the part. The scrapping dialog on the same screen ignores a scan.

**4. The bench's shortcuts are dead while the focus is in the header.** Ann has CH-01 for R-1. She opens the list of shortcuts with the keyboard button, and closes it. F2 should start a pass, as that list and NOTES.md say. F2, F4, F8 and / all did nothing. F2 does nothing after a click on **Bench** while she's already there, either.

### For the owner to decide
I saw each of these, and each could be deliberate.
- **F2 and F4 can name another part than the one that she went on with.** N-2 has BA-01, and Ann passes N-1 with CH-01 and N-2 as the next. F4 starts "N-2 failed with BA-01". If she confirms without reading, the fail is the battery's, and condemning the charger wouldn't send it back.
- **She can be told to shelve a part that only she is waiting for.** Ann has CH-01 for Q-1, and has queued Q-2 and then Q-3 for it. With Q-3 as the next, she's told "CH-01 is taken" and "Leave CH-01 on shelf A1." This belongs with the open question in NOTES.md.
- **A retest's Find one can lead to a loan for another return.** CH-01 is held for her W-1. She presses Find one on R-6, and then Pick up. The box says W-1, and Enter lends it to W-1, so her next F2 isn't for the return that she meant to retest.
- **A scan in the wrong place is accepted.** If she misses the Tab, the next return's number becomes the verdict's note, and the part is handed back. The part's own tag, scanned as the next return, makes a return called "BA-01". A scan in the waive dialog waives the retest, with the number as its reason.
- **A waived return is Cleared as soon as it's released,** though its only fail was with a condemned part. The waive dialog says that it will count as failed, but not that it can then be scrapped with no further check.

Two rules that the owner has settled can still cost goods, and work as NOTES.md says. A return that failed with a good charger, and passed with one that was then condemned, stays released as passed. And if a lead records Works by mistake and condemns the part straight afterward, nothing is sent back, and the Scrap screen says that its fails may be scrapped.
