# Reviews

## 2027-01-09, of b30e92a
I read the server and the page, and drove the built program in Chromium with real key presses and clicks. Each case starts from the sample stock. Lee is a lead, Ann and Bo are graders, and returns are Dyson V11s. To scan is to type a number and Enter.

These went right: a pallet of twenty, a second scan while the first is being sent, a reload with the verdict's dialog filled in, 40 requests at once for one part, a request sent again after the server was killed, visitors, invitations above one's rank, two leads editing one part, a fail that arrives during a check or an edit, a part condemned during a verdict, scans in the scrapping dialog and offline, and odd dashes and signs in models. Nothing took over a few seconds with 10,000 on the rack, 7,500 scrapped at once, 2,500 retests on one bench or 1,000 parts. I didn't try upgrades or backups. I found no bug in the server.

### Bugs, worst first
**1. A scan in the Borrow dialog is added to the number that's already there, and the part is lent to a return that doesn't exist.**
- Ann has CH-01 for R-1. She presses **+ Part** on its card, presses Borrow on BA-01, and scans R-1 into the box, which has the focus and already shows R-1. BA-01 should be lent to R-1. It was lent to a new return, "R-1R-1". She then passed R-1 with CH-01 and **released R-1 with the battery still out**, which is what SPEC.md says mustn't happen.
- R-6 has been sent back for a retest. She presses **Find one**, presses Borrow on CH-01, scans R-6, and presses F2 and Enter. R-6 should pass, and its retest end. The pass went on a new return, "R-6R-6", and R-6 still waits. A return with a verdict can't be discarded, so that record is there for good.
- R-8 is Bo's. Ann searches for Dyson V11, presses Borrow on CH-01 and scans R-8, which is refused. She scans R-12, and presses F4 and Enter. R-12 should have the fail. It went on "R-8R-12", so a trace would send back that number and not R-12. The Next return box gets this case right.

Nothing was refused, and the only sign is the odd number in the toast, the card and the dialog's title. Scanning at **Pick up** in the table of parts doubles the number too, but that's refused with "Say which model this return is."

**2. Enter in "Models that it fits" saves a model that the lead didn't type.** The part is then listed as known-good for goods that it doesn't fit, and those can fail with it.
- Lee edits CH-03, types "Dyson V6," with the comma that the form asks for, and presses Enter. It should fit the V7, V8 and V6. Enter added **Switch** as well, and a second Enter saved all four.
- Lee adds the battery BA-06, types "Canon EOS R5" and Enter, fills in the shelf, and saves. It should fit the R5. It was saved as fitting only the **Canon EOS R50**, and a grader's search for the R50 lists it.
- It happens with a whole name that's in the catalog too. Once a part AA-1 fits the "Dyson V8 Slim", typing "Dyson V8" and Enter for CH-01 adds the Slim.

The wrong model is highlighted in the list before Enter, and shows as a chip afterward, but she never chose it.

**3. On the Scrap screen, a scan confirms an open check.** K-1 is on the rack, and waits on CH-01. Lee presses Check beside CH-01, chooses Works, and scans K-1 before she confirms. NOTES.md says that whatever is scanned on that screen goes to its number box, so nothing should be recorded. The good check was recorded, which can't be withdrawn, and K-1 was cleared. With Faulty chosen, the scan condemned the part. The scrapping dialog on the same screen ignores a scan.

**4. The bench's shortcuts are dead while the focus is in the header.** Ann has CH-01 for R-1. She opens the list of shortcuts with the keyboard button, and closes it. F2 should start a pass, as that list and NOTES.md say. F2, F4, F8 and / all did nothing. F2 does nothing after a click on **Bench** while she's already there, either.

### For the owner to decide
I saw each of these, and each could be deliberate.
- **F2 and F4 can name another part than the one that she went on with.** N-2 has BA-01, and Ann passes N-1 with CH-01 and N-2 as the next. F4 starts "N-2 failed with BA-01". If she confirms without reading, the fail is the battery's, and condemning the charger wouldn't send it back.
- **She can be told to shelve a part that only she is waiting for.** Ann has CH-01 for Q-1, and has queued Q-2 and then Q-3 for it. With Q-3 as the next, she's told "CH-01 is taken" and "Leave CH-01 on shelf A1." This belongs with the open question in NOTES.md.
- **A retest's Find one can lead to a loan for another return.** CH-01 is held for her W-1. She presses Find one on R-6, and then Pick up. The box says W-1, and Enter lends it to W-1, so her next F2 isn't for the return that she meant to retest.
- **A scan in the wrong place is accepted.** If she misses the Tab, the next return's number becomes the verdict's note, and the part is handed back. The part's own tag, scanned as the next return, makes a return called "BA-01". A scan in the waive dialog waives the retest, with the number as its reason.
- **A waived return is Cleared as soon as it's released,** though its only fail was with a condemned part. The waive dialog says that it will count as failed, but not that it can then be scrapped with no further check.

Two rules that the owner has settled can still cost goods, and work as NOTES.md says. A return that failed with a good charger, and passed with one that was then condemned, stays released as passed. And if a lead records Works by mistake and condemns the part straight afterward, nothing is sent back, and the Scrap screen says that its fails may be scrapped.

## 2027-01-09, a second review, of 4b13fad
The code is the same as above, so those four bugs are still open. I looked where that review didn't, again in Chromium with the built program, and with the same people and stock.

These went right:
- Upgrades from the builds before uses (bbd4701) and before the rack (6191f4d), with loans, queues and retests open. A verdict's dialog that was open during the second kept its note, and saved once. Both old builds refuse the new data.
- A second server on one folder, a linked folder, and a journal that's damaged or missing. One that's cut short loses its tail, and the log says so.
- Accepting an invitation, inviting or withdrawing someone who has joined, being disabled during a verdict, signing out in another tab or before Back, and eight tabs at once.
- Double clicks and a held Enter on Release, canceled dialogs, and Escape or a scan on a slow network.
- Scans on the Scrap screen with the focus in a dozen places, pasted lists of models, signs such as & and # in a model, and searching and paging among 260 returns.

I couldn't try backups, since `stet deploy docker` needs a tool that wasn't installed. I found no bug in what the server saves.

### Bugs, worst first
**1. For ten seconds after a release, F8 and Enter undo that release, and don't make the next.** NOTES.md and the list of shortcuts say that F8 goes to the first Release button.
- Follow the ticket's case 1 up to "She can release all three", and press F8 and Enter for each. All three should be released, with R-2 on the rack. The first pair released R-3, the second **reopened R-3**, and the third released it again. R-1 and R-2 were never released, so a pallet can't be released by keyboard without a wait after each return.
- Ann has a passed return, and a failed one. She clicks Release on the failed one, and is told to put it on the scrap rack. Eight seconds later she presses F8 and Enter. The passed one should be released. It wasn't, and the failed one **came off the rack's list**, with no message. After eleven seconds the same keys work.
- If she stops after that F8, the focus stays on the toast's Undo, and the toast stays up. F2 then does nothing, and a scan twenty seconds later pressed Undo.

The toast does show "F8" beside Undo, so the page gives that key two meanings at once.

**2. An open Borrow dialog changes to another return when someone else hands the part back.** Bo has CH-01, and Ann's W-1 is first in its queue. She presses **+ Part** on R-2 and then Queue on CH-01, and the dialog shows R-2. Bo hands CH-01 back, and she presses Enter. The request should be for R-2, which would be second in line. The box had changed to W-1, so CH-01 was lent to W-1 and R-2 got no place. If she has typed a new number, that stays, but its model is cleared, and she's refused with "Say which model this return is."

**3. A check can't be read anywhere once its part has 100 later verdicts.** Lee records Works for CH-01, with the note "Reads 29.9 V, lead is fraying". Five pallets of twenty are then tested with it. NOTES.md says that everyone can read every check. The part's page shows that one after 99 verdicts. After 100, Lee's name and note are gone, though it's still the latest check. The page says "Older verdicts are on their returns' pages", but no screen has the older checks.

**4. "Failing often" counts verdicts, where NOTES.md says returns.** The rule is "at least three returns since its check, and more than half of those that it tested".
- R-2, R-3 and R-4 fail with CH-02. R-5 passes with it, and R-6 passes twice. That's three returns of five, so it should be flagged. It shows "3 of 6", and isn't.
- R-1 alone fails three times with CH-01. That shouldn't be flagged, and is.

**5. On a phone or an upright tablet, who is waiting is printed two or three letters to a line.** Maria Fernandez and Ann are waiting for CH-01. In a window 390 pixels wide, search for Dyson V11. Waiting should read "Maria Fernandez, Ann". It's nine lines, "Ma / ria / Fe / rn / an / de / z, / An / n", and is as narrow at 768 pixels.

### For the owner to decide
I saw each of these, and each could be deliberate.
- **A grader isn't told when a lead removes her from a queue.** The line just goes from her card, which is left with no verdict and a Release button. A removal has no confirmation or undo. After a double click on Remove, the focus is on the next place's Remove, and a scan removed that one too.
- **A scan on the People screen presses the button that was last clicked.** After Disable on Bo, a scan enabled him again.
- **Two people with one name can't be told apart when a return is moved.** The list offers "Ann" twice, and no screen changes a name.
- **A retest that has just ended can vanish from Retests.** "The last 200" goes by when they were sent back. With 200 newer ones ended, Lee waived an old one. It left the list, and Waived stayed at 0.
- **A long name and number push Borrow out of sight.** At 1024 pixels, "Maria Fernandez · RMA-20270109-0042" in one row puts every row's button past the table's edge, so she has to scroll sideways.

## What has been mended since
The first review's bugs 1 to 3, and the second's 1 and 2, are fixed. So are two of the cases for the owner: the part that F2 and F4 name, and a scan in the waive dialog. The owner has settled that a next return never jumps a queue, even one of her own returns. The other findings stand.
