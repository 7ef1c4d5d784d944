// Finding the returns that a faulty part may have failed, and sending them back to their graders.
import ./rows { Retest, Stamp }
import ./state { State }

// The ids of the fails that were recorded with a part in one round, oldest first.
pub fn suspects(db: State, tag: Str, round: Int) -> List<Text> {
  db.verdicts.all_with_key(it => it.failed_in, (tag, round)).keys()
}

// Opens a retest for each suspect fail. A return that has been released is reopened, since it's on
// its way to scrap.
pub fn send_back(edit db: State, tag: Str, round: Int, raised: Stamp) {
  returns_before = copy db.returns
  for id in suspects(db, tag, round) {
    verdict = db.verdicts.get(id) else panic("the index has just listed it")
    number = verdict.return_number
    var item = returns_before.get(number) else panic("a return that has a verdict is never removed")
    was_released = item.released is not none
    item.released = none
    db.returns.put(number, item)
    db.retests.insert(id, Retest {
      return_number: number,
      tag,
      kind: verdict.kind,
      raised,
      was_released,
    })
  }
}
