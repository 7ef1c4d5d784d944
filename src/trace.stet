// Finding the fails that a faulty or ill-fitting part may have caused, and sending their returns
// back to their graders.
import ../share/labels { Cause, Model }
import ../share/models
import ./rows { Retest, Return, Stamp }
import ./soundness
import ./state { State }

// What the trace has to find, in terms of the verdict itself and not of any index.
spec fn is_suspect(db: State, id: Text, tag: Str, round: Int) -> Bool {
  db.verdicts.row(id) is some(verdict)
    and verdict.tag == tag
    and verdict.round == round
    and verdict.grade is :failed
    and db.retests.row(id) is none
}

// Whether this verdict's return is back with a grader, and waiting to be tested again.
pub spec fn is_sent_back(db: State, id: Text, cause: Cause) -> Bool {
  db.verdicts.row(id) is some(verdict)
    and db.retests.row(id) is some(retest)
    and retest.progress is :open
    and retest.return_number == verdict.return_number
    and retest.tag == verdict.tag
    and retest.kind == verdict.kind
    and retest.cause == cause
    and db.returns.row(verdict.return_number) is some(item)
    and item.released is none
}

// Whether the two differ, if at all, only in that the return is no longer released, or on the rack.
pub spec fn is_same_or_reopened(before: State, after: State, number: Text) -> Bool {
  identical(after.returns.row(number), before.returns.row(number))
    or (before.returns.row(number) is some(was)
      and identical(
        after.returns.row(number),
        some(Return { ..was, released: none, disposal: :off_rack }),
      ))
}

// Whether this return has a fail that condemning the part would send back.
pub spec fn has_suspect(db: State, number: Text, tag: Str, round: Int) -> Bool {
  any id: Text {
    is_suspect(db, id, tag, round) and db.verdicts.row(id)?.return_number == number
  }
}

pub proof fn no_suspect_is_scrapped(db: State, number: Text, tag: Text) {
  claim if soundness.has_sound_scrap(db)
      and db.is_scrapped(number)
      and db.parts.row(tag) is some(part) {
    not has_suspect(db, number, tag, part.round)
  }
}

// The ids of the fails that were recorded with a part in one round and never sent back, oldest
// first.
pub fn suspects(db: State, tag: Str, round: Int) -> List<Text> {
  claim every id: Text { result.has(id) == is_suspect(db, id, tag, round) }

  db.verdicts
    .all_with_key(it => it.failed_in, (tag, round))
    .keys()
    .filter(id => not db.retests.has(id))
}

// The same for the fails of these models in any round, since a good check says nothing of fit.
pub fn misfits(db: State, tag: Str, removed: [Model]) -> List<Text> {
  claim every id: Text {
    result.has(id)
      == (db.verdicts.row(id) is some(verdict)
        and is_suspect(db, id, tag, verdict.round)
        and db.returns.row(verdict.return_number) is some(item)
        and any model in removed { models.key(model) == models.key(item.model) })
  }

  if removed.is_empty() { return [] }
  db.verdicts.all_with_key(it => it.tag, tag).keys().filter(id => {
    verdict = db.verdicts.get(id) else panic("the index has just listed it")
    verdict.grade is :failed
      and not db.retests.has(id)
      and db.returns.get(verdict.return_number) is some(item)
      and models.find(removed, item.model) is not none
  })
}

// Opens a retest for each of these fails. A return that has been released is reopened, since it's
// on its way to scrap.
pub fn send_back(edit db: State, ids: [Text], cause: Cause, raised: Stamp) {
  claim identical(db, State { ..old db, returns: db.returns, retests: db.retests })
  claim every number: Text { is_same_or_reopened(old db, db, number) }
  claim every number: Text {
    identical(db.returns.row(number), (old db).returns.row(number))
      or any id in ids { db.verdicts.row(id)?.return_number == number }
  }

  claim every id: Text {
    if ids.has(id) {
      is_sent_back(db, id, cause) and (old db).retests.row(id) is none
    } else {
      identical(db.retests.row(id), (old db).retests.row(id))
    }
  }

  before = copy db
  for done, id in ids {
    invariant every other: Text {
      if ids[..done].has(other) {
        is_sent_back(db, other, cause) and before.retests.row(other) is none
      } else {
        identical(db.retests.row(other), before.retests.row(other))
      }
    }

    verdict = db.verdicts.get(id) else panic("the index has just listed it")
    number = verdict.return_number
    item = before.returns.get(number) else panic("a return that has a verdict is never removed")
    was_released = item.released is not none
    db.returns.put(number, item.reopened())
    db.retests.insert(id, Retest {
      return_number: number,
      tag: verdict.tag,
      kind: verdict.kind,
      cause,
      raised,
      was_released,
    })
  }
}
