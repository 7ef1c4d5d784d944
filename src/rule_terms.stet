// The questions about one State that rules.stet and soundness.stet are worded in. The mutations
// answer these in their own way, and mustn't call these, or one slip would change both.
import ../share/models
import ./rack
import ./state { State }

pub fn fits(db: State, tag: Str, number: Str) -> Bool {
  part = db.parts.get(tag) else return false
  item = db.returns.get(number) else return false
  part.details.fits.any(model => models.key(model) == models.key(item.model))
}

// The mutations go by `State.use_key`.
pub fn have_same_use(db: State, tag: Str, other_tag: Str) -> Bool {
  match (db.parts.get(tag)?.use, db.parts.get(other_tag)?.use) {
    (some(use), some(other)) => models.key(use) == models.key(other)
    (none, none) => true
    else => false
  }
}

pub fn is_open(db: State, number: Str) -> Bool {
  db.returns.get(number) is some(item) and item.released is none
}

pub fn is_on_bench(db: State, number: Str, grader_id: Str) -> Bool {
  db.returns.get(number) is some(item) and item.released is none and item.grader_id == grader_id
}

// The mutations go by `rack.waits_on`.
pub fn has_no_unconfirmed_fail(db: State, number: Str) -> Bool {
  claim result == rack.has_none_unconfirmed(db, number)

  db.verdicts.all_with_key(it => it.return_number, number).keys().all(id => {
    verdict = db.verdicts.get(id) else return true
    verdict.grade is :passed
      or db.retests.has(id)
      or (db.parts.get(verdict.tag) is some(part) and part.round > verdict.round)
  })
}
