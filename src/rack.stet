// The scrap rack, where a failed return is kept until the parts that it failed with are checked.
import ./state { State }

// Whether this is a fail that its part's next check could still overturn. A part's round goes up
// with each good check. No released return has an open retest, so on the rack any retest has ended.
pub spec fn is_in_doubt(db: State, id: Text) -> Bool {
  verdict = db.verdicts.row(id) else return false
  verdict.grade is :failed
    and db.retests.row(id) is none
    and not (db.parts.row(verdict.tag) is some(part) and part.round > verdict.round)
}

// The tags of the parts that a return on the rack waits on, in order. It's cleared if there are
// none.
pub fn waits_on(db: State, number: Str) -> List<Text> {
  claim every tag: Text {
    result.has(tag) == any id: Text {
      db.verdicts.row(id) is some(verdict)
        and verdict.return_number == number
        and verdict.tag == tag
        and is_in_doubt(db, id)
    }
  }

  var tags = List<Text>()
  for id in db.verdicts.all_with_key(it => it.return_number, number).keys() {
    verdict = db.verdicts.get(id) else panic("the index has just listed it")
    if verdict.grade is :passed or db.retests.has(id) { continue }
    part = db.parts.get(verdict.tag) else panic("a part is never removed")
    if part.round <= verdict.round and not tags.has(verdict.tag) { tags.push(verdict.tag) }
  }

  tags.sorted()
}
