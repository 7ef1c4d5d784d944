// The scrap rack, where a failed return is kept until the parts that it failed with are checked.
import calls
import fields
import server/backend { Tx, User }
import ./access { Actor }
import ./account { name_of }
import ./roles { Role }
import ./rows { Disposal, Return, Stamp }
import ./state { State }

// Whether this is a fail that no good check has confirmed, and that was never sent back, so that
// its part's next check could still overturn it. A part's round goes up with each good check. No
// released return has an open retest, so on the rack any retest has ended.
pub spec fn is_unconfirmed(db: State, id: Text) -> Bool {
  verdict = db.verdicts.row(id) else return false
  verdict.grade is :failed
    and db.retests.row(id) is none
    and not (db.parts.row(verdict.tag) is some(part) and part.round > verdict.round)
}

pub spec fn has_none_unconfirmed(db: State, number: Str) -> Bool {
  every id: Text {
    not (db.verdicts.row(id)?.return_number == number and is_unconfirmed(db, id))
  }
}

// The tags of the parts that a return on the rack waits on, in order. It's cleared if there are
// none.
pub fn waits_on(db: State, number: Str) -> List<Text> {
  claim every tag: Text {
    result.has(tag) == any id: Text {
      db.verdicts.row(id) is some(verdict)
        and verdict.return_number == number
        and verdict.tag == tag
        and is_unconfirmed(db, id)
    }
  }

  claim result.is_empty() == has_none_unconfirmed(db, number)

  var tags = List<Text>()
  ids = db.verdicts.all_with_key(it => it.return_number, number).keys()
  for done, id in ids {
    invariant every tag: Text {
      tags.has(tag) == any earlier in ids[..done] {
        db.verdicts.row(earlier)?.tag == tag and is_unconfirmed(db, earlier)
      }
    }

    invariant tags.is_empty() == every earlier in ids[..done] { not is_unconfirmed(db, earlier) }

    verdict = db.verdicts.get(id) else panic("the index has just listed it")
    if verdict.grade is :passed or db.retests.has(id) { continue }
    part = db.parts.get(verdict.tag) else panic("a part is never removed")
    if part.round <= verdict.round and not tags.has(verdict.tag) { tags.push(verdict.tag) }
  }

  tags.sorted()
}

pub data Racked {
  key number: Text,
  model: Text,
  grader: Text,
  released_at: Moment,
  waits_on: List<Text>,
}

pub Racked is fields.Fields

// The whole rack, with the longest there first.
export query list(_: User, db: State) -> List<Racked> {
  db.returns.all_by(it => it.racked).map(row => {
    item = row.value()
    Racked {
      number: row.key(),
      model: item.model,
      grader: name_of(db, item.grader_id),
      released_at: item.released?.at else panic("only a released return is on the rack"),
      waits_on: waits_on(db, row.key()),
    }
  })
}

// How many returns on the rack wait on a part, and how many of those wait on no other.
pub data Stakes { waiting: Int, would_clear: Int }

export query stakes(_: User, db: State, tag: Text) -> Stakes {
  failed = db.verdicts.all_with_key(it => it.failed_in, (tag, access.part(db, tag).round))
  var found = Stakes { waiting: 0, would_clear: 0 }
  for number in Set.of(failed.map(row => row.value().return_number)) {
    if db.returns.get(number)?.disposal != :on_rack { continue }
    tags = waits_on(db, number)
    if tags.has(tag) { found.waiting += 1 }
    if tags == [tag] { found.would_clear += 1 }
  }

  found
}

spec fn is_cleared(db: State, number: Text) -> Bool {
  db.returns.row(number)?.disposal == :on_rack and has_none_unconfirmed(db, number)
}

// A return on the rack has a verdict, so its number can't have passed to another since it was
// selected. The lead's decision rests only on its being cleared, which is tested again here.
export mutation scrap(edit db: State, edit tx: Tx, numbers: List<Text>) {
  claim succeeds
    == (tx.role >= Role.lead.rank() and every number in numbers { is_cleared(old db, number) })

  // It scraps exactly those that were selected, and changes nothing else.
  spec scrapped = Disposal.scrapped(Stamp { user_id: (old tx).user_id, at: (old tx).now })
  claim identical(db, State { ..old db, returns: db.returns })
  claim if succeeds {
    every number: Text {
      if numbers.has(number) {
        (old db).returns.row(number) is some(was)
          and identical(db.returns.row(number), some(Return { ..was, disposal: scrapped }))
      } else {
        identical(db.returns.row(number), (old db).returns.row(number))
      }
    }
  }

  // State.invariants asks this of each released return that changes.
  claim if succeeds {
    every number in numbers {
      db.loans.count_by(it => it.return_number, number) == 0
        and db.retests.count_by(it => it.open_for, number) == 0
    }
  }

  Actor.of(tx).check_is_lead("scrap a return")
  refused = numbers.filter(number => not may_scrap(db, number))
  if not refused.is_empty() {
    verb = if refused.size == 1 { "isn't" } else { "aren't" }
    fail calls.invalid(
      "Nothing was scrapped, as {refused.join(", ")} {verb} on the rack and cleared."
    )
  }

  for number in numbers {
    item = db.returns.get(number) else panic("it's on the rack")
    if db.loans.count_by(it => it.return_number, number) > 0
        or db.retests.count_by(it => it.open_for, number) > 0 {
      panic("no released return has a loan or an open retest")
    }

    db.returns.put(number, Return { ..item, disposal: :scrapped(Stamp.of(tx)) })
  }
}

fn may_scrap(db: State, number: Text) -> Bool {
  claim result == is_cleared(db, number)

  db.returns.get(number)?.disposal == :on_rack and waits_on(db, number).is_empty()
}
