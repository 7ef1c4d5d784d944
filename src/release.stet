// How a return leaves its grader's bench.
import calls { Seen }
import server/backend { Tx }
import ../share/labels { Outcome }
import ./access { Actor }
import ./queues
import ./roles { Role }
import ./rows { Return, Stamp }
import ./state { State }
import ./verdicts

// What a return is being released as. It may have failed since the screen showed it as passed. A
// discarded return's number can be used again, so `opened_at` says which one is meant.
pub data Releasing { number: Text, opened_at: Moment, outcome: Outcome }

// How a return stood when someone decided to discard it or move it.
pub data Filing { number: Text, opened_at: Moment, grader_id: Text, is_released: Bool }

pub fn filing(number: Str, item: Return) -> Filing {
  is_released = item.released is not none
  Filing { number, opened_at: item.opened_at, grader_id: item.grader_id, is_released }
}

export mutation release(edit db: State, edit tx: Tx, seen: Seen<Releasing>) {
  claim succeeds == may_release(old db, tx.user_id, tx.role >= Role.lead.rank(), seen.value)
  claim if succeeds {
    (old db).returns.row(seen.value.number) is some(was)
      and was.released is none
      and db.returns.row(seen.value.number) == some(Return {
        ..was,
        released: Stamp { user_id: tx.user_id, at: tx.now },
        disposal: if seen.value.outcome is :failed { :on_rack } else { :off_rack },
      })
      and touches_only(old db, db, seen.value.number)
  }

  number = seen.value.number
  var item = access.return_to_manage(db, Actor.of(tx), number)
  if item.released is not none { fail calls.invalid("{number} has already been released.") }
  check_has_no_loan(db, number)
  check_has_no_retest(db, number)
  seen.check_unchanged(Releasing {
    number,
    opened_at: item.opened_at,
    outcome: verdicts.outcome(db, verdicts.of_return(db, number)),
  })

  queues.remove_places(edit db, :of_return(number))
  item.released = Stamp.of(tx)
  if seen.value.outcome is :failed { item.disposal = :on_rack }
  db.returns.put(number, item)
}

// The rules can't tell a lead's move from a reopening that takes an open return, so this claim
// does.
export mutation reopen(edit db: State, edit tx: Tx, number: Text) {
  claim if succeeds {
    (old db).returns.row(number) is some(was)
      and db.returns.row(number) == some(Return { ..was, released: none, disposal: :off_rack })
      and touches_only(old db, db, number)
      and identical(db.queues, (old db).queues)
  }

  db.returns.put(number, access.return_to_manage(db, Actor.of(tx), number).reopened())
}

// For a mistyped number or model, which would otherwise stand in the way of the real return.
export mutation discard(edit db: State, edit tx: Tx, seen: Seen<Filing>) {
  claim if succeeds {
    is_as_shown(old db, seen.value)
      and db.returns.row(seen.value.number) is none
      and touches_only(old db, db, seen.value.number)
  }

  number = seen.value.number
  seen.check_unchanged(filing(number, access.return_to_manage(db, Actor.of(tx), number)))
  check_has_no_loan(db, number)
  check_has_no_retest(db, number)
  if db.verdicts.count_by(it => it.return_number, number) > 0 {
    fail calls.invalid("{number} has a verdict, so its record has to stay.")
  }

  queues.remove_places(edit db, :of_return(number))
  db.returns.remove(number)
}

// For when a grader has gone home or left. The earlier verdicts stay in their name.
export mutation reassign(edit db: State, edit tx: Tx, seen: Seen<Filing>, grader_id: Text) {
  claim if succeeds {
    is_as_shown(old db, seen.value)
      and (old db).returns.row(seen.value.number) is some(was)
      and db.returns.row(seen.value.number) == some(Return { ..was, grader_id })
      and touches_only(old db, db, seen.value.number)
  }

  Actor.of(tx).check_is_lead("move a return to another grader")
  number = seen.value.number
  var item = access.return_to_change(db, number)
  seen.check_unchanged(filing(number, item))
  if item.released is not none { fail calls.invalid("{number} has already been released.") }
  can_sign_in =
    tx.members.get(grader_id) is some(member) and not member.disabled and not member.invited
  if not can_sign_in {
    fail calls.invalid("Choose someone who can sign in.", field: "grader_id")
  }

  if grader_id == item.grader_id { return }
  check_has_no_loan(db, number)
  queues.remove_places(edit db, :of_return(number))
  item.grader_id = grader_id
  db.returns.put(number, item)
}

spec fn may_release(db: State, user_id: Text, is_lead: Bool, shown: Releasing) -> Bool {
  item = db.returns.row(shown.number) else return false
  (is_lead or item.grader_id == user_id)
    and item.opened_at == shown.opened_at
    and item.released is none
    and not has_loan(db, shown.number)
    and not has_retest(db, shown.number)
    and shown.outcome == verdicts.outcome(db, verdicts.of_return(db, shown.number))
}

spec fn is_as_shown(db: State, shown: Filing) -> Bool {
  db.returns.row(shown.number) is some(item)
    and item.opened_at == shown.opened_at
    and item.grader_id == shown.grader_id
    and (item.released is not none) == shown.is_released
}

spec fn has_loan(db: State, number: Str) -> Bool {
  any tag: Text { db.loans.row(tag)?.return_number == number }
}

spec fn has_retest(db: State, number: Str) -> Bool {
  any id: Text {
    db.retests.row(id) is some(retest)
      and retest.return_number == number
      and retest.progress is :open
  }
}

// Whether nothing differs but this return and its own places in queues.
spec fn touches_only(before: State, after: State, number: Text) -> Bool {
  identical(after, State { ..before, returns: after.returns, queues: after.queues })
    and after.returns.differs_only_at(before.returns, number)
    and every tag: Text {
      identical(after.queue(tag), before.queue(tag))
        or identical(after.queue(tag), queues.without(before.queue(tag), :of_return(number)))
    }
}

// The rules go by the same indexes as these two checks, so their claims go by the rows instead.
fn check_has_no_loan(db: State, number: Str) {
  claim fails == has_loan(db, number)

  if db.loans.count_by(it => it.return_number, number) > 0 {
    tags = db.loans.all_with_key(it => it.return_number, number).keys().join(" and ")
    fail calls.invalid("{number} still has {tags} on loan. Hand that back first.")
  }
}

fn check_has_no_retest(db: State, number: Str) {
  claim fails == has_retest(db, number)

  if db.retests.count_by(it => it.open_for, number) > 0 {
    waiting = db.retests.all_with_key(it => it.open_for, number).values()
    flaw = if waiting.any(it => it.cause is :faulty) { "was faulty" } else { "didn't fit" }
    fail calls.invalid("{number} failed with a part that {flaw}. It has to be retested first.")
  }
}
