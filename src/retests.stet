// How a retest ends.
import calls
import server/backend { Tx }
import ../share/labels { Reason }
import ./access { Actor }
import ./roles { Role }
import ./rows { Retest, Stamp, Verdict }
import ./rule_terms
import ./state { State }

// A pass with a remote says nothing of a fail with a faulty charger, so a new verdict ends only the
// retests that need a part of its kind and use.
pub fn settle(edit db: State, verdict: Verdict, verdict_id: Text) {
  claim identical(db, State { ..old db, retests: db.retests })
  claim every id: Text {
    identical(db.retests.row(id), settled(old db, id, verdict, verdict_id))
  }

  spec before = db
  ids = db.retests.all_with_key(it => it.open_for, verdict.return_number).keys()
  for done, id in ids {
    invariant every other: Text {
      if ids[..done].has(other) {
        identical(db.retests.row(other), settled(before, other, verdict, verdict_id))
      } else {
        identical(db.retests.row(other), before.retests.row(other))
      }
    }

    var retest = db.retests.get(id) else panic("the index has just listed it")
    if retest.kind != verdict.kind or db.use_key(retest.tag) != db.use_key(verdict.tag) { continue }
    retest.progress = :retested(verdict_id)
    db.retests.put(id, retest)
  }
}

// What a new verdict should make of one retest.
pub spec fn settled(db: State, id: Text, verdict: Verdict, verdict_id: Text) -> Retest? {
  retest = try db.retests.row(id)
  is_answered = retest.progress is :open
    and retest.return_number == verdict.return_number
    and retest.kind == verdict.kind
    and rule_terms.have_same_use(db, retest.tag, verdict.tag)
  if is_answered { Retest { ..retest, progress: :retested(verdict_id) } } else { retest }
}

// For a return that has already been destroyed, or that there's no other part to test with.
export mutation waive(edit db: State, edit tx: Tx, id: Text, reason: Reason) {
  claim succeeds == (tx.role >= Role.lead.rank() and (old db).retests.row(id)?.progress == :open)

  // A waiver ends this retest alone, and doesn't release its return.
  claim if succeeds {
    db.retests.row(id)?.progress is some(:waived(_, saved))
      and saved == reason
      and db.retests.differs_only_at((old db).retests, id)
      and identical(db, State { ..old db, retests: db.retests })
  }

  Actor.of(tx).check_is_lead("waive a retest")
  var retest = db.retests.get(id) else fail calls.not_found("There's no such retest.")
  if retest.progress is not :open { fail calls.invalid("That retest has already ended.") }
  retest.progress = :waived(by: Stamp.of(tx), reason: reason)
  db.retests.put(id, retest)
}
