// Handing a part back, and what the verdicts on a return add up to.
import calls
import server/backend { Tx }
import ../share/labels { Grade, Kind, Note, Outcome }
import ../share/models
import ./access { Actor }
import ./retests
import ./rows { Verdict }
import ./specs { adds_one_verdict, can_test }
import ./state { State }

// Ends the loan, and records the verdict if there's a `grade`. With none, this also lets a lead
// take back a part from someone who has gone home. `loan_id` keeps a screen that's behind from
// putting a verdict on whichever return has the part now.
export mutation hand_back(
  edit db: State,
  edit tx: Tx,
  tag: Text,
  loan_id: Text,
  grade: Grade?,
  note: Note,
) {
  // Its grader can always hand a part back, and record a verdict with one that's good and fits.
  claim if (old db).loans.row(tag) is some(own)
      and own.id == loan_id
      and own.grader_id == tx.user_id {
    succeeds == (grade is none or can_test(old db, tag, own.return_number))
  }

  claim if succeeds {
    (old db).loans.row(tag)?.id == loan_id
      and db.loans.row(tag) is none
      and db.loans.differs_only_at((old db).loans, tag)
      and identical(db, State {
        ..old db,
        loans: db.loans,
        verdicts: db.verdicts,
        retests: db.retests,
      })
  }

  // It adds the verdict that was given and no other, and ends the retests that it answers.
  claim if succeeds {
    if grade is some(chosen) {
      adds_one_verdict(old db, db, tag, chosen, note)
    } else {
      identical(db.verdicts, (old db).verdicts) and identical(db.retests, (old db).retests)
    }
  }

  loan = access.loan_to_end(db, Actor.of(tx), tag, loan_id, has_verdict: grade is not none)
  db.loans.remove(tag)
  given = grade else return
  part = access.good_part(db, tag)
  model = copy access.find_return(db, loan.return_number).model
  if not part.fits(model) {
    fail calls.invalid("{tag} no longer fits the {model}. Test with another part.")
  }

  verdict = Verdict {
    return_number: loan.return_number,
    tag,
    kind: part.kind,
    round: part.round,
    grader_id: loan.grader_id,
    grade: given,
    note,
    at: tx.now,
  }

  id = tx.new_id()
  db.verdicts.insert(id, verdict)
  retests.settle(edit db, verdict, id)
}

// Oldest first.
pub fn of_return(db: State, number: Str) -> List<Verdict> {
  db.verdicts.all_with_key(it => it.return_number, number).values()
}

// Says which of a return's verdicts count: the newest with each kind and use of part. So a pass
// with a controller doesn't cancel a fail with a dock, but a later pass with a dock does.
pub fn which_count(db: State, verdicts: [Verdict]) -> List<Bool> {
  claim result.size == verdicts.size
  claim every i in 0..verdicts.size { result[i] == not is_replaced(db, verdicts, i) }

  var sorts = List<(Kind, Text?)>()
  for done, verdict in verdicts {
    invariant sorts.size == done and every i in 0..done { sorts[i] == sort_of(db, verdicts[i]) }

    sorts.push((verdict.kind, db.use_key(verdict.tag)))
  }

  List.filled_by(sorts.size, i => not sorts[i + 1..].has(sorts[i]))
}

spec fn is_replaced(db: State, verdicts: [Verdict], i: Int) -> Bool {
  any j in i + 1..verdicts.size { sort_of(db, verdicts[j]) == sort_of(db, verdicts[i]) }
}

spec fn sort_of(db: State, verdict: Verdict) -> (Kind, Text?) {
  use = db.parts.row(verdict.tag)?.use else return (verdict.kind, none)
  (verdict.kind, some(models.key(use)))
}

pub fn outcome(db: State, verdicts: [Verdict]) -> Outcome {
  claim (result is :untested) == verdicts.is_empty()

  // A fail isn't hidden unless a part of the same kind and use has been tried since, and nothing is
  // called failed without one.
  claim (result is :failed) == any i in 0..verdicts.size {
    verdicts[i].grade is :failed and not is_replaced(db, verdicts, i)
  }

  if verdicts.is_empty() { return :untested }
  counts = which_count(db, verdicts)
  for index, verdict in verdicts {
    if verdict.grade is :failed and counts[index] { return :failed }
  }

  :passed
}
