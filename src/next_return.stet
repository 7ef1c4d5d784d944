// Going straight on from one return to the next, with the same part.
import calls { CallError }
import server/backend { Tx }
import ../share/labels { Code, Grade, Note, tidy_code }
import ../share/models
import ./access { Actor }
import ./lending { Placing }
import ./rows { Return }
import ./specs {
  adds_one_verdict, can_test, has_nobody_ahead, is_placed, is_same_model, spares_others,
}
import ./state { State }
import ./verdicts

// Hands the part back with a verdict, and asks for it again for `next`. That's one change, so a
// refusal of either half saves neither. If others are waiting, `next` queues as any return would.
export mutation carry_on(
  edit db: State,
  edit tx: Tx,
  tag: Text,
  loan_id: Text,
  grade: Grade,
  note: Note,
  next: Code,
) -> Placing {
  spec number = tidy_code(next)
  claim succeeds == may_carry_on(old db, tx.user_id, tag, loan_id, number)
  claim if succeeds { adds_one_verdict(old db, db, tag, grade, note) }

  // The next return hasn't been tested, so it gets no verdict and loses no retest.
  claim if succeeds {
    every id: Text {
      (db.verdicts.row(id)?.return_number != number or (old db).verdicts.row(id) is not none)
        and ((old db).retests.row(id)?.return_number != number
          or identical(db.retests.row(id), (old db).retests.row(id)))
    }
  }

  // The next return is hers and of the same model, and the reply says truly what it got.
  claim if succeeds {
    (old db).loans.row(tag) is some(ended)
      and (old db).returns.row(ended.return_number) is some(tested)
      and db.returns.row(number) is some(item)
      and is_open_and_alike(item, tx.user_id, tested)
      and is_placed(db, tag, number, ended.bench, result)
      and (result is :lent or db.loans.row(tag) is none)
  }

  claim if succeeds { (result is :lent) == has_nobody_ahead(old db, tag, number) }
  claim if succeeds { spares_others(old db, db, tag, number, result) }

  actor = Actor.of(tx)
  loan = access.loan_to_end(db, actor, tag, loan_id, has_verdict: true)
  model = copy access.find_return(db, loan.return_number).model
  verdicts.hand_back(edit db, edit tx, tag, loan_id, grade, note)

  // The form shows these refusals beside the number's box.
  check_next(db, actor, tidy_code(next), tested: loan.return_number, model: model) catch e {
    fail CallError { ..e, field: "next" }
  }

  lending.borrow(edit db, edit tx, tag, next, model, loan.bench)
}

spec fn may_carry_on(db: State, user_id: Text, tag: Text, loan_id: Text, number: Text) -> Bool {
  loan = db.loans.row(tag) else return false
  tested = db.returns.row(loan.return_number) else return false
  loan.id == loan_id
    and loan.grader_id == user_id
    and can_test(db, tag, loan.return_number)
    and number != loan.return_number
    and if db.returns.row(number) is some(item) { is_open_and_alike(item, user_id, tested) }
}

spec fn is_open_and_alike(item: Return, user_id: Text, tested: Return) -> Bool {
  item.grader_id == user_id and item.released is none and is_same_model(item.model, tested.model)
}

fn check_next(db: State, actor: Actor, number: Str, tested: Str, model: Str) {
  if number == tested {
    fail calls.invalid("{number} is the return that you've just tested.")
  }

  if not db.returns.has(number) { return }
  item = access.return_to_test(db, actor, number)
  if models.key(item.model) != models.key(model) {
    fail calls.invalid("{number} is recorded as {item.model}, not {model}. Check its number.")
  }
}
