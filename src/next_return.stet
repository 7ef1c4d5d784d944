// Going straight on from one return to the next, with the same part.
import calls { CallError }
import server/backend { Tx }
import ../share/labels { Code, Grade, Note, tidy_code }
import ../share/models
import ./access { Actor }
import ./lending { Placing }
import ./state { State }
import ./verdicts

// Hands the part back with a verdict, and asks for it again for `next`. That's one change, so a
// refusal of either half saves neither. If others are waiting, `next` queues as any return would.
export mutation carry_on(
  edit db: State,
  edit tx: Tx,
  tag: Text,
  loan_id: Text,
  grade: Grade,
  note: Note,
  next: Code,
) -> Placing {
  actor = Actor.of(tx)
  loan = access.loan_to_end(db, actor, tag, loan_id, has_verdict: true)
  model = copy access.find_return(db, loan.return_number).model
  verdicts.hand_back(edit db, edit tx, tag, loan_id, grade, note)

  // The form shows these refusals beside the number's box.
  check_next(db, actor, tidy_code(next), tested: loan.return_number, model: model) catch e {
    fail CallError { ..e, field: "next" }
  }

  lending.borrow(edit db, edit tx, tag, next, model, loan.bench)
}

fn check_next(db: State, actor: Actor, number: Str, tested: Str, model: Str) {
  if number == tested {
    fail calls.invalid("{number} is the return that you've just tested.")
  }

  if not db.returns.has(number) { return }
  item = access.return_to_test(db, actor, number)
  if models.key(item.model) != models.key(model) {
    fail calls.invalid("{number} is recorded as {item.model}, not {model}. Check its number.")
  }
}
