// What the claims of several mutations have in common. These never run. Keep them apart from the
// code that they judge, however alike they look, so that one slip can't change both.
import ../share/labels { Bench, Grade, Note }
import ../share/models
import ./lending { Placing }
import ./retests
import ./rows { Details }
import ./state { State }

// ## Models

pub spec fn is_same_model(a: Str, b: Str) -> Bool { models.key(a) == models.key(b) }

pub spec fn lists_model(details: Details, model: Str) -> Bool {
  any listed in details.fits { is_same_model(listed, model) }
}

// ## Recording a verdict

pub spec fn can_test(db: State, tag: Text, number: Text) -> Bool {
  part = db.parts.row(tag) else return false
  item = db.returns.row(number) else return false
  part.condition is :good and lists_model(part.details, item.model)
}

// Whether there's one new verdict, as given, on the return that had the part, and the only retests
// to change are those that it answers.
pub spec fn adds_one_verdict(
  before: State,
  after: State,
  tag: Text,
  grade: Grade,
  note: Note,
) -> Bool {
  any new_id: Text {
    before.verdicts.row(new_id) is none
      and after.verdicts.row(new_id) is some(saved)
      and saved.return_number == before.loans.row(tag)?.return_number
      and saved.tag == tag
      and saved.grade == grade
      and saved.note == note
      and after.verdicts.differs_only_at(before.verdicts, new_id)
      and every retest_id: Text {
        identical(after.retests.row(retest_id), retests.settled(before, retest_id, saved, new_id))
      }
  }
}

// ## Asking for a part

pub spec fn has_nobody_ahead(db: State, tag: Text, number: Text) -> Bool {
  db.queue(tag).is_empty() or db.queue(tag)[0].return_number == number
}

// Whether the return really has the loan, at this bench, or the place that the reply gives it.
pub spec fn is_placed(db: State, tag: Text, number: Text, bench: Bench, reply: Placing) -> Bool {
  match reply {
    :lent =>
      db.loans.row(tag) is some(loan) and loan.return_number == number and loan.bench == bench
    :queued(place) =>
      1 <= place <= db.queue(tag).size and db.queue(tag)[place - 1].return_number == number
  }
}

// Whether every other part's loan and queue, every other return, and everyone else's place are as
// they were. The rules let a lead end any loan or place, so they don't say this.
pub spec fn spares_others(
  before: State,
  after: State,
  tag: Text,
  number: Text,
  reply: Placing,
) -> Bool {
  after.loans.differs_only_at(before.loans, tag)
    and after.queues.differs_only_at(before.queues, tag)
    and after.returns.differs_only_at(before.returns, number)
    and every place in before.queue(tag) {
      after.queue(tag).has(place) or (reply is :lent and place.return_number == number)
    }
}
