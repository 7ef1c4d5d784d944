// Borrowing a part, and waiting for one.
import calls
import server/backend { Tx }
import ../share/labels { Bench, Code, Model, tidy_code }
import ../share/models
import ./access { Actor }
import ./rows { Booking, Part, Return }
import ./soundness
import ./specs { has_nobody_ahead, is_placed, is_same_model, lists_model, spares_others }
import ./state { State }

// What came of asking for a part. The first place in a queue is 1.
pub type Placing = lent | queued(place: Int)

// Lends the part if it's this return's turn, and otherwise queues for it. The server decides which,
// so it doesn't matter if the page was behind. `model` is needed only for a return that's new.
export mutation borrow(
  edit db: State,
  edit tx: Tx,
  tag: Text,
  number: Code,
  model: Model?,
  bench: Bench,
) -> Placing {
  claim succeeds == may_ask(old db, tx.user_id, tag, tidy_code(number), model)

  // The rules go by the return's saved model, so that has to be the one that was typed.
  claim if succeeds and model is some(typed) {
    db.returns.row(tidy_code(number)) is some(item) and is_same_model(item.model, typed)
  }

  claim if succeeds { is_placed(db, tag, tidy_code(number), bench, result) }

  // The loan goes to whoever's turn it is, and never comes from someone who has it.
  claim if succeeds {
    (result is :lent)
      == ((old db).loans.row(tag) is none and has_nobody_ahead(old db, tag, tidy_code(number)))
  }

  // Asking for a part ends no loan or retest, and nobody else's wait.
  claim if succeeds {
    spares_others(old db, db, tag, tidy_code(number), result)
      and identical(db.retests, (old db).retests)
      and (result is :lent or db.loans.row(tag) == (old db).loans.row(tag))
  }

  // State.rules asks this of every change, and its proof is quicker to find here.
  claim if succeeds and soundness.has_sound_queues(old db) { soundness.has_sound_queues(db) }

  actor = Actor.of(tx)
  return_number = tidy_code(number)
  part = access.good_part(db, tag)
  if not db.returns.has(return_number) {
    db.returns.insert(return_number, new_return(tx, part, model))
  }

  check_fit(part, return_number, access.return_to_test(db, actor, return_number), model)
  if db.loans.get(tag)?.return_number == return_number {
    fail calls.invalid("You already have {tag} for {return_number}.")
  }

  db.benches.put(actor.id, bench)
  booking = Booking { id: tx.new_id(), return_number, grader_id: actor.id, bench, since: tx.now }
  lend_or_queue(edit db, tag, booking)
}

// Whether a request has to get either a loan or a place.
spec fn may_ask(db: State, user_id: Text, tag: Text, number: Text, model: Model?) -> Bool {
  part = db.parts.row(tag) else return false
  if part.condition is not :good or db.loans.row(tag)?.return_number == number { return false }
  item =
    db.returns.row(number) else return model is some(typed) and lists_model(part.details, typed)
  item.grader_id == user_id
    and item.released is none
    and lists_model(part.details, item.model)
    and (model is none or (model is some(typed) and is_same_model(typed, item.model)))
}

fn new_return(tx: Tx, part: Part, model: Model?) -> Return {
  given = model else fail calls.invalid("Say which model this return is.", field: "model")
  known = models.find(part.details.fits, given)
    else fail calls.invalid("This part doesn't fit the {given}.", field: "model")

  Return { model: known, grader_id: tx.user_id, opened_at: tx.now }
}

fn check_fit(part: Part, number: Str, item: Return, model: Model?) {
  // A different model most likely means that the number was mistyped.
  if model is some(given) and models.key(given) != models.key(item.model) {
    fail calls.invalid("{number} is recorded as {item.model}. Check its number.", field: "number")
  }

  if not part.fits(item.model) {
    fail calls.invalid("This part doesn't fit the {item.model}.")
  }
}

// A part that's handed back is held for the first in its queue, who borrows it by asking again.
fn lend_or_queue(edit db: State, tag: Str, booking: Booking) -> Placing {
  spec waiting = old db.queue(tag)
  spec is_free = not (old db).loans.has(tag)
  spec is_next = waiting.is_empty() or waiting[0].return_number == booking.return_number
  claim (result is :lent) == (is_free and is_next)
  claim db.loans.row(tag) == if result is :lent { some(booking) } else { (old db).loans.row(tag) }

  // Whoever isn't lent the part is told a place that's really theirs, and nobody else loses one.
  claim if result is :queued(place) {
    1 <= place <= db.queue(tag).size
      and db.queue(tag)[place - 1].return_number == booking.return_number
  }

  claim db.queue(tag)
    == if result is :lent {
      waiting[min(1, waiting.size)..]
    } else if waiting.any(it => it.return_number == booking.return_number) {
      waiting
    } else {
      waiting + [booking]
    }

  var queue = db.queue(tag)
  if not db.loans.has(tag) and db.is_turn_of(tag, booking.return_number) {
    if not queue.is_empty() { _ = queue.remove(0) }
    db.set_queue(tag, queue)
    db.loans.insert(tag, booking)
    return :lent
  }

  if queue.find_where(it => it.return_number == booking.return_number) is some(index) {
    return :queued(index + 1)
  }

  queue.push(booking)
  db.set_queue(tag, queue)
  :queued(queue.size)
}

export mutation leave_queue(edit db: State, edit tx: Tx, tag: Text, booking_id: Text) {
  // The rules let a lead remove anyone, so this says that only the one who was named goes.
  spec waiting = old db.queue(tag)
  claim if succeeds {
    any i in 0..waiting.size {
      waiting[i].id == booking_id and db.queue(tag) == waiting[..i] + waiting[i + 1..]
    }
  }

  claim identical(db, State { ..old db, queues: db.queues })
  claim db.queues.differs_only_at((old db).queues, tag)

  var queue = db.queue(tag)
  _ = queue.remove(access.place_to_give_up(queue, Actor.of(tx), booking_id))
  db.set_queue(tag, queue)
}
