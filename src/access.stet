// Who may do what. Everyone who is signed in may read everything but the accounts, so these
// functions are about changes. Mutations get their rows here, and don't test the caller themselves.
import calls
import server/backend { User }
import server/saved_state { Tx }
import ./account
import ./roles { Role }
import ./rows { Booking, Part, Return }
import ./state { State }

// Whoever is asking.
pub type Actor { pub readonly id: Text, pub readonly is_lead: Bool }

pub fn Actor.of(tx: Tx) -> Actor {
  // The rules and the mutations both call this, so only its claim would notice a mistake in it.
  claim result.id == tx.user_id and result.is_lead == (tx.role > Role.grader.rank())

  Actor { id: tx.user_id, is_lead: tx.role >= Role.lead.rank() }
}

// A query has no Tx.
pub fn Actor.of_user(user: User) -> Actor {
  Actor { id: user.id, is_lead: user.role >= Role.lead.rank() }
}

// `deed` finishes the refusal's sentence.
pub fn Actor.check_is_lead(self, deed: Str) {
  claim succeeds == @is_lead

  if not @is_lead { fail calls.forbidden("Only a lead can {deed}.") }
}

pub fn part(db: State, tag: Str) -> Part {
  db.parts.get(tag) else fail calls.not_found("There's no part with that tag.")
}

pub fn find_return(db: State, number: Str) -> Return {
  db.returns.get(number) else fail calls.not_found("No return has that number.")
}

// Nobody may change a return that has been scrapped.
pub fn return_to_change(db: State, number: Str) -> Return {
  item = find_return(db, number)
  if item.disposal is :scrapped(_) {
    fail calls.invalid("{number} has been scrapped, which is final.")
  }

  item
}

// Returns a return that the actor may borrow parts for.
pub fn return_to_test(db: State, actor: Actor, number: Str) -> Return {
  item = return_to_change(db, number)
  if item.grader_id != actor.id {
    grader = account.name_of(db, item.grader_id)
    fail calls.forbidden("{grader} is grading {number}. If it's yours now, ask a lead to move it.")
  }

  if item.released is not none {
    fail calls.invalid("{number} has been released. To test it again, reopen it under Returns.")
  }

  item
}

pub fn return_to_manage(db: State, actor: Actor, number: Str) -> Return {
  item = return_to_change(db, number)
  if not actor.may_manage(item.grader_id) {
    fail calls.forbidden("Only its grader or a lead can do that to {number}.")
  }

  item
}

// Whether the actor may undo or finish something that's this grader's.
pub fn Actor.may_manage(self, grader_id: Str) -> Bool { @is_lead or @id == grader_id }

// Returns the place's position in `queue`.
pub fn place_to_give_up(queue: [Booking], actor: Actor, booking_id: Str) -> Size {
  index = queue.find_where(place => place.id == booking_id)
    else fail calls.not_found("That place in the queue has already gone.")

  if not actor.may_manage(queue[index].grader_id) {
    fail calls.forbidden("Only a lead can take someone else out of a queue.")
  }

  index
}

pub fn loan_to_end(
  db: State,
  actor: Actor,
  tag: Str,
  loan_id: Str,
  has_verdict: Bool = false,
) -> Booking {
  loan = db.loans.get(tag) else fail loan_is_over()
  if loan.id != loan_id { fail loan_is_over() }
  if has_verdict and loan.grader_id != actor.id {
    fail calls.forbidden("Only the grader who borrowed {tag} can record a verdict with it.")
  }

  if not actor.may_manage(loan.grader_id) {
    fail calls.forbidden("Only a lead can take back a part that someone else borrowed.")
  }

  loan
}

fn loan_is_over() -> calls.CallError {
  calls.not_found("That loan has already ended, so nothing was recorded.")
}

// Returns a part that may be borrowed, or have a verdict recorded with it.
pub fn good_part(db: State, tag: Str) -> Part {
  found = part(db, tag)
  match found.condition {
    :good => found
    :faulty => fail calls.invalid("{tag} has been found faulty. Test with another part.")
    :retired => fail calls.invalid("{tag} has been retired. Use another part.")
  }
}
