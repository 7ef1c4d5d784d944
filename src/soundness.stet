// What's true of all the saved data, which some rules' proofs rest on. It's proved of a new State
// and of every change, and a new release checks it on the rows that it starts with.
import ./queue_order { has_distinct_returns, has_no_repeat }
import ./rack
import ./rule_terms { has_no_unconfirmed_fail, is_on_bench, is_open }
import ./state { State }

// What's true of every queue that's saved.
pub spec fn has_sound_queues(db: State) -> Bool {
  every tag: Text {
    has_distinct_returns(db.queue(tag))
      and every place in db.queue(tag) { is_on_bench(db, place.return_number, place.grader_id) }
  }
}

pub proof fn new_state_has_sound_queues() { claim has_sound_queues(State {}) }

// The same, for the rows that a server starts with. Two rules in rules.stet test this too, but
// the prover can't see that through `all_changes`.
pub fn all_queues_are_sound(db: State) -> Bool {
  claim if result { has_sound_queues(db) }

  for tag in db.queues.all().keys() {
    queue = db.queue(tag)
    if not has_no_repeat(queue) { return false }
    if not queue.all(place => is_on_bench(db, place.return_number, place.grader_id)) {
      return false
    }
  }

  true
}

// What's true of every scrapped return: no condemnation could send it back, and no loan could bring
// it a new verdict. The proof that it never changes rests on this.
pub spec fn has_sound_scrap(db: State) -> Bool {
  every id: Text {
    if db.verdicts.row(id) is some(verdict) and db.is_scrapped(verdict.return_number) {
      not rack.is_unconfirmed(db, id)
    }
  }
    and every tag: Text {
      if db.loans.row(tag) is some(loan) { is_open(db, loan.return_number) }
    }
}

pub proof fn new_state_has_sound_scrap() { claim has_sound_scrap(State {}) }

// The same, for the rows that a server starts with.
pub fn all_scrap_is_sound(db: State) -> Bool {
  claim if result { has_sound_scrap(db) }

  db.returns.all()
      .keys()
      .all(number => not db.is_scrapped(number) or has_no_unconfirmed_fail(db, number))
    and db.loans.all().values().all(loan => is_open(db, loan.return_number))
}
