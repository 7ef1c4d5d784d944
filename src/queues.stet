// Taking places out of queues, so that no part is held for someone who can't pick it up.
import ./queue_order
import ./rows { Booking, Part }
import ./state { State }

pub type Leavers = of_return(number: Text) | of_grader(id: Text)

fn Leavers.has(self, place: Booking) -> Bool {
  match self {
    :of_return(number) => place.return_number == number
    :of_grader(id) => place.grader_id == id
  }
}

pub fn remove_places(edit db: State, leaving: Leavers) {
  claim identical(db, State { ..old db, queues: db.queues })
  claim every tag: Text {
    identical(db.queue(tag), without(old db.queue(tag), leaving))
  }

  spec before = db
  tags = db.queues.all().keys()
  for done, tag in tags {
    invariant every other: Text {
      if tags[..done].has(other) {
        identical(db.queue(other), without(before.queue(other), leaving))
      } else {
        identical(db.queue(other), before.queue(other))
      }
    }

    queue = db.queue(tag)
    staying = queue.filter(place => not leaving.has(place))
    if staying.size < queue.size { db.set_queue(tag, staying) }
  }
}

// This doesn't call `has`, so that a slip there can't change the claims too.
pub spec fn without(queue: [Booking], leaving: Leavers) -> [Booking] {
  claim if queue_order.has_distinct_returns(queue) {
    queue_order.has_distinct_returns(result) and queue_order.is_in_order(queue, result)
  }

  match leaving {
    :of_return(number) => queue.filter(place => place.return_number != number)
    :of_grader(id) => queue.filter(place => place.grader_id != id)
  }
}

// Returns the places whose returns the part fits.
pub fn fitting(db: State, queue: [Booking], part: Part) -> List<Booking> {
  claim every place in result { queue.has(place) }
  claim if queue_order.has_distinct_returns(queue) {
    queue_order.has_distinct_returns(result) and queue_order.is_in_order(queue, result)
  }

  queue.filter(place => db.returns.get(place.return_number) is some(item) and part.fits(item.model))
}
