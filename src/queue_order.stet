// What it means for a queue to be in order, and to have no return twice. Each spec function has a
// quick version that's proved equal to it, for the rules to run.
import ./rows { Booking }

// Whether each place that was there before is behind one that was already ahead of it.
pub spec fn is_in_order(old_queue: [Booking], queue: [Booking]) -> Bool {
  every now in 1..queue.size {
    every was in 0..old_queue.size {
      if old_queue[was] == queue[now] {
        any ahead in 0..was { old_queue[ahead] == queue[now - 1] }
      }
    }
  }
}

pub fn keeps_order(old_queue: [Booking], queue: [Booking]) -> Bool {
  claim result == is_in_order(old_queue, queue)

  old_positions = positions(old_queue)
  for now in 1..queue.size {
    was = old_positions.get(queue[now]) else continue
    ahead = old_positions.get(queue[now - 1]) else return false
    if ahead >= was { return false }
  }

  true
}

// This saves searching a long queue for each of its places.
fn positions(queue: [Booking]) -> Map<Booking, Size> {
  claim every place: Booking { result.get(place) == queue.find(place) }

  var found = Map<Booking, Size>()
  for index, place in queue {
    invariant every other: Booking { found.get(other) == queue[..index].find(other) }

    if not found.has(place) { found[place] = index }
  }

  found
}

pub spec fn has_distinct_returns(queue: [Booking]) -> Bool {
  every i in 0..queue.size {
    every j in 0..i { queue[j].return_number != queue[i].return_number }
  }
}

pub fn has_no_repeat(queue: [Booking]) -> Bool {
  claim result == has_distinct_returns(queue)

  Set.of(queue.map(place => place.return_number)).size == queue.size
}
