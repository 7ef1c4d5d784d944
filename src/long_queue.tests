// One grader can make a queue as long as she likes, and everyone shares the server. These tests are
// stopped for taking too many steps if a call's work grows with the square of its length.
import server/backend
import server/saved_state { Tx }
import ./lending
import ./returns
import ./roles { Role }
import ./rows { Booking, Details, Part, Return }
import ./state { State }

const length = 100_000
const start = Moment.epoch()

// Ann has R-0 and the returns after it waiting for CH-1, which is on its shelf.
fn with_long_queue() -> State {
  var db = State {}, queue = List<Booking>()
  details = Details { name: "Part", fits: ["V11"], shelf: "A1" }
  db.parts.put("CH-1", Part { kind: :charger, details, checked_at: start })
  for n in 0..length {
    db.returns.put("R-{n}", Return { model: "V11", grader_id: "ann", opened_at: start })
    queue.push(Booking {
      id: "{n}",
      return_number: "R-{n}",
      grader_id: "ann",
      bench: 1,
      since: start,
    })
  }

  db.set_queue("CH-1", queue)
  db
}

// Makes one change to the long queue as Ann, and returns how long it is afterward.
fn length_after(make_change: fn(edit State, edit Tx)) -> Int {
  before = with_long_queue()
  var after = copy before, tx = saved_state.fake_tx("ann", start, Role.lead.rank())
  make_change(edit after, edit tx)
  saved_state.run_rules(before, after, edit tx)
  expect tx.broken_rule is none
  after.queue("CH-1").size
}

test "joining a long queue is quick" {
  expect length_after((db, tx) => _ = lending.borrow(edit db, edit tx, "CH-1", "NEW", "V11", 1))
    == length + 1
}

test "the list of returns is quick while they're all in a long queue" {
  expect returns.list(backend.fake_user("bo"), with_long_queue(), "").size == length
}
