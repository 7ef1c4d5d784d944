// One grader can make a queue as long as she likes, and everyone shares the server. These tests are
// stopped for taking too many steps if a call's work grows with the square of its length.
import calls { Edit, Seen }
import server/backend
import server/saved_state { Tx }
import ./bench
import ./catalog
import ./lending { Placing }
import ./next_return
import ./release { Releasing }
import ./returns
import ./roles { Role }
import ./rows { Booking, Details, Part, Return }
import ./soundness
import ./state { State }
import ./stock

const length = 100_000
const start = Moment.epoch()
const details = Details { name: "Part", fits: ["V11"], shelf: "A1" }

// Ann has R-0 and the returns after it waiting for CH-1, which is on its shelf.
fn with_long_queue() -> State {
  var db = State {}, queue = List<Booking>()
  db.parts.put("CH-1", Part { kind: :charger, details, checked_at: start })
  for n in 0..length {
    db.returns.put("R-{n}", Return { model: "V11", grader_id: "ann", opened_at: start })
    queue.push(Booking {
      id: "{n}",
      return_number: "R-{n}",
      grader_id: "ann",
      bench: 1,
      since: start,
    })
  }

  db.set_queue("CH-1", queue)
  db
}

// Makes one change to the long queue as Ann, and returns how long it is afterward.
fn length_after(make_change: fn(edit State, edit Tx)) -> Int {
  before = with_long_queue()
  var after = copy before, tx = saved_state.fake_tx("ann", start, Role.lead.rank())
  make_change(edit after, edit tx)
  saved_state.run_rules(before, after, edit tx)
  expect tx.broken_rule is none
  after.queue("CH-1").size
}

type Change = join | pick_up | leave | release | discard | edit_part

test "each change to a long queue is quick" {
  change = each(Change.all)
  size = length_after((db, tx) => {
    item = db.returns.get("R-7") else panic("it's in the queue")
    match change {
      :join => _ = lending.borrow(edit db, edit tx, "CH-1", "NEW", "V11", 1)
      :pick_up => _ = lending.borrow(edit db, edit tx, "CH-1", "R-0", none, 1)
      :leave => lending.leave_queue(edit db, edit tx, "CH-1", "7")
      :release => {
        shown = Releasing { number: "R-7", opened_at: start, outcome: :untested }
        release.release(edit db, edit tx, Seen.of(shown))
      }
      :discard => release.discard(edit db, edit tx, Seen.of(release.filing("R-7", item)))
      :edit_part => {
        wider = Details { ..details, fits: ["V10", "V11"] }
        _ = stock.update(edit db, edit tx, "CH-1", Edit.of(details, wider))
      }
    }
  })

  expect size == match change {
    :join => length + 1
    :edit_part => length
    else => length - 1
  }
}

test "going on to a next return is quick, whether it's first in a long queue or joins it" {
  (next, placing) = each(("R-0", Placing.lent), ("NEW", Placing.queued(length + 1)))
  var before = with_long_queue()
  before.returns.put("TESTED", Return { model: "V11", grader_id: "ann", opened_at: start })
  loan = Booking { id: "loan", return_number: "TESTED", grader_id: "ann", bench: 1, since: start }
  before.loans.put("CH-1", loan)
  var after = copy before, tx = saved_state.fake_tx("ann", start, Role.grader.rank())
  expect next_return.carry_on(edit after, edit tx, "CH-1", "loan", :passed, "", next) == placing
  saved_state.run_rules(before, after, edit tx)
  expect tx.broken_rule is none
}

test "each query that shows a long queue is quick" {
  (db, ann) = (with_long_queue(), backend.fake_user("ann"))
  expect returns.list(ann, db, "").size == length and bench.mine(ann, db).jobs.size == length
  expect returns.story(ann, db, "R-7").summary.job.waits.map(it => it.place) == [8]
  expect catalog.list(ann, db)[0].queue.size == length
}

test "a start checks a long queue quickly" {
  expect soundness.all_queues_are_sound(with_long_queue())
}
