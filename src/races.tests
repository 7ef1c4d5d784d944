// The store makes its changes one at a time, so a race can only end as some order of its calls
// does. These tests try every order, with no server. The scenes in lending.tests, release.tests and
// trace.tests run the same races through the real one.
import calls { Seen }
import server/saved_state { Tx }
import ../share/labels { Condition, Grade, Kind }
import ./checks
import ./lending
import ./release { Releasing }
import ./roles { Role }
import ./rows { Details, Part }
import ./state { State }
import ./verdicts

// Lee is the lead. `hand_back` and `check` go by what the screen shows just before they're sent.
type Call =
  | borrow(who: Text, tag: Text, number: Text)
  | hand_back(who: Text, tag: Text, grade: Grade?)
  | check(tag: Text, finding: Condition)
  | release(who: Text, number: Text)

type Floor { db: State, now: Moment = Moment.epoch() }

fn Floor.new() -> Floor {
  var db = State {}
  details = Details { name: "Part", fits: ["V11"], shelf: "A1" }
  for (tag, kind) in [("CH-1", Kind.charger), ("BA-1", Kind.battery)] {
    db.parts.put(tag, Part { kind, details, checked_at: Moment.epoch() })
  }

  Floor { db }
}

fn make(edit db: State, edit tx: Tx, call: Call) {
  match call {
    :borrow(_, tag, number) => _ = lending.borrow(edit db, edit tx, tag, number, "V11", 1)
    :hand_back(_, tag, grade) =>
      verdicts.hand_back(edit db, edit tx, tag, db.loans.get(tag)?.id else "", grade, "")
    :check(tag, finding) => {
      shown = checks.standing(db, tag, db.parts.get(tag) else panic("no such part"))
      checks.record(edit db, edit tx, Seen.of(shown), finding, "")
    }
    :release(_, number) => {
      opened_at = db.returns.get(number)?.opened_at else panic("no such return")
      outcome = verdicts.outcome(db, verdicts.of_return(db, number))
      shown = Releasing { number, opened_at, outcome }
      release.release(edit db, edit tx, Seen.of(shown))
    }
  }
}

// Makes one change as the store would, and returns whether it was accepted.
fn Floor.send(edit self, call: Call) -> Bool {
  who = match call {
    :borrow(name, _, _) | :hand_back(name, _, _) | :release(name, _) => name
    :check(..) => "lee"
  }

  @now += 1s
  role = if who == "lee" { Role.lead } else { Role.grader }
  var after = copy @db, tx = saved_state.fake_tx(who, @now, role.rank())
  make(edit after, edit tx, call) catch _ { return false }
  saved_state.run_rules(@db, after, edit tx)
  expect tx.broken_rule is none
  @db = after
  true
}

fn Floor.is_released(self, number: Str) -> Bool { @db.returns.get(number)?.released is not none }

fn all_orders(calls: [Call]) -> List<List<Call>> {
  if calls.is_empty() { return [[]] }
  var orders = List<List<Call>>()
  for index, first in calls {
    for rest in all_orders(calls[..index] + calls[index + 1..]) { orders.push([first] + rest) }
  }

  orders
}

test "in every order of claims on one part, the first gets it and the rest queue as they came" {
  claims: List<Call> = [
    :borrow("ann", "CH-1", "R-1"),
    :borrow("ann", "CH-1", "R-2"),
    :borrow("bo", "CH-1", "R-3"),
    :borrow("bo", "CH-1", "R-3"),  // from a second screen
    :borrow("cy", "CH-1", "R-4"),
    :borrow("lee", "CH-1", "R-5"),
  ]

  orders = all_orders(claims)
  expect orders.size == 720
  for order in orders {
    var floor = Floor.new(), arrivals = List<Text>()
    for call in order {
      :borrow(_, _, number) = call else panic("they're all claims")
      expect floor.send(call) == (arrivals.first() != number)
      if not arrivals.has(number) { arrivals.push(number) }
    }

    expect floor.db.loans.get("CH-1")?.return_number == arrivals[0]
    expect floor.db.queue("CH-1").map(place => place.return_number) == arrivals[1..]
  }
}

test "in every order of loans and releases, a return goes exactly when it has no part" {
  calls: List<Call> = [
    :borrow("ann", "CH-1", "R-1"),
    :borrow("ann", "BA-1", "R-1"),
    :hand_back("ann", "CH-1", :passed),
    :hand_back("lee", "BA-1", none),
    :release("ann", "R-1"),
    :release("lee", "R-1"),
  ]

  for order in all_orders(calls) {
    var floor = Floor.new(), held = Set<Text>(), is_gone = false
    expect floor.send(:borrow("ann", "CH-1", "R-1")) and floor.send(:hand_back("ann", "CH-1", none))
    for call in order {
      is_accepted = floor.send(call)
      match call {
        :borrow(_, tag, _) => {
          expect is_accepted == not is_gone
          if is_accepted { _ = held.add(tag) }
        }
        :hand_back(_, tag, _) => {
          expect is_accepted == held.has(tag)
          _ = held.swap_remove(tag)
        }
        else => {
          expect is_accepted == (held.size == 0 and not is_gone)
          is_gone = is_gone or is_accepted
        }
      }

      expect floor.is_released("R-1") == is_gone and floor.db.loans.size() == held.size
    }
  }
}

test "in every order of a fail and a condemnation, it's refused, vouched for or retested" {
  calls: List<Call> = [
    :hand_back("ann", "CH-1", :failed),
    :release("ann", "R-1"),
    :borrow("bo", "CH-1", "R-2"),
    :check("CH-1", :good),
    :check("CH-1", :retired),
    :check("CH-1", :faulty),
  ]

  var endings = Set<(Bool, Bool)>()
  for order in all_orders(calls) {
    var floor = Floor.new(), has_failed = false, is_vouched_for = false, is_condemned = false
    expect floor.send(:borrow("ann", "CH-1", "R-1"))
    for call in order {
      is_accepted = floor.send(call)
      match call {
        :hand_back(..) => {
          expect is_accepted == not is_condemned
          has_failed = is_accepted
        }
        :check(_, :good) => is_vouched_for = is_accepted and has_failed
        :check(_, :faulty) => is_condemned = is_accepted
        else => {}
      }
    }

    is_sent_back = has_failed and not is_vouched_for
    expect is_condemned and floor.db.verdicts.size() == if has_failed { 1 } else { 0 }
    expect floor.db.retests.size() == if is_sent_back { 1 } else { 0 }
    expect not (is_sent_back and floor.is_released("R-1"))
    _ = endings.add((has_failed, is_vouched_for))
  }

  expect endings.size == 3
}
