// The work that's on one grader's bench.
import json { Json }
import server/backend { User }
import ../share/labels { Bench, Cause, Condition, Kind, Outcome }
import ./rows { Booking, Return }
import ./state { State }
import ./verdicts

// A part that a return has, or is waiting for. `id` is its booking's. `fits` is false if a lead has
// since taken the return's model off it.
pub data BookedPart {
  key id: Text,
  tag: Text,
  kind: Kind,
  use: Text?,
  condition: Condition,
  fits: Bool,
  shelf: Text,
  since: Moment,
}

// `is_held` says that the part is being held for this return.
pub data Wait { part: BookedPart, place: Int, is_held: Bool }

// A page that's open during an upgrade still expects the field's earlier name.
pub Wait is Json { is_held as "is_ready" }

// A retest that a return is waiting for. `tag` is that of the part that it failed with.
pub data OpenRetest {
  key id: Text,
  tag: Text,
  kind: Kind,
  use: Text?,
  cause: Cause,
  raised_at: Moment,
  was_released: Bool,
}

// A return, and what's under way for it.
pub data Job {
  key number: Text,
  model: Text,
  outcome: Outcome,
  loans: List<BookedPart>,
  waits: List<Wait>,
  retests: List<OpenRetest>,
  opened_at: Moment,
  active_at: Moment,
}

pub Job is Json { retests as "doubts" }  // as for Wait

// `number` is where the grader last borrowed from. `to_rack` has their returns on the scrap rack
// that a lead released, since only the lead was told to put those there.
pub data Workbench { number: Bench?, jobs: List<Job>, to_rack: List<Text> }

// The return that something last happened to comes first.
export query mine(user: User, db: State) -> Workbench {
  own = db.returns.all_with_key(it => it.open_with, user.id)
  places = Places.of(db)
  var jobs = own.map(row => job(db, places, row.key(), row.value()))
  jobs.sort_with(is_more_recent)
  Workbench {
    number: db.benches.get(user.id),
    jobs,
    to_rack: db.returns.all_with_key(it => it.racked_for, user.id).keys(),
  }
}

// A verdict has the same time as the next return's booking, so a tie goes to the later booking.
fn is_more_recent(a: Job, b: Job) -> Bool {
  if a.active_at != b.active_at { return a.active_at > b.active_at }
  latest_booking_id(a) > latest_booking_id(b)
}

// It's "" unless asking for a part is the last thing that happened. Later ids sort higher.
fn latest_booking_id(item: Job) -> Text {
  booked = item.loans + item.waits.map(it => it.part)
  booked.filter(it => it.since == item.active_at).map(it => it.id).max() else ""
}

pub fn job(db: State, places: Places, number: Str, item: Return) -> Job {
  history = verdicts.of_return(db, number)
  lent = db.loans.all_with_key(it => it.return_number, number)
  loans = lent.map(row => booked_part(db, row.key(), row.value()))
  (waits, retests) = (waits_of(db, places, number), open_retests(db, number))
  times = history.map(it => it.at)
    + loans.map(it => it.since)
    + waits.map(it => it.part.since)
    + retests.map(it => it.raised_at)
  Job {
    number,
    model: item.model,
    outcome: verdicts.outcome(db, history),
    loans,
    waits,
    retests,
    opened_at: item.opened_at,
    active_at: item.scrapped()?.at else item.released?.at else times.max() else item.opened_at,
  }
}

fn booked_part(db: State, tag: Str, booking: Booking) -> BookedPart {
  part = db.parts.get(tag) else panic("a part is never removed")
  item = db.returns.get(booking.return_number) else panic("a return with a booking is kept")
  BookedPart {
    id: booking.id,
    tag,
    kind: part.kind,
    use: part.use,
    condition: part.condition,
    fits: part.fits(item.model),
    shelf: part.details.shelf,
    since: booking.since,
  }
}

data Place { tag: Text, index: Int, booking: Booking }

// Every place in a queue. A query finds these once, and doesn't search the queues for each return.
pub type Places { by_return: Map<Text, List<Place>> }

pub fn Places.of(db: State) -> Places {
  var by_return = Map<Text, List<Place>>()
  for row in db.queues.all() {
    for index, booking in row.value() {
      place = Place { tag: row.key(), index, booking }
      by_return.get_or_insert(booking.return_number, []).push(place)
    }
  }

  Places { by_return }
}

fn waits_of(db: State, places: Places, number: Str) -> List<Wait> {
  own = places.by_return.get(number) else return []
  own.map(place => {
    part = booked_part(db, place.tag, place.booking)
    is_held = place.index == 0 and part.condition is :good and not db.loans.has(place.tag)
    Wait { part, place: place.index + 1, is_held }
  })
}

fn open_retests(db: State, number: Str) -> List<OpenRetest> {
  db.retests.all_with_key(it => it.open_for, number).map(row => {
    retest = row.value()
    OpenRetest {
      id: row.key(),
      tag: retest.tag,
      kind: retest.kind,
      use: db.use_of(retest.tag),
      cause: retest.cause,
      raised_at: retest.raised.at,
      was_released: retest.was_released,
    }
  })
}
