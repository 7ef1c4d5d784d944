// The catalog of test parts.
import fields
import server/backend { User }
import ../share/labels { Kind }
import ./account
import ./checks { Standing }
import ./rows { Booking, Details, Part }
import ./state { State }

// A loan or a place in a queue.
pub data Holder {
  key id: Text,
  return_number: Text,
  grader: Text,
  bench: Int,
  since: Moment,
  is_mine: Bool,
}

// `verdict_count` is since its last good check. Only a part that's in use has a `check_due`.
pub data Listing {
  key tag: Text,
  kind: Kind,
  use: Text?,
  details: Details,
  standing: Standing,
  verdict_count: Int,
  checked_at: Moment,
  check_due: Moment?,
  loan: Holder?,
  queue: List<Holder>,
}

pub Listing is fields.Fields

fn holder(db: State, user: User, booking: Booking) -> Holder {
  Holder {
    id: booking.id,
    return_number: booking.return_number,
    grader: account.name_of(db, booking.grader_id),
    bench: booking.bench,
    since: booking.since,
    is_mine: booking.grader_id == user.id,
  }
}

pub fn listing(db: State, user: User, tag: Str, part: Part) -> Listing {
  Listing {
    tag,
    kind: part.kind,
    use: part.use,
    details: part.details,
    standing: checks.standing(db, tag, part),
    verdict_count: db.verdicts.count_by(it => it.reached_in, (tag, part.round)),
    checked_at: part.checked_at,
    check_due: if part.condition is :good {
      part.checked_at + 24h * part.details.check_every
    } else {
      none
    },
    loan: db.loans.get(tag).map(loan => holder(db, user, loan)),
    queue: db.queue(tag).map(place => holder(db, user, place)),
  }
}

export query list(user: User, db: State) -> List<Listing> {
  db.parts.all().map(row => listing(db, user, row.key(), row.value()))
}
