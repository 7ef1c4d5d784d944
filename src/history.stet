// Verdicts and checks, as they're shown afterward.
import json { Json }
import server/backend { User }
import ../share/labels { Condition, Grade, Kind, tidy_code }
import ./access
import ./account { name_of }
import ./catalog { Listing }
import ./recalls { RetestEntry }
import ./rows { Stamp, Verdict }
import ./state { State }

pub data Signature { name: Text, at: Moment }

// A verdict has a `retest` if it was sent back afterward.
pub data VerdictEntry {
  key id: Text,
  return_number: Text,
  tag: Text,
  kind: Kind,
  use: Text?,
  grade: Grade,
  note: Text,
  by: Signature,
  retest: RetestEntry?,
}

// A page that's open during an upgrade still expects the field's earlier name.
pub VerdictEntry is Json { retest as "recall" }

pub type What = verdict(VerdictEntry) | check(finding: Condition, note: Text, by: Signature)
pub data Event { id: Text, what: What }

// The newest event comes first.
pub data PartRecord { part: Listing, events: List<Event>, has_older: Bool }

const max_events = 100

export query of_part(user: User, db: State, tag: Text) -> PartRecord {
  tidy = tidy_code(tag)
  part = catalog.listing(db, user, tidy, access.part(db, tidy))
  events = latest_events(db, tidy, max_events + 1)
  PartRecord {
    part,
    events: events[..min(events.size, max_events)],
    has_older: events.size > max_events,
  }
}

// Ids sort in the order that they were made, whichever table they're for.
fn latest_events(db: State, tag: Str, count: Size) -> List<Event> {
  verdicts = db.verdicts.all_with_key(it => it.tag, tag).reversed().limit(count)
  var events =
    verdicts.map(row => Event { id: row.key(), what: :verdict(entry(db, row.key(), row.value())) })
  for row in db.checks.all().under(tag).reversed().limit(count) {
    check = row.value()
    what = What.check(finding: check.finding, note: check.note, by: signature(db, check.by))
    events.push(Event { id: row.key().1, what })
  }

  events.sort_by(event => copy event.id)
  events.reverse()
  events.truncate(count)
  events
}

pub fn signature(db: State, stamp: Stamp) -> Signature {
  Signature { name: name_of(db, stamp.user_id), at: stamp.at }
}

pub fn entry(db: State, id: Str, verdict: Verdict) -> VerdictEntry {
  VerdictEntry {
    id,
    return_number: verdict.return_number,
    tag: verdict.tag,
    kind: verdict.kind,
    use: db.use_of(verdict.tag),
    grade: verdict.grade,
    note: verdict.note,
    by: Signature { name: name_of(db, verdict.grader_id), at: verdict.at },
    retest: db.retests.get(id).map(retest => recalls.entry(db, id, retest)),
  }
}
