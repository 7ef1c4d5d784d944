// Looking up returns, and the whole story of one.
import fields
import server/backend { User }
import ../share/labels { tidy_code }
import ./access { Actor }
import ./account { name_of }
import ./bench { Job, Places }
import ./history { Signature, VerdictEntry }
import ./rack
import ./release { Filing }
import ./rows { Return }
import ./state { State }
import ./verdicts

pub type Status =
  | retest
  | testing
  | waiting
  | on_bench
  | released
  | quarantined
  | cleared
  | scrapped

// `waits_on` has the tags of the parts that keep it quarantined.
pub data Summary { job: Job, grader: Text, status: Status, waits_on: List<Text> }

pub Summary is fields.Fields

const max_released = 200
const max_found = 50

fn summary(db: State, places: Places, number: Str, item: Return) -> Summary {
  job = bench.job(db, places, number, item)
  waits_on = if item.disposal is :on_rack { rack.waits_on(db, number) } else { [] }
  Summary {
    grader: name_of(db, item.grader_id),
    status: status(item, job, waits_on),
    job,
    waits_on,
  }
}

fn status(item: Return, job: Job, waits_on: [Text]) -> Status {
  if item.disposal is :scrapped(_) { return :scrapped }
  if item.disposal is :on_rack {
    return if waits_on.is_empty() { :cleared } else { :quarantined }
  }

  if item.released is not none { return :released }
  if not job.retests.is_empty() { return :retest }
  if not job.loans.is_empty() { return :testing }
  if job.waits.is_empty() { :on_bench } else { :waiting }
}

export query list(_: User, db: State, search: Text) -> List<Summary> {
  places = Places.of(db)
  worth_listing(db, search).map((number, item) => summary(db, places, number, item))
}

// Every open return and the latest released ones, with any older whose number starts with `search`.
fn worth_listing(db: State, search: Str) -> Map<Text, Return> {
  open = db.returns.all_by(it => it.open_with).to_list()
  recent = db.returns.all_by(it => it.released).reversed().limit(max_released).to_list()
  found = if search.is_blank() {
    []
  } else {
    db.returns.all().with_prefix(tidy_code(search)).limit(max_found).to_list()
  }

  Map.of(open + recent + found, it => it)
}

// For a number that was scanned, which may not be any return's. The page reuses its last result
// for the same arguments, so `_scanned_at` makes it ask again at each scan.
export query find(_: User, db: State, number: Text, _scanned_at: Moment) -> Summary? {
  tidy = tidy_code(number)
  db.returns.get(tidy).map(item => summary(db, Places.of(db), tidy, item))
}

// `counts` is false once there's a newer verdict with a part of the same kind and use.
pub data Step { entry: VerdictEntry, counts: Bool }

pub data Story {
  summary: Summary,
  filing: Filing,
  released: Signature?,
  scrapped: Signature?,
  steps: List<Step>,
  may_manage: Bool,
}

export query story(user: User, db: State, number: Text) -> Story {
  tidy = tidy_code(number)
  item = access.find_return(db, tidy)
  ids = db.verdicts.all_with_key(it => it.return_number, tidy).keys()
  recorded = verdicts.of_return(db, tidy)
  counts = verdicts.which_count(db, recorded)
  Story {
    summary: summary(db, Places.of(db), tidy, item),
    filing: release.filing(tidy, item),
    released: item.released.map(stamp => history.signature(db, stamp)),
    scrapped: item.scrapped().map(stamp => history.signature(db, stamp)),
    steps: List.filled_by(ids.size, i => Step {
      entry: history.entry(db, ids[i], recorded[i]),
      counts: counts[i],
    }),
    may_manage: Actor.of_user(user).may_manage(item.grader_id),
  }
}
