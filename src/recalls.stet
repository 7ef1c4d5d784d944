// What the trace would find for a part, and what has come of each retest. This file keeps
// the older word "recalls" only because its name is in the address of these calls.
import fields
import server/backend { User }
import ../share/labels { Cause, Model }
import ./access
import ./account { name_of }
import ./rows { Retest }
import ./state { State }
import ./trace

// A fail that has been sent back, or would be. `grader` has the return now, and may not be who
// failed it.
pub data Suspect {
  key id: Text,
  number: Text,
  model: Text,
  grader: Text,
  failed_at: Moment,
  is_released: Bool,
  is_scrapped: Bool,
}

pub type Stage = open | passed | failed | waived

// A retest, as it's shown. `ending` names the part that it was retested with, or says who waived it
// and why.
pub data RetestEntry {
  suspect: Suspect,
  tag: Text,
  use: Text?,
  cause: Cause,
  raised_at: Moment,
  was_released: Bool,
  stage: Stage,
  ending: Text,
}

pub RetestEntry is fields.Fields

const max_ended = 200

fn suspect(db: State, id: Str) -> Suspect {
  verdict = db.verdicts.get(id) else panic("a verdict is never removed")
  item = db.returns.get(verdict.return_number) else panic("nor is its return")
  Suspect {
    id,
    number: verdict.return_number,
    model: item.model,
    grader: name_of(db, item.grader_id),
    failed_at: verdict.at,
    is_released: item.released is not none,
    is_scrapped: item.disposal is :scrapped(_),
  }
}

// The fails that condemning this part would send back.
export query preview(_: User, db: State, tag: Text) -> List<Suspect> {
  trace.suspects(db, tag, access.part(db, tag).round).map(id => suspect(db, id))
}

// No part has more, and each is compared with every fail.
pub type Removed = List<Model> where it.size <= 100

// The fails that a lead has to see before taking these models off this part.
export query misfits(_: User, db: State, tag: Text, removed: Removed) -> List<Suspect> {
  trace.misfits(db, tag, removed).map(id => suspect(db, id))
}

// Every open retest, and the latest of those that have ended.
export query list(_: User, db: State) -> List<RetestEntry> {
  open = db.retests.all_by(it => it.open_for).to_list()
  ended = db.retests.all_by(it => it.ended).reversed().limit(max_ended).to_list()
  (open + ended).map(((id, retest)) => entry(db, id, retest))
}

pub fn entry(db: State, id: Str, retest: Retest) -> RetestEntry {
  (stage, ending) = progress_of(db, retest)
  RetestEntry {
    suspect: suspect(db, id),
    tag: retest.tag,
    use: db.use_of(retest.tag),
    cause: retest.cause,
    raised_at: retest.raised.at,
    was_released: retest.was_released,
    stage,
    ending,
  }
}

fn progress_of(db: State, retest: Retest) -> (Stage, Text) {
  match retest.progress {
    :open => (:open, "")
    :waived(by, reason) => (:waived, "by {name_of(db, by.user_id)}: {reason}")
    :retested(verdict_id) => {
      verdict = db.verdicts.get(verdict_id) else panic("a verdict is never removed")
      (if verdict.grade is :passed { :passed } else { :failed }, "with {verdict.tag}")
    }
  }
}

// For the badge in the page's header. A lead's counts everyone's, and a grader's their own.
export query open_count(user: User, db: State) -> Int {
  actor = access.Actor.of_user(user)
  numbers = db.retests.all_by(it => it.open_for).map(row => row.value().return_number)
  numbers.count(number => db.returns.get(number) is some(item) and actor.may_manage(item.grader_id))
}
