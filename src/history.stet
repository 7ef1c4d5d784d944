// Verdicts as they're shown afterward.
import ../share/labels { Grade, Kind }
import ./account { name_of }
import ./recalls { Recall }
import ./rows { Stamp, Verdict }
import ./state { State }

pub data Signature { name: Text, at: Moment }

// A verdict has a `recall` if its part was condemned afterward.
pub data VerdictEntry {
  key id: Text,
  return_number: Text,
  tag: Text,
  kind: Kind,
  grade: Grade,
  note: Text,
  by: Signature,
  recall: Recall?,
}

pub fn signature(db: State, stamp: Stamp) -> Signature {
  Signature { name: name_of(db, stamp.user_id), at: stamp.at }
}

pub fn entry(db: State, id: Str, verdict: Verdict) -> VerdictEntry {
  VerdictEntry {
    id,
    return_number: verdict.return_number,
    tag: verdict.tag,
    kind: verdict.kind,
    grade: verdict.grade,
    note: verdict.note,
    by: Signature { name: name_of(db, verdict.grader_id), at: verdict.at },
    recall: db.retests.get(id).map(retest => recalls.recall(db, id, retest)),
  }
}
