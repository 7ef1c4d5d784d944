// The rows that the server saves. state.stet has their tables.
import server/saved_state { Tx }
import server/store
import ../share/labels {
  Bench, Cause, Condition, Days, Grade, Kind, Model, Note, PartName, Reason, Shelf, Use,
}
import ../share/models

// Who did something, and when.
pub data Stamp { user_id: Text, at: Moment }

pub fn Stamp.of(tx: Tx) -> Stamp { Stamp { user_id: tx.user_id, at: tx.now } }

// ## Parts

// What a lead can edit.
pub data Details { name: PartName, fits: List<Model>, shelf: Shelf, check_every: Days = 14 }
  where 1 <= fits.size <= 100, "List from 1 to 100 models that it fits."

// Each good check begins a new `round`, and a verdict says which round it's from. So "since its
// last good check" doesn't depend on any clock. Adding a part counts as its first good check.
pub data Part {
  kind: Kind,
  use: Use? = none,
  details: Details,
  condition: Condition = :good,
  round: Int = 1,
  checked_at: Moment,
} where (use is not none) == kind.has_uses

// For a part whose use no lead has named.
pub fn use_as_described(kind: Kind, details: Details) -> Use? {
  if kind.has_uses { details.name } else { none }
}

pub Part is store.Row {
  version = 2

  fn upgrade(take was: PartV1) -> Part {
    PartV1 { kind, details, condition, round, checked_at } = take was
    Part { kind, use: use_as_described(kind, details), details, condition, round, checked_at }
  }
}

// A part as it was saved before parts had uses.
data PartV1 {
  kind: Kind,
  details: Details,
  condition: Condition = :good,
  round: Int = 1,
  checked_at: Moment,
}

pub PartV1 is store.Row

pub fn Part.fits(self, model: Str) -> Bool { models.find(@details.fits, model) is not none }

pub data Check { finding: Condition, note: Note, by: Stamp }

// ## Lending

// A grader's claim on a part for one return, which is either a loan or a place in a queue.
pub data Booking { id: Text, return_number: Text, grader_id: Text, bench: Bench, since: Moment }

pub data LoanIndexes { return_number: store.Index<Text> }

pub LoanIndexes is store.Indexes<Text, Booking> {
  fn add_keys(edit self, _tag: Text, loan: Booking) { @return_number.add(loan.return_number) }
}

// ## Returns

// A return that was released before there was a scrap rack is off it.
pub type Disposal = off_rack | on_rack | scrapped(by: Stamp)

// A return is recorded when a part is first asked for in its name.
pub data Return {
  model: Model,
  grader_id: Text,
  opened_at: Moment,
  released: Stamp? = none,
  disposal: Disposal = :off_rack,
} where released is not none or disposal is :off_rack

pub fn Return.scrapped(self) -> Stamp? {
  if @disposal is :scrapped(by) { by } else { none }
}

pub fn Return.reopened(self) -> Return { Return { ..self, released: none, disposal: :off_rack } }

// `racked` is by when a return went on the rack, and `racked_for` by grader, for those on it that
// someone else released.
pub data ReturnIndexes {
  open_with: store.Index<Text>,
  released: store.Index<Moment>,
  racked: store.Index<Moment>,
  racked_for: store.Index<Text>,
}

pub ReturnIndexes is store.Indexes<Text, Return> {
  fn add_keys(edit self, _number: Text, item: Return) {
    match item.released {
      some(stamp) => @released.add(stamp.at)
      none => @open_with.add(item.grader_id)
    }

    if item.disposal is :on_rack and item.released is some(stamp) {
      @racked.add(stamp.at)
      if stamp.user_id != item.grader_id { @racked_for.add(item.grader_id) }
    }
  }
}

// ## Verdicts

// `tag`, `kind` and `round` are those of the part that it was reached with.
pub data Verdict {
  return_number: Text,
  tag: Text,
  kind: Kind,
  round: Int,
  grader_id: Text,
  grade: Grade,
  note: Note,
  at: Moment,
}

// `reached_in` and `failed_in` are by a part's tag and round.
pub data VerdictIndexes {
  return_number: store.Index<Text>,
  tag: store.Index<Text>,
  reached_in: store.Index<(Text, Int)>,
  failed_in: store.Index<(Text, Int)>,
}

pub VerdictIndexes is store.Indexes<Text, Verdict> {
  fn add_keys(edit self, _id: Text, verdict: Verdict) {
    @return_number.add(verdict.return_number)
    @tag.add(verdict.tag)
    @reached_in.add((verdict.tag, verdict.round))
    if verdict.grade is :failed { @failed_in.add((verdict.tag, verdict.round)) }
  }
}

// ## Retests

pub type Progress = open | retested(verdict_id: Text) | waived(by: Stamp, reason: Reason)

// A retest has the id of the fail that was sent back. `tag` and `kind` are those of that fail's
// part.
pub data Retest {
  return_number: Text,
  tag: Text,
  kind: Kind,
  cause: Cause = :faulty,
  raised: Stamp,
  was_released: Bool,
  progress: Progress = :open,
}

// `open_for` is by return, and `ended` by when the retest was raised.
pub data RetestIndexes { open_for: store.Index<Text>, ended: store.Index<Moment> }

pub RetestIndexes is store.Indexes<Text, Retest> {
  fn add_keys(edit self, _id: Text, retest: Retest) {
    if retest.progress is :open {
      @open_for.add(retest.return_number)
    } else {
      @ended.add(retest.raised.at)
    }
  }
}
