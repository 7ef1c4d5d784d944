// The leads' checks of the parts themselves.
import calls { Seen }
import server/backend { Tx }
import ../share/labels { Condition, Note }
import ./access { Actor }
import ./roles { Role }
import ./rows { Check, Part, Stamp }
import ./state { State }
import ./trace

// What a lead knew of a part when they checked it. A good check vouches for the fails before it, so
// it's refused if there's one that they haven't seen.
pub data Standing { tag: Text, condition: Condition, round: Int, fail_count: Int }

pub fn standing(db: State, tag: Str, part: Part) -> Standing {
  fail_count = db.verdicts.count_by(it => it.failed_in, (tag, part.round))
  Standing { tag, condition: part.condition, round: part.round, fail_count }
}

// A good check also brings a retired part back into use. Finding a part faulty condemns it.
export mutation record(
  edit db: State,
  edit tx: Tx,
  seen: Seen<Standing>,
  finding: Condition,
  note: Note,
) {
  // The trace goes by rounds, so this is what makes a round mean "since its last good check".
  claim if succeeds {
    (old db).parts.row(seen.value.tag) is some(was)
      and db.parts.row(seen.value.tag) is some(now)
      and now.condition == finding
      and now.round == was.round + if finding is :good { 1 } else { 0 }
      and identical(now.details, was.details)
      and db.parts.differs_only_at((old db).parts, seen.value.tag)
  }

  // Nothing but a screen that's behind keeps a lead from condemning a part.
  spec found = (old db).parts.row(seen.value.tag)
  claim succeeds
    == (tx.role >= Role.lead.rank()
      and found is some(was)
      and was.condition is not :faulty
      and seen.value == standing(old db, seen.value.tag, was)
      and (finding is :faulty or not (old db).loans.has(seen.value.tag)))

  // A check ends nobody's loan or wait, and only a condemnation sends a return back.
  claim identical(db.loans, (old db).loans) and identical(db.queues, (old db).queues)
  claim if finding is not :faulty { identical(db.returns, (old db).returns) }

  // That reopens only returns which failed with the part, and ends no retest.
  claim if succeeds and found is some(was) {
    every number: Text {
      trace.is_same_or_reopened(old db, db, number)
        and (identical(db.returns.row(number), (old db).returns.row(number))
          or trace.has_suspect(old db, number, seen.value.tag, was.round))
    }
  }

  claim every id: Text {
    (old db).retests.row(id) is none or identical(db.retests.row(id), (old db).retests.row(id))
  }

  Actor.of(tx).check_is_lead("check, retire or condemn a part")
  tag = seen.value.tag
  var part = access.part(db, tag)
  if part.condition is :faulty { fail calls.invalid("{tag} has already been condemned.") }
  seen.check_unchanged(standing(db, tag, part))

  // A faulty part is condemned at once, wherever it is. Its loan stays until it's handed back.
  if finding is not :faulty and db.loans.get(tag) is some(loan) {
    fail calls.invalid("{tag} is on loan at bench {loan.bench}. It has to be handed back first.")
  }

  match finding {
    :good => (part.round, part.checked_at) = (part.round + 1, tx.now)
    :faulty => trace.send_back(edit db, trace.suspects(db, tag, part.round), :faulty, Stamp.of(tx))
    :retired => {}
  }

  part.condition = finding
  db.parts.put(tag, part)
  db.checks.insert((tag, tx.new_id()), Check { finding, note, by: Stamp.of(tx) })
}
