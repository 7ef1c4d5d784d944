// What leads do to the catalog. A part is never removed, since verdicts refer to it.
import calls { Edit }
import server/backend { Tx }
import ../share/labels { Code, Kind, Use, tidy_code }
import ../share/models
import ./access { Actor }
import ./queues
import ./rows { Details, Part, Stamp }
import ./sample_stock
import ./soundness
import ./specs { lists_model }
import ./state { State }
import ./trace

pub data NewPart { tag: Code, kind: Kind = :charger, use: Use? = none, details: Details }

fn tidy(details: Details) -> Details { Details { ..details, fits: models.distinct(details.fits) } }

// A use that has only dashes or characters that don't show is as good as blank.
fn use_of(part: NewPart) -> Use? {
  if not part.kind.has_uses { return none }
  if part.use is some(use) and not models.key(use).is_empty() { return use.trim() }
  fail calls.invalid("Name its use in up to 80 characters.", field: "use")
}

// Whether nothing differs but this part.
spec fn touches_only(before: State, after: State, tag: Text) -> Bool {
  identical(after, State { ..before, parts: after.parts })
    and after.parts.differs_only_at(before.parts, tag)
}

// Returns the tag as it's saved.
export mutation add(edit db: State, edit tx: Tx, part: NewPart) -> Text {
  // Adding a part counts as its first good check, and never replaces another.
  claim if succeeds {
    (old db).parts.row(result) is none
      and db.parts.row(result) is some(added)
      and identical(added, Part {
        kind: part.kind,
        use: added.use,
        details: added.details,
        checked_at: tx.now,
      })
      and touches_only(old db, db, result)
  }

  Actor.of(tx).check_is_lead("add a part")
  tag = tidy_code(part.tag)
  if db.parts.has(tag) {
    fail calls.invalid("Another part has the tag {tag}.", field: "tag")
  }

  (use, details) = (use_of(part), tidy(part.details))
  db.parts.insert(tag, Part { kind: part.kind, use, details, checked_at: tx.now })
  tag
}

// What becomes of the fails of a model that's taken off a part.
pub type Fate = sent_back | left_standing

// `shown` has the ids of the fails that the lead was shown for the models that this takes off, and
// `fate` is what they chose for those. The fails of scrapped returns need no choice, and are in
// `shown_as_scrapped` instead.
export mutation update(
  edit db: State,
  edit tx: Tx,
  tag: Text,
  change: Edit<Details>,
  shown: List<Text> = [],
  fate: Fate? = none,
  shown_as_scrapped: List<Text> = [],
) -> Details {
  claim if succeeds {
    (old db).parts.row(tag) is some(was)
      and identical(db.parts.row(tag), some(Part { ..was, details: result }))
      and touches_only(
        State { ..old db, queues: db.queues, returns: db.returns, retests: db.retests },
        db,
        tag,
      )
  }

  // No model comes off with a fail that the lead hasn't seen and, unless its return has
  // been scrapped, decided on.
  claim if succeeds {
    (shown.is_empty() or fate is not none)
      and every id: Text {
        shown.has(id) == (is_misfit(old db, id, tag, result) and not is_of_scrapped(old db, id))
      }
      and every id: Text {
        shown_as_scrapped.has(id)
          == (is_misfit(old db, id, tag, result) and is_of_scrapped(old db, id))
      }
  }

  // It sends back exactly those that they chose to send, and reopens no other return.
  spec is_sending = fate == :sent_back
  claim if succeeds {
    every id: Text {
      if is_sending and shown.has(id) {
        trace.is_sent_back(db, id, :misfit)
      } else {
        identical(db.retests.row(id), (old db).retests.row(id))
      }
    }
  }

  claim if succeeds {
    every number: Text {
      trace.is_same_or_reopened(old db, db, number)
        and (identical(db.returns.row(number), (old db).returns.row(number))
          or (is_sending and any id in shown { db.verdicts.row(id)?.return_number == number }))
    }
  }

  // The rules let a lead remove anyone, so this says that a return which still fits keeps its
  // place.
  claim db.queues.differs_only_at((old db).queues, tag)
  claim if succeeds {
    every place in old db.queue(tag) {
      db.queue(tag).has(place)
        == (db.returns.row(place.return_number) is some(item) and lists_model(result, item.model))
    }
  }

  // State.rules asks this of every change, and its proof is quicker to find here.
  claim if succeeds and soundness.has_sound_queues(old db) { soundness.has_sound_queues(db) }

  Actor.of(tx).check_is_lead("edit a part")
  var part = access.part(db, tag)
  details = tidy(change.over(part.details))
  found = trace.misfits(db, tag, models.removed(part.details.fits, details.fits))
  if shown != found.filter(id => not is_of_scrapped(db, id))
      or shown_as_scrapped != found.filter(id => is_of_scrapped(db, id)) {
    fail calls.invalid(
      "Nothing was saved, as the fails aren't those that you were shown. Look again."
    )
  }

  if fate is none and not shown.is_empty() {
    fail calls.invalid("Choose whether to send these fails back.", field: "fate")
  }

  if fate == :sent_back { trace.send_back(edit db, shown, :misfit, Stamp.of(tx)) }
  part.details = details
  db.parts.put(tag, part)
  db.set_queue(tag, queues.fitting(db, db.queue(tag), part))
  part.details
}

fn is_of_scrapped(db: State, id: Text) -> Bool {
  db.verdicts.get(id) is some(verdict) and db.is_scrapped(verdict.return_number)
}

// Whether this is a fail with the part, never sent back, whose model the edit takes off.
spec fn is_misfit(db: State, id: Text, tag: Text, edited: Details) -> Bool {
  verdict = db.verdicts.row(id) else return false
  item = db.returns.row(verdict.return_number) else return false
  part = db.parts.row(tag) else return false
  verdict.tag == tag
    and verdict.grade is :failed
    and db.retests.row(id) is none
    and lists_model(part.details, item.model)
    and not lists_model(edited, item.model)
}

export mutation load_samples(edit db: State, edit tx: Tx) {
  Actor.of(tx).check_is_lead("load the sample stock")
  if db.parts.size() > 0 {
    fail calls.invalid("The catalog already has parts, so the samples weren't added.")
  }

  for tag, part in sample_stock.parts(tx.now) {
    invariant every other: Text { db.parts.row(other)?.condition != :retired }

    db.parts.put(tag, part)
  }
}
