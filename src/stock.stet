// What leads do to the catalog. A part is never removed, since verdicts refer to it.
import calls { Edit }
import server/backend { Tx }
import ../share/labels { Code, Kind, Use, tidy_code }
import ../share/models
import ./access { Actor }
import ./queues
import ./rows { Details, Part }
import ./sample_stock
import ./state { State }

pub data NewPart { tag: Code, kind: Kind = :charger, use: Use? = none, details: Details }

fn tidy(details: Details) -> Details { Details { ..details, fits: models.distinct(details.fits) } }

// A use that has only dashes or characters that don't show is as good as blank.
fn use_of(part: NewPart) -> Use? {
  if not part.kind.has_uses { return none }
  if part.use is some(use) and not models.key(use).is_empty() { return use.trim() }
  fail calls.invalid("Name its use in up to 80 characters.", field: "use")
}

// Whether nothing differs but this part.
spec fn touches_only(before: State, after: State, tag: Text) -> Bool {
  identical(after, State { ..before, parts: after.parts })
    and after.parts.differs_only_at(before.parts, tag)
}

// Returns the tag as it's saved.
export mutation add(edit db: State, edit tx: Tx, part: NewPart) -> Text {
  // Adding a part counts as its first good check, and never replaces another.
  claim if succeeds {
    (old db).parts.row(result) is none
      and db.parts.row(result) is some(added)
      and identical(added, Part {
        kind: part.kind,
        use: added.use,
        details: added.details,
        checked_at: tx.now,
      })
      and touches_only(old db, db, result)
  }

  Actor.of(tx).check_is_lead("add a part")
  tag = tidy_code(part.tag)
  if db.parts.has(tag) {
    fail calls.invalid("Another part has the tag {tag}.", field: "tag")
  }

  (use, details) = (use_of(part), tidy(part.details))
  db.parts.insert(tag, Part { kind: part.kind, use, details, checked_at: tx.now })
  tag
}

export mutation update(edit db: State, edit tx: Tx, tag: Text, change: Edit<Details>) -> Details {
  claim if succeeds {
    (old db).parts.row(tag) is some(was)
      and identical(db.parts.row(tag), some(Part { ..was, details: result }))
      and touches_only(State { ..old db, queues: db.queues }, db, tag)
  }

  // The rules let a lead remove anyone, so this says that a return which still fits keeps its
  // place.
  claim db.queues.differs_only_at((old db).queues, tag)
  claim if succeeds {
    every place in old db.queue(tag) {
      db.queue(tag).has(place)
        == (db.returns.row(place.return_number) is some(item)
          and any listed in result.fits { models.key(listed) == models.key(item.model) })
    }
  }

  Actor.of(tx).check_is_lead("edit a part")
  var part = access.part(db, tag)
  part.details = tidy(change.over(part.details))
  db.parts.put(tag, part)
  db.set_queue(tag, queues.fitting(db, db.queue(tag), part))
  part.details
}

export mutation load_samples(edit db: State, edit tx: Tx) {
  Actor.of(tx).check_is_lead("load the sample stock")
  if db.parts.size() > 0 {
    fail calls.invalid("The catalog already has parts, so the samples weren't added.")
  }

  for tag, part in sample_stock.parts(tx.now) {
    invariant every other: Text { db.parts.row(other)?.condition != :retired }

    db.parts.put(tag, part)
  }
}
