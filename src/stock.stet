// What leads do to the catalog. A part is never removed, since verdicts refer to it.
import calls { Edit }
import server/backend { Tx }
import ../share/labels { Code, Kind, tidy_code }
import ../share/models
import ./access { Actor }
import ./rows { Details, Part }
import ./sample_stock
import ./state { State }

pub data NewPart { tag: Code, kind: Kind = :charger, details: Details }

fn tidy(details: Details) -> Details { Details { ..details, fits: models.distinct(details.fits) } }

// Returns the tag as it's saved.
export mutation add(edit db: State, edit tx: Tx, part: NewPart) -> Text {
  Actor.of(tx).check_is_lead("add a part")
  tag = tidy_code(part.tag)
  if db.parts.has(tag) {
    fail calls.invalid("Another part has the tag {tag}.", field: "tag")
  }

  db.parts.insert(tag, Part { kind: part.kind, details: tidy(part.details), checked_at: tx.now })
  tag
}

export mutation update(edit db: State, edit tx: Tx, tag: Text, change: Edit<Details>) -> Details {
  Actor.of(tx).check_is_lead("edit a part")
  var part = access.part(db, tag)
  part.details = tidy(change.over(part.details))
  db.parts.put(tag, part)
  part.details
}

export mutation load_samples(edit db: State, edit tx: Tx) {
  Actor.of(tx).check_is_lead("load the sample stock")
  if db.parts.size() > 0 {
    fail calls.invalid("The catalog already has parts, so the samples weren't added.")
  }

  for tag, part in sample_stock.parts(tx.now) { db.parts.put(tag, part) }
}
