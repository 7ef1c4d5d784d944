// The catalog of test parts.
import fields
import server/backend { User }
import ../share/labels { Kind }
import ./rows { Details, Part }
import ./state { State }

pub data Listing { key tag: Text, kind: Kind, details: Details }

pub Listing is fields.Fields

fn listing(tag: Str, part: Part) -> Listing {
  Listing { tag, kind: part.kind, details: part.details }
}

export query list(_: User, db: State) -> List<Listing> {
  db.parts.all().map(row => listing(row.key(), row.value()))
}
