// The catalog of test parts.
import fields
import server/backend { User }
import ../share/labels { Kind }
import ./rows { Part }
import ./state { State }

// A part, as a grader who is looking for one sees it.
pub data Listing { key tag: Text, kind: Kind, name: Text, fits: List<Text>, shelf: Text }

pub Listing is fields.Fields

fn listing(tag: Str, part: Part) -> Listing {
  details = part.details
  Listing {
    tag,
    kind: part.kind,
    name: details.name,
    fits: details.fits.map(it => it),
    shelf: details.shelf,
  }
}

export query list(_: User, db: State) -> List<Listing> {
  db.parts.all().map(row => listing(row.key(), row.value()))
}
