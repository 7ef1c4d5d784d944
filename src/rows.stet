// The rows that the server saves. state.stet has their tables.
import ../share/labels { Kind, Model, PartName, Shelf }

// ## Parts

// What a lead can edit.
pub data Details { name: PartName, fits: List<Model>, shelf: Shelf }
  where 1 <= fits.size <= 100, "List from 1 to 100 models that it fits."

pub data Part { kind: Kind, details: Details }
