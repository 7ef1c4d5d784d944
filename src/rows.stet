// The rows that the server saves. state.stet has their tables.
import ../share/labels { Kind, Models, PartName, Shelf }

// ## Parts

// What a lead can edit.
pub data Details { name: PartName, fits: Models, shelf: Shelf }

pub data Part { kind: Kind, details: Details }
