// Moves the parts that `--last` names to the end, so that a see-through one hides nothing.
import ./marks { aliases }
import ./model { Part }

pub data UnknownPart { name: List<u8> }

// Returns whether each part answers to one of the names.
pub fn find_parts(parts: [Part], names: [List<u8>]) -> List<Bool> {
  if names.is_empty() { return List.filled(parts.size, false) }

  wanted = Set.of(names)
  var is_last = List<Bool>(), found = Set<List<u8>>()
  for part in parts {
    own = aliases(part.name).into_filtered(alias => wanted.has(alias))
    is_last.push(not own.is_empty())
    found.extend(own)
  }

  for name in names {
    if not found.has(name) { fail UnknownPart { name } }
  }

  is_last
}
