// What a part is called in the report, and the names that it answers to in a mark or an option.
import printf
import ./model { Name, Part }

// Such as "skull/jaw", or "default", which is what OBJ calls a part with no name.
pub fn whole_name(name: Name) -> List<u8> {
  if name.object.is_empty() and name.group.is_empty() { return copy "default".bytes }
  separator = if name.object.is_empty() or name.group.is_empty() { "" } else { "/" }
  concat([name.object, separator, name.group])
}

// The whole name as the report shows it, which is safe for a terminal. Two may print alike.
pub fn printed_name(name: Name) -> Text {
  printf.replace_control_chars(whole_name(name).utf8_lossy())
}

// The whole name in its exact bytes, and as the report prints it.
pub fn whole_forms(name: Name) -> List<List<u8>> {
  [whole_name(name), printed_name(name).into_bytes()]
}

// All that a part answers to. In OBJ, `g skin arm` puts it in two groups, but some programs mean
// one name with a space in it.
pub fn aliases(name: Name) -> List<List<u8>> {
  var all = whole_forms(name) + [name.object, name.group]
  for word in name.group.words() { all.push(word) }
  all.into_filtered(alias => not alias.is_empty())
}

// Returns those of the names that are some part's whole name.
pub fn whole_among(names: Set<List<u8>>, parts: [Part]) -> Set<List<u8>> {
  claim every name in names { result.has(name) == is_whole(name, parts) }

  var whole = Set<List<u8>>()
  for at, part in parts {
    invariant every name in names { whole.has(name) == is_whole(name, parts[..at]) }

    whole.extend(whole_forms(part.name).into_filtered(name => names.has(name)))
  }

  whole
}

pub spec fn is_whole(name: [u8], parts: [Part]) -> Bool {
  any part in parts { has_whole_name(part, name) }
}

pub spec fn has_whole_name(part: Part, name: [u8]) -> Bool {
  if whole_forms(part.name) returns own { own.has(name) }
}
