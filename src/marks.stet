// Finds the parts that are order-sensitive. A model names them in comments such as
// `# order-sensitive: skin`, and the command line can name more.
import ./model { Model, Name, Part }

const keyword = "order-sensitive"

// A misspelled name would let its part be reordered, so it stops the run.
pub data UnknownPart { name: List<u8> }

// Returns the name that a comment marks. It's lenient, since a mark that's missed does harm.
fn marked_name(note: [u8]) -> [u8]? {
  text = (try note.strip_prefix("#")).trim_start_chars("#").trim()
  if not text.first_items(keyword.size).equals_no_case_ascii(keyword) { return none }
  rest = text[keyword.size..].trim()
  (rest.strip_prefix(":") else rest).trim()
}

// All that a part answers to. In OBJ, `g skin arm` puts it in two groups, but some programs mean
// one name with a space in it.
fn aliases(name: Name) -> List<List<u8>> {
  var all = [name.title(), name.object, name.group].list()
  for word in name.group.words() { all.push(word) }
  all.into_filtered(alias => not alias.is_empty())
}

// Marks the parts that the model's comments or `more` name. Each of `more` is added to the
// comments, so that a later run on the output respects it too.
pub fn apply(edit model: Model, more: [List<u8>]) {
  claim model.runs == old model.runs and model.looks == old model.looks
  claim differ_only_in_marks(model.parts, old model.parts)

  var marked = Set<List<u8>>()
  for note in model.notes {
    if marked_name(note) is some(name) { marked.add(name) }
  }

  for name in more {
    if marked.has(name) { continue }
    marked.add(name)
    model.notes.push(concat(["# {keyword}: ", name]))
  }

  var found = Set<List<u8>>()
  for edit part in model.parts {
    invariant differ_only_in_marks(model.parts, old model.parts)

    own = aliases(part.name).into_filtered(alias => marked.has(alias))
    part.is_order_sensitive = not own.is_empty()
    found.extend(own)
  }

  for name in marked {
    if not found.has(name) { fail UnknownPart { name } }
  }
}

spec fn differ_only_in_marks(parts: [Part], given: [Part]) -> Bool {
  parts.size == given.size and every at, part in parts {
    part == Part { ..given[at], is_order_sensitive: part.is_order_sensitive }
  }
}
