// Finds the parts that are order-sensitive. A model names them in comments such as
// `# order-sensitive: skin`, and the command line can name more.
import ./model { Model, Part }
import ./part_names { aliases }

const keyword = "order-sensitive"
const joiners = ascii_set(" \t-_")
const blanks = ascii_set(" \t")
const whitespace = ascii_set_where(byte => byte.is_space())

// A misspelled name would let its part be reordered, so it stops the run.
pub data UnknownPart { name: List<u8> }

// Returns the name that a comment marks. It's lenient, since a mark that's missed does harm.
fn marked_name(note: [u8]) -> [u8]? {
  comment = (try note.strip_prefix("#")).trim_start_chars("#")
  (try after_keyword(comment)).trim()
}

// Whether a mark follows something else on the line, where `marked_name` wouldn't see it.
pub fn has_misplaced_mark(line: [u8]) -> Bool {
  comments = line.trim_start_chars("#").cut('#').1 else return false
  comments.split('#').any(comment => after_keyword(comment) is not none)
}

// Other spellings of the keyword need a colon, which tells them from the start of a sentence.
fn after_keyword(comment: [u8]) -> [u8]? {
  after_colon(comment) else after_word(comment.trim_start(), keyword)
}

fn after_colon(comment: [u8]) -> [u8]? {
  text = after_gap(comment, whitespace)
  second = after_gap(try after_word(text, "order"), joiners)
  rest = try after_word(second, "sensitive")

  // These gaps differ only in a form feed. The keyword itself is a mark even without a colon, so
  // stopping at one would put the colon in the name. It leaves any other spelling a plain comment.
  gap = if text.starts_with_no_case_ascii(keyword) { whitespace } else { blanks }
  after_gap(rest, gap).strip_prefix(":")
}

// Bytes outside ASCII count as spaces, since pasted text has dashes and spaces in any encoding.
fn after_gap(text: [u8], gap: AsciiSet) -> [u8] {
  end = text.find_where(byte => byte < 0x80 and not gap.has(byte)) else text.size
  text[end..]
}

fn after_word(text: [u8], word: Str) -> [u8]? {
  if text.starts_with_no_case_ascii(word) { text[word.size..] } else { none }
}

// Marks the parts that the model's comments or `more` name. Each of `more` is added to the
// comments, so that a later run on the output respects it too.
pub fn apply(edit model: Model, more: [List<u8>]) {
  claim identical(model, Model { ..old model, parts: model.parts, notes: model.notes })
  claim (old model.notes).is_prefix_of(model.notes)
  claim differ_only_in_marks(model.parts, old model.parts)

  // No part is missed that answers to a name from a comment or from the command line.
  claim every name in more { marks_all(name, model.parts) }
  claim every note in old model.notes {
    if marked_name(note) is some(name) { marks_all(name, model.parts) }
  }

  var marked = Set<List<u8>>()
  for at, note in model.notes {
    invariant every done in model.notes[..at] {
      if marked_name(done) is some(name) { marked.has(name) }
    }

    if marked_name(note) is some(name) { marked.add(name) }
  }

  spec in_comments = marked
  for at, name in more {
    invariant every done in more[..at] { marked.has(done) }
    invariant every done in in_comments { marked.has(done) }

    if marked.has(name) { continue }
    marked.add(name)
    model.notes.push(concat(["# {keyword}: ", name]))
  }

  var found = Set<List<u8>>()
  for at, edit part in model.parts {
    invariant every name in marked { marks_all(name, model.parts[..at]) }

    own = aliases(part.name).into_filtered(alias => marked.has(alias))
    part.is_order_sensitive = not own.is_empty()
    found.extend(own)
  }

  for name in marked {
    if not found.has(name) { fail UnknownPart { name } }
  }
}

spec fn differ_only_in_marks(parts: [Part], given: [Part]) -> Bool {
  parts.size == given.size and every at, part in parts {
    part == Part { ..given[at], is_order_sensitive: part.is_order_sensitive }
  }
}

spec fn marks_all(name: [u8], parts: [Part]) -> Bool {
  every part in parts {
    if aliases(part.name) returns own { part.is_order_sensitive or not own.has(name) }
  }
}
