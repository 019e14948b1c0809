// Moves the parts that `--last` names to the end, so that a see-through one hides nothing.
import ./marks { aliases }
import ./model { Model, Name, Part }

pub data UnknownPart { name: List<u8> }

// OBJ can't unset a material, so at the end this part would take on another's.
pub data NeedsMaterial { name: Name }

// Returns whether each part answers to one of the names.
pub fn find_parts(parts: [Part], names: [List<u8>]) -> List<Bool> {
  if names.is_empty() { return List.filled(parts.size, false) }

  wanted = Set.of(names)
  var is_last = List<Bool>(), found = Set<List<u8>>()
  for part in parts {
    own = aliases(part.name).into_filtered(alias => wanted.has(alias))
    is_last.push(not own.is_empty())
    found.extend(own)
  }

  for name in names {
    if not found.has(name) { fail UnknownPart { name } }
  }

  is_last
}

pub fn move_parts(edit model: Model, is_last: [Bool]) {
  if not is_last.has(true) { return }

  staying = model.runs.filter(run => not is_last[run.part])
  moving = model.runs.filter(run => is_last[run.part])
  if moving.first_where(run => not run.has_material) is some(bare)
      and staying.any(run => run.has_material) {
    fail NeedsMaterial { name: model.parts[bare.part].name }
  }

  model.runs = staying + moving
}
