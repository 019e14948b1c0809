// Moves the parts that `--last` names to the end, so that a see-through one hides nothing.
import ./model {
  Model, Name, Part, Run, Turn, draws_all, each_is_drawn_once, turns_follow_runs, turns_join,
  turns_of,
}
import ./part_names { aliases, has_whole_name, is_whole, whole_among, whole_forms }

pub data UnknownPart { name: List<u8> }

// OBJ can't unset a material, so at the end this part would take on another's.
pub data NeedsMaterial { name: Name }

// Returns whether each part is chosen. A name that's some part's whole name chooses only the parts
// with that whole name, and any other chooses all that answer to it.
pub fn find_parts(parts: [Part], names: [List<u8>]) -> List<Bool> {
  claim if succeeds {
    result.size == parts.size and are_named(result, parts, names)
  }

  if names.is_empty() { return List.filled(parts.size, false) }

  wanted = Set.of(names)
  whole = whole_among(wanted, parts)
  var is_last = List<Bool>(), found = Set<List<u8>>()
  for at, part in parts {
    invariant is_last.size == at and are_named(is_last, parts, names)

    own = aliases(part.name).into_filtered(alias => wanted.has(alias))
    is_last.push(own.any(alias => not whole.has(alias) or whole_forms(part.name).has(alias)))
    found.extend(own)
  }

  for name in names {
    if not found.has(name) { fail UnknownPart { name } }
  }

  is_last
}

pub fn move_parts(edit model: Model, is_last: [Bool]) {
  proved require draws_all(model.runs, model.parts)

  // No part changes, and every triangle is still drawn.
  claim identical(model, Model { ..old model, runs: model.runs })
  claim draws_all(model.runs, model.parts)

  // The named parts' triangles come after the others, and each side keeps its sequence.
  claim if succeeds {
    turns_of(model.runs)
      == turns_on_side(old model.runs, is_last, false)
        + turns_on_side(old model.runs, is_last, true)
  }

  // No part's own sequence changes.
  claim every part: Int {
    turns_of(model.runs).filter(turn => turn.part == part)
      == turns_of(old model.runs).filter(turn => turn.part == part)
  }

  // No material would have to be unset, and that's the only reason to refuse.
  claim if never_unsets_material(old model.runs) {
    never_unsets_material(model.runs)
      and succeeds == never_unsets_material(
        runs_on_side(old model.runs, is_last, false) + runs_on_side(old model.runs, is_last, true)
      )
  }

  proof turns_follow_runs(model.runs, part => side_of(part, is_last) == false)
  proof turns_follow_runs(model.runs, part => side_of(part, is_last) == true)
  if not is_last.has(true) { return }

  staying = model.runs.filter(run => not is_last[run.part])
  moving = model.runs.filter(run => is_last[run.part])
  if moving.first_where(run => not run.has_material) is some(bare)
      and staying.any(run => run.has_material) {
    fail NeedsMaterial { name: model.parts[bare.part].name }
  }

  prove staying == runs_on_side(model.runs, is_last, false)
  prove moving == runs_on_side(model.runs, is_last, true)
  proof turns_join(staying, moving)
  model.runs = staying + moving
  prove every part: Int {
    turns_of(model.runs).filter(turn => turn.part == part)
      == turns_of(old model.runs).filter(turn => turn.part == part)
  } by {
    each_is_drawn_once(model.runs, part)
    each_is_drawn_once(old model.runs, part)
  }
}

spec fn are_named(is_last: [Bool], parts: [Part], names: [List<u8>]) -> Bool {
  is_last.size <= parts.size and every at, is_chosen in is_last {
    if aliases(parts[at].name) returns own {
      is_chosen == any name in own {
        names.has(name) and (has_whole_name(parts[at], name) or not is_whole(name, parts))
      }
    }
  }
}

spec fn turns_on_side(runs: [Run], is_last: [Bool], side: Bool) -> List<Turn> {
  turns_of(runs).filter(turn => side_of(turn.part, is_last) == side)
}

spec fn runs_on_side(runs: [Run], is_last: [Bool], side: Bool) -> List<Run> {
  runs.filter(run => side_of(run.part, is_last) == side)
}

spec fn side_of(part: Int, is_last: [Bool]) -> Bool { is_last.get(part) == true }

spec fn never_unsets_material(runs: [Run]) -> Bool {
  every j, later in runs {
    every i in 0..j { later.has_material or not runs[i].has_material }
  }
}
