// Decides the order in which a model's triangles are drawn, by improving its parts on all cores.
import ./cache { CacheSize }
import ./gather { gathered }
import ./improve { improve }
import ./jobs
import ./model { Model, Part, draws_all }
import ./reorder_rules {
  Outcome, are_all_kept, are_improved, is_improved, keep_material_order, keeps_material_order,
  kept_turns,
}

// Returns what happened to each part.
pub fn reorder(edit model: Model, size: CacheSize) -> List<Outcome> {
  proved require model.is_well_formed()

  // Each part stays in its own place and keeps the rules, and nothing else changes but the runs.
  claim are_improved(model.parts, old model.parts, result, size)
  claim identical(model, Model { ..old model, parts: model.parts, runs: model.runs })

  // Each part first uses its materials in the order that it did.
  claim keep_material_order(model.parts, old model.parts, model.looks)

  // Every triangle is still drawn.
  claim draws_all(model.runs, model.parts)

  // The triangles of kept parts never change places with one another.
  claim kept_turns(model.runs, result) == kept_turns(old model.runs, result)
  claim if are_all_kept(result) { identical(model, old model) }

  outcomes = improve_parts(edit model, size)
  model.runs = gathered(model.runs, outcomes)
  outcomes
}

data Work {
  part: Part,
  outcome: Outcome = Outcome { verdict: :no_gain, misses_before: 0, misses_after: 0 },
}

// Parts don't affect each other, so they run on all cores.
fn improve_parts(edit model: Model, size: CacheSize) -> List<Outcome> {
  proved require model.is_well_formed()
  claim are_improved(model.parts, old model.parts, result, size)
  claim keep_material_order(model.parts, old model.parts, model.looks)
  claim identical(model, Model { ..old model, parts: model.parts })

  sizes = model.parts.map(part => part.triangles.size)
  var work = List<Work>()
  for at, part in take model.parts.take() {
    invariant work.size == at and every i, job in work { job.part == (old model.parts)[i] }

    work.push(Work { part })
  }

  var all = jobs.largest_first(work, sizes)
  spec given = all.items
  all.items.parallel_each((done, edit job) => {
    invariant every at in 0..done {
      is_improved(all.items[at].part, given[at].part, all.items[at].outcome, size)
        and keeps_material_order(all.items[at].part.spans, given[at].part.spans, model.looks)
    }

    job.outcome = improve(edit job.part, model.looks, size)
  })

  var outcomes = List<Outcome>()
  finished = all.into_given_order()
  for at, Work { part, outcome } in take finished {
    invariant are_improved(model.parts, (old model.parts)[..at], outcomes, size)
    invariant keep_material_order(model.parts, (old model.parts)[..at], model.looks)

    outcomes.push(outcome)
    model.parts.push(part)
  }

  outcomes
}
