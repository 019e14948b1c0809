// Decides the order in which each part's triangles are drawn.
import ./cache { CacheSize, count_misses }
import ./fans
import ./first_use
import ./model { Look, Model, Part, Run }

pub table Verdict | text: Str {
  reordered       | "reordered"
  no_gain         | "kept, no gain"
  order_sensitive | "kept, order-sensitive"
}

pub data Outcome { verdict: Verdict, misses_before: Size, misses_after: Size }
data Job { part: Part, outcome: Outcome? = none }

// Returns what happened to each part.
pub fn reorder(edit model: Model, size: CacheSize) -> List<Outcome> {
  outcomes = improve_parts(edit model, size)
  model.runs = gathered(model.runs, model.parts)
  first_use.arrange(edit model)
  outcomes
}

// Parts don't affect each other, so they run on all cores.
fn improve_parts(edit model: Model, size: CacheSize) -> List<Outcome> {
  var jobs = List<Job>()
  for part in take model.parts.take() { jobs.push(Job { part }) }
  jobs.parallel_each((_, edit job) => { job.outcome = improve(edit job.part, model.looks, size) })

  var outcomes = List<Outcome>()
  for job in take jobs {
    outcomes.push(job.outcome else panic("every job has run"))
    model.parts.push(take job.part)
  }

  outcomes
}

// Joins a scattered part's runs where the first one was, so that a viewer draws it in one go.
// - Order-sensitive runs aren't joined, because one mark can cover several parts that alternate.
// - Runs with a material aren't joined to those without, because OBJ can't unset a material.
fn gathered(runs: [Run], parts: [Part]) -> List<Run> {
  var joined = List<Run>(), places = Map<(Size, Bool), Size>()
  for run in runs {
    place = if parts[run.part].is_order_sensitive {
      joined.size
    } else {
      places.get_or_insert((run.part, run.has_material), joined.size)
    }

    if place == joined.size { joined.push(run) } else { joined[place].size += run.size }
  }

  joined
}

// Puts a part's triangles in fans, if that's allowed and causes fewer misses.
fn improve(edit part: Part, looks: [Look], size: CacheSize) -> Outcome {
  // Only the triangles' order may change, and never that of an order-sensitive part.
  claim part == Part { ..old part, triangles: part.triangles }
  claim is_permutation(part.triangles, old part.triangles)
  claim if part.is_order_sensitive { part.triangles == old part.triangles }

  // The outcome has the real counts.
  claim result.misses_before == count_misses(old part.triangles, part.corners.size, size)
  claim result.misses_after == count_misses(part.triangles, part.corners.size, size)

  // A new order is used only if it causes fewer misses, so no part is ever made worse.
  claim if result.verdict is :reordered {
    result.misses_after < result.misses_before
  } else {
    part.triangles == old part.triangles
  }

  claim result.misses_after <= result.misses_before

  before = count_misses(part.triangles, part.corners.size, size)
  if part.is_order_sensitive {
    return Outcome { verdict: :order_sensitive, misses_before: before, misses_after: before }
  }

  // A viewer draws one material at a time. Materials share no corners, so this splits no fan.
  var proposed = fans.in_fans(part.triangles, part.corners.size, size)
  if not proposed.is_sorted_by(triangle => looks[triangle.look].material) {
    proposed.sort_by_int(triangle => looks[triangle.look].material)
  }

  after = count_misses(proposed, part.corners.size, size)
  if after >= before {
    return Outcome { verdict: :no_gain, misses_before: before, misses_after: before }
  }

  part.triangles = proposed
  Outcome { verdict: :reordered, misses_before: before, misses_after: after }
}
