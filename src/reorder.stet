// Decides the order in which each part's triangles are drawn.
import ./cache { CacheSize, count_misses }
import ./fans
import ./first_use
import ./jobs
import ./mesh { Triangle }
import ./model { Look, Model, Part, Run, Span }

pub table Verdict | text: Str {
  reordered       | "reordered"
  no_gain         | "kept, no gain"
  order_sensitive | "kept, order-sensitive"
}

pub data Outcome { verdict: Verdict, misses_before: Size, misses_after: Size }

// Returns what happened to each part.
pub fn reorder(edit model: Model, size: CacheSize) -> List<Outcome> {
  outcomes = improve_parts(edit model, size)
  model.runs = gathered(model.runs, model.parts)
  first_use.arrange(edit model)
  outcomes
}

// Parts don't affect each other, so they run on all cores.
fn improve_parts(edit model: Model, size: CacheSize) -> List<Outcome> {
  done = jobs.map(
    model.parts.take(),
    part => part.triangles.size,
    (take given) => {
      var part = given
      outcome = improve(edit part, model.looks, size)
      (part, outcome)
    },
  )

  var outcomes = List<Outcome>()
  for (part, outcome) in take done {
    outcomes.push(outcome)
    model.parts.push(part)
  }

  outcomes
}

// Joins a scattered part's runs where the first one was, so that a viewer draws it in one go.
// - Order-sensitive runs aren't joined, because one mark can cover several parts that alternate.
// - Runs with a material aren't joined to those without, because OBJ can't unset a material.
fn gathered(runs: [Run], parts: [Part]) -> List<Run> {
  var joined = List<Run>(), places = Map<(Size, Bool), Size>()
  for run in runs {
    place = if parts[run.part].is_order_sensitive {
      joined.size
    } else {
      places.get_or_insert((run.part, run.has_material), joined.size)
    }

    if place == joined.size { joined.push(run) } else { joined[place].size += run.size }
  }

  joined
}

// Puts a part's triangles in fans, if that's allowed and causes fewer misses.
fn improve(edit part: Part, looks: [Look], size: CacheSize) -> Outcome {
  // Only the triangles' order may change, and never that of an order-sensitive part.
  claim part == Part { ..old part, triangles: part.triangles, spans: part.spans }
  tested claim is_permutation(with_looks(part), with_looks(old part))
  claim if part.is_order_sensitive { part == old part }

  // The outcome has the real counts.
  claim result.misses_before == count_misses(old part.triangles, part.corner_count, size)
  claim result.misses_after == count_misses(part.triangles, part.corner_count, size)

  // A new order is used only if it causes fewer misses, so no part is ever made worse.
  claim if result.verdict is :reordered {
    result.misses_after < result.misses_before
  } else {
    part == old part
  }

  claim result.misses_after <= result.misses_before

  before = count_misses(part.triangles, part.corner_count, size)
  if part.is_order_sensitive {
    return Outcome { verdict: :order_sensitive, misses_before: before, misses_after: before }
  }

  // A viewer draws one material at a time. Materials share no corners, so this splits no fan.
  look_of = each_look(part.spans)
  var order = fans.in_fans(part.triangles, part.corner_count, size)
  if part.spans.size > 1 { order.sort_by_int(at => looks[look_of[at]].material) }
  proposed = order.map(at => part.triangles[at])
  after = count_misses(proposed, part.corner_count, size)
  if after >= before {
    return Outcome { verdict: :no_gain, misses_before: before, misses_after: before }
  }

  part.triangles = proposed
  part.spans = []
  for at in order {
    if part.spans.last()?.look != look_of[at] {
      part.spans.push(Span { look: look_of[at], size: 0 })
    }

    part.spans[part.spans.size - 1].size += 1
  }

  Outcome { verdict: :reordered, misses_before: before, misses_after: after }
}

// The look of each triangle.
fn each_look(spans: [Span]) -> List<u32> {
  var looks = List<u32>()
  for span in spans { looks.grow_by(span.size, span.look) }
  looks
}

spec fn with_looks(part: Part) -> List<(Triangle, u32)> {
  looks = each_look(part.spans)
  List.filled_by(part.triangles.size, at => (part.triangles[at], looks[at]))
}
