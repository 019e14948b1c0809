// Decides the order in which each part's triangles are drawn.
import ./cache { CacheSize, count_misses }
import ./fans
import ./model { Look, Part }

pub table Verdict | text: Str {
  reordered       | "reordered"
  no_gain         | "kept, no gain"
  order_sensitive | "kept, order-sensitive"
}

pub data Outcome { verdict: Verdict, misses_before: Size, misses_after: Size }

// Puts a part's triangles in fans, if that's allowed and causes fewer misses.
pub fn improve(edit part: Part, looks: [Look], size: CacheSize) -> Outcome {
  // Only the triangles' order may change, and never that of an order-sensitive part.
  claim part == Part { ..old part, triangles: part.triangles }
  claim if part.is_order_sensitive { part.triangles == old part.triangles }

  // The outcome has the real counts.
  claim result.misses_before == count_misses(old part.triangles, part.corners.size, size)
  claim result.misses_after == count_misses(part.triangles, part.corners.size, size)

  // A new order is used only if it causes fewer misses, so no part is ever made worse.
  claim if result.verdict is :reordered {
    result.misses_after < result.misses_before
  } else {
    part.triangles == old part.triangles
  }

  claim result.misses_after <= result.misses_before

  before = count_misses(part.triangles, part.corners.size, size)
  if part.is_order_sensitive {
    return Outcome { verdict: :order_sensitive, misses_before: before, misses_after: before }
  }

  // A viewer draws one material at a time. Materials share no corners, so this splits no fan.
  var proposed = fans.in_fans(part.triangles, part.corners.size, size)
  if not proposed.is_sorted_by(triangle => looks[triangle.look].material) {
    proposed.sort_by_int(triangle => looks[triangle.look].material)
  }

  after = count_misses(proposed, part.corners.size, size)
  if after >= before {
    return Outcome { verdict: :no_gain, misses_before: before, misses_after: before }
  }

  part.triangles = proposed
  Outcome { verdict: :reordered, misses_before: before, misses_after: after }
}
