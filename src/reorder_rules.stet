// What can come of reordering a part, and the rules that the claims about reordering are made of.
import ./cache { misses_in }
import ./mesh { Triangle, are_in_range }
import ./model { Look, Part, Run, Span, Turn, looks_in, materials_in, turns_of }

pub table Verdict | text: Str {
  reordered       | "reordered"
  no_gain         | "kept, no gain"
  order_sensitive | "kept, order-sensitive"
}

pub data Outcome { verdict: Verdict, misses_before: Size, misses_after: Size }

pub spec fn are_improved(parts: [Part], given: [Part], outcomes: [Outcome], size: Int) -> Bool {
  parts.size == given.size
    and outcomes.size == given.size
    and every at, part in parts { is_improved(part, given[at], outcomes[at], size) }
}

pub spec fn is_improved(part: Part, given: Part, outcome: Outcome, size: Int) -> Bool {
  // Only the triangles' order may change, and never that of an order-sensitive part.
  is_same_part = part == Part { ..given, triangles: part.triangles, spans: part.spans }
    and has_same_triangles(part.triangles, part.spans, given)
    and are_in_range(part.triangles, part.corner_count)
    and (outcome.verdict is :order_sensitive) == given.is_order_sensitive

  // The outcome has the real counts.
  is_counted = outcome.misses_before == misses_in(given.triangles, size)
    and outcome.misses_after == misses_in(part.triangles, size)

  // A new order is used only if it causes fewer misses, so no part is ever made worse.
  is_no_worse = if outcome.verdict is :reordered {
    outcome.misses_after < outcome.misses_before
  } else {
    part == given
  }

  is_same_part and is_counted and is_no_worse
}

// Whether these are the part's triangles in some order, each with the look that it had.
pub spec fn has_same_triangles(triangles: [Triangle], spans: [Span], part: Part) -> Bool {
  triangles.size == part.triangles.size
    and looks_in(spans).size == triangles.size
    and is_permutation(
      with_looks(triangles, looks_in(spans)),
      with_looks(part.triangles, looks_in(part.spans)),
    )
}

pub spec fn with_looks(triangles: [Triangle], looks: [u32]) -> List<(Triangle, u32?)> {
  range_list(0, triangles.size).map(at => (triangles[at], looks.get(at)))
}

pub spec fn keep_material_order(parts: [Part], given: [Part], looks: [Look]) -> Bool {
  parts.size == given.size
    and every at, part in parts { keeps_material_order(part.spans, given[at].spans, looks) }
}

pub spec fn keeps_material_order(spans: [Span], given: [Span], looks: [Look]) -> Bool {
  opaque
  begin_in_same_order(materials_in(spans, looks), materials_in(given, looks))
}

spec fn begin_in_same_order(materials: [u32], given: [u32]) -> Bool {
  every a in given {
    every b in given {
      (first_use(a, materials) < first_use(b, materials))
        == (first_use(a, given) < first_use(b, given))
    }
  }
}

pub spec fn first_use(material: u32, materials: [u32]) -> Int {
  materials.find(material) else materials.size
}

pub spec fn kept_turns(runs: [Run], outcomes: [Outcome]) -> List<Turn> {
  turns_of(runs).filter(turn => is_kept(turn.part, outcomes))
}

pub spec fn is_kept(part: Int, outcomes: [Outcome]) -> Bool {
  outcomes.get(part)?.verdict is some(:no_gain | :order_sensitive)
}

pub spec fn are_all_kept(outcomes: [Outcome]) -> Bool {
  every outcome in outcomes { outcome.verdict is not :reordered }
}
