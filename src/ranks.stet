// Ranks a part's materials, and sorts its spans by rank.
part proofs/ranks

import ./fast_fans { Seeds, are_by_rank }
import ./model { Look, Span, add_span, looks_in, material_of, materials_in, span_start }
import ./orders

// A new order has a part's materials by rank. A material's rank is the index of the part's first
// triangle that has it, so it doesn't depend on the other parts.
pub type Ranks { pub readonly looks: [Look], pub readonly by_material: Map<u32, u32> }

pub fn Ranks.new(spans: [Span], looks: [Look]) -> Ranks {
  require spans.all(span => span.size > 0)
  claim result.looks == looks and are_first_uses(result.by_material, materials_in(spans, looks))

  var by_material = Map<u32, u32>(), start = u32(0)
  for at, span in spans {
    invariant start == span_start(spans, at)
    invariant are_first_uses(by_material, materials_in(spans[..at], looks))

    _ = by_material.get_or_insert(looks[span.look].material, start)
    start += span.size
  }

  Ranks { looks, by_material }
}

pub inline fn Ranks.of(self, look: u32) -> u32 { @by_material[@looks[look].material] }

// Returns a span for each material, in order, and where to find their triangles. Returns none if a
// material has more than one look.
pub fn spans_by_rank(spans: [Span], ranks: Ranks) -> (List<Span>, List<Seeds>)? {
  claim if result is some((joined, seeds)) {
    is_permutation(looks_in(joined), looks_in(spans))
      and rise_by_rank(looks_in(joined), ranks)
      and are_by_rank(seeds, ranks_in(spans, ranks))
  }

  var order = List.filled_by(spans.size, at => at)
  keys = spans.map(span => ranks.of(span.look))
  order.sort_by_int(at => keys[at])
  sorted = order.map(at => spans[at])
  proof orders.picks_each_once(sorted, spans, order)
  proof looks_move_with_spans(sorted, spans)
  joined = try joined_spans(sorted, ranks)
  (joined, seeds_for(joined, spans, order, ranks))
}

// Joins the spans that have one material, or returns none if their looks differ.
fn joined_spans(sorted: [Span], ranks: Ranks) -> List<Span>? {
  proved require every at in 1..sorted.size {
    rank_of(sorted[at - 1].look, ranks) <= rank_of(sorted[at].look, ranks)
  }

  claim if result is some(joined) {
    looks_in(joined) == looks_in(sorted) and rise_by_rank(looks_in(joined), ranks)
  }

  var joined = List<Span>()
  for at, span in sorted {
    invariant looks_in(joined) == looks_in(sorted[..at])
      and joined.last()?.look == sorted[..at].last()?.look
    invariant every look in looks_in(joined) {
      at > 0 and may_precede(look, sorted[at - 1].look, ranks)
    }

    if joined.last() is some(last)
        and last.look != span.look
        and ranks.of(last.look) == ranks.of(span.look) {
      return none
    }

    add_span(edit joined, span)
  }

  joined
}

// A range for each span, in `order`. Its total counts up to the end of its joined span.
fn seeds_for(joined: [Span], spans: [Span], order: [Int], ranks: Ranks) -> List<Seeds> {
  proved require every i in 1..order.size {
    rank_in(spans, order[i - 1], ranks) <= rank_in(spans, order[i], ranks)
  }

  claim are_by_rank(result, ranks_in(spans, ranks))

  var starts: List<u32> = [0]
  for at, span in spans {
    invariant starts.size == at + 1 and every i, start in starts { start == span_start(spans, i) }

    starts.push(starts[at] + span.size)
  }

  var seeds = List<Seeds>(), begun = 0, total = u32(0)
  for i, at in order {
    invariant i == 0 or seeds[i - 1].rank == rank_in(spans, order[i - 1], ranks)

    if joined[..begun].last()?.look != spans[at].look {
      total += joined[begun].size
      begun += 1
    }

    proof model.span_has_its_look(spans, at)
    seeds.push(Seeds {
      start: starts[at],
      end: starts[at + 1],
      total,
      rank: proof_only(rank_of(spans[at].look, ranks)),
    })
  }

  seeds
}

pub spec fn rank_of(look: u32, ranks: Ranks) -> u32 {
  ranks.by_material.get(material_of(look, ranks.looks)) else 0
}

// The rank of each triangle.
pub spec fn ranks_in(spans: [Span], ranks: Ranks) -> List<u32> {
  looks_in(spans).map(look => rank_of(look, ranks))
}

pub spec fn are_first_uses(by_material: Map<u32, u32>, materials: [u32]) -> Bool {
  (every material, first in by_material { materials.get(first) == material })
    and every at, material in materials { by_material.get(material) is some(first) and first <= at }
}

pub spec fn looks_are_by_rank(spans: [Span], ranks: Ranks) -> Bool {
  every j, later in looks_in(spans) {
    every i in 0..j { rank_of(looks_in(spans)[i], ranks) <= rank_of(later, ranks) }
  }
}

// Whether the looks are sorted by rank, and no material has two.
pub spec fn rise_by_rank(in_order: [u32], ranks: Ranks) -> Bool {
  every j, later in in_order {
    every i in 0..j { may_precede(in_order[i], later, ranks) }
  }
}

spec fn may_precede(look: u32, later: u32, ranks: Ranks) -> Bool {
  look == later or rank_of(look, ranks) < rank_of(later, ranks)
}
