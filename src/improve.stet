// Finds a new order for one part's triangles, and uses it if it causes fewer misses.
part proofs/improve

import parallel
import ./cache { CacheSize, count_misses, misses_in }
import ./fans
import ./fast_fans { Plan, is_by_rank, label_at }
import ./mesh { Triangle, are_in_range, keeps_apart }
import ./model { Look, Part, Span, add_span, looks_in, materials_in }
import ./orders
import ./ranks {
  Ranks, are_first_uses, looks_are_by_rank, rank_of, ranks_in, rise_by_rank, spans_by_rank,
}
import ./reorder_rules {
  Outcome, Verdict, first_use, has_same_triangles, is_improved, keeps_material_order, with_looks,
}

// Puts a part's triangles in fans, if that's allowed and causes fewer misses.
pub fn improve(edit part: Part, looks: [Look], size: CacheSize) -> Outcome {
  proved require part.is_well_formed(looks)
  claim is_improved(part, old part, result, size)
  claim keeps_material_order(part.spans, old part.spans, looks)

  if part.is_order_sensitive {
    return kept(:order_sensitive, count_misses(part.triangles, part.corner_count, size))
  }

  (proposal, before) = parallel.both_complete(
    () => propose(part, looks, size),
    () => count_misses(part.triangles, part.corner_count, size),
  )

  after = proposal.misses
  if after >= before { return kept(:no_gain, before) }
  proposal.apply(edit part)
  Outcome { verdict: :reordered, misses_before: before, misses_after: after }
}

fn kept(verdict: Verdict, misses: Size) -> Outcome {
  Outcome { verdict, misses_before: misses, misses_after: misses }
}

// A new order for a part, and the misses that it would cause.
data Proposal { order: Order, spans: List<Span>, misses: Size }

// The fast walk only plans its order, which is written over the old one if it's used.
type Order = planned(Plan) | listed(List<Triangle>)

fn Proposal.apply(take self, edit part: Part) {
  claim part == Part { ..old part, triangles: @triangles(), spans: @spans }

  match take @order {
    :planned(plan) => plan.write(edit part.triangles)
    :listed(triangles) => part.triangles = triangles
  }

  part.spans = take @spans
}

// Chooses between the two walks, which find the same order.
fn propose(part: Part, looks: [Look], size: CacheSize) -> Proposal {
  proved require part.is_well_formed(looks)
  claim result.reorders(part, size) and keeps_material_order(result.spans, part.spans, looks)

  ranks = Ranks(part.spans, looks)
  proposal = by_fast_walk(part, ranks, size) else by_plain_walk(part, ranks, size)
  proof sorting_keeps_material_order(proposal.spans, part.spans, ranks)
  proposal
}

// Each core that fills stars has to read all the triangles, so only a huge part gets several.
const min_share = 1 << 20
const max_shares = 4

// Returns none if the part doesn't suit this walk.
fn by_fast_walk(part: Part, ranks: Ranks, size: CacheSize) -> Proposal? {
  proved require part.is_well_formed(ranks.looks)
  claim if result is some(proposal) {
    proposal.reorders(part, size) and are_sorted(proposal.spans, part.spans, ranks)
  }

  if not fast_fans.can_order(part.triangles.size, part.corner_count) { return none }

  // Stars are large, so they're wasted on triangles that share few corners. Nor do they keep a
  // triangle's look, which has to follow from its material.
  if part.corner_count > 3 * part.triangles.size / 2 + 4 { return none }
  (spans, seeds) = try spans_by_rank(part.spans, ranks)

  shares = (part.triangles.size / min_share).clamp(1, max_shares)
  rank_of_each: ProofOnly<List<u32>> = proof_only(ranks_in(part.spans, ranks))
  proof ranks_keep_apart(part, ranks)
  plan = Plan(part.triangles, part.corner_count, seeds, rank_of_each, size, shares)
  proof looks_follow(plan.order, looks_in(spans), part.triangles, looks_in(part.spans), ranks)
  misses = plan.misses
  Proposal { order: :planned(plan), spans, misses }
}

fn by_plain_walk(part: Part, ranks: Ranks, size: CacheSize) -> Proposal {
  proved require part.is_well_formed(ranks.looks)
  claim result.reorders(part, size) and are_sorted(result.spans, part.spans, ranks)

  // A viewer draws one material at a time. Materials share no corners, so this splits no fan.
  look_of = each_look(part.spans)
  var order = fans.in_fans(part.triangles, part.corner_count, size)
  if part.spans.size > 1 {
    keys = look_of.map(look => ranks.of(look))
    order.sort_by_int(at => keys[at])
  }

  prove every index: u32 { order.count_of(index) == Int(index < part.triangles.size) }

  var spans = List<Span>()
  for done, at in order {
    invariant looks_in(spans).size == done
      and every i, look in looks_in(spans) { look_of.get(order[i]) == look }

    add_span(edit spans, Span { look: look_of[at], size: 1 })
  }

  triangles = order.map(at => part.triangles[at])
  proof picked_by_index(looks_in(spans), look_of, order)
  proof picked_by_index(
    with_looks(triangles, looks_in(spans)),
    with_looks(part.triangles, look_of),
    order,
  )

  misses = count_misses(triangles, part.corner_count, size)
  Proposal { order: :listed(triangles), spans, misses }
}

// The look of each triangle.
fn each_look(spans: [Span]) -> List<u32> {
  claim result == looks_in(spans)

  var looks = List<u32>()
  for span in spans { looks.grow_by(span.size, span.look) }

  looks
}
