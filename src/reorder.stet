// Decides the order in which each part's triangles are drawn.
part proofs/reorder

import parallel
import ./cache { CacheSize, count_misses, misses_in }
import ./fans
import ./fast_fans { Plan, Seeds, are_by_material, is_by_material, label_at }
import ./jobs
import ./mesh { Triangle }
import ./model {
  Look, Model, Part, Run, Span, keeps_materials_apart, looks_in, material_of, materials_in,
  span_start,
}
import ./orders

pub table Verdict | text: Str {
  reordered       | "reordered"
  no_gain         | "kept, no gain"
  order_sensitive | "kept, order-sensitive"
}

pub data Outcome { verdict: Verdict, misses_before: Size, misses_after: Size }

// Returns what happened to each part.
pub fn reorder(edit model: Model, size: CacheSize) -> List<Outcome> {
  proved require model.is_well_formed()

  outcomes = improve_parts(edit model, size)
  model.runs = gathered(model.runs, model.parts)
  outcomes
}

data Work { part: Part, outcome: Outcome = kept(:no_gain, 0) }

// Parts don't affect each other, so they run on all cores.
fn improve_parts(edit model: Model, size: CacheSize) -> List<Outcome> {
  proved require model.is_well_formed()

  sizes = model.parts.map(part => part.triangles.size)
  var work = List<Work>()
  for at, part in take model.parts.take() {
    invariant work.size == at and every i, job in work { job.part == (old model.parts)[i] }

    work.push(Work { part })
  }

  var all = jobs.largest_first(work, sizes)
  spec given = all.items
  all.items.parallel_each((done, edit job) => {
    invariant all.items.size == given.size
      and every at in done..given.size { all.items[at] == given[at] }

    job.outcome = improve(edit job.part, model.looks, size)
  })

  var outcomes = List<Outcome>()
  for Work { part, outcome } in take all.into_given_order() {
    outcomes.push(outcome)
    model.parts.push(part)
  }

  outcomes
}

// Joins a scattered part's runs where the first one was, so that a viewer draws it in one go.
// - Order-sensitive runs aren't joined, because one mark can cover several parts that alternate.
// - Runs with a material aren't joined to those without, because OBJ can't unset a material.
fn gathered(runs: [Run], parts: [Part]) -> List<Run> {
  var joined = List<Run>(), places = Map<(Size, Bool), Size>()
  for run in runs {
    place = if parts[run.part].is_order_sensitive {
      joined.size
    } else {
      places.get_or_insert((run.part, run.has_material), joined.size)
    }

    if place == joined.size { joined.push(run) } else { joined[place].size += run.size }
  }

  joined
}

// Each core that fills stars has to read all the triangles, so only a huge part gets several.
const min_share = 1 << 20
const max_shares = 4

// Puts a part's triangles in fans, if that's allowed and causes fewer misses.
fn improve(edit part: Part, looks: [Look], size: CacheSize) -> Outcome {
  proved require part.is_well_formed(looks)

  // Only the triangles' order may change, and never that of an order-sensitive part.
  claim part == Part { ..old part, triangles: part.triangles, spans: part.spans }
  claim has_same_triangles(part.triangles, part.spans, old part)
  claim if part.is_order_sensitive { part == old part }

  // The outcome has the real counts.
  claim result.misses_before == misses_in(old part.triangles, size)
  claim result.misses_after == misses_in(part.triangles, size)

  // A new order is used only if it causes fewer misses, so no part is ever made worse.
  claim if result.verdict is :reordered {
    result.misses_after < result.misses_before
  } else {
    part == old part
  }

  claim result.misses_after <= result.misses_before

  if part.is_order_sensitive {
    return kept(:order_sensitive, count_misses(part.triangles, part.corner_count, size))
  }

  // Stars are large, so they're wasted on triangles that share few corners. Nor do they keep a
  // triangle's look, which has to follow from its material.
  by_material = spans_by_material(part.spans, looks)
  if fast_fans.can_order(part.triangles.size, part.corner_count)
      and part.corner_count <= 3 * part.triangles.size / 2 + 4
      and by_material is some((spans, seeds)) {
    shares = (part.triangles.size / min_share).clamp(1, max_shares)
    materials: ProofOnly<List<u32>> = proof_only(materials_in(part.spans, looks))
    (plan, before) = parallel.both_complete(
      () => Plan(part.triangles, part.corner_count, seeds, materials, size, shares),
      () => count_misses(part.triangles, part.corner_count, size),
    )

    if plan.misses >= before { return kept(:no_gain, before) }
    proof looks_follow(plan.order, looks_in(spans), part.triangles, looks_in(part.spans), looks)
    plan.write(edit part.triangles)
    part.spans = spans
    return Outcome { verdict: :reordered, misses_before: before, misses_after: plan.misses }
  }

  before = count_misses(part.triangles, part.corner_count, size)
  (triangles, spans) = in_plain_fans(part, looks, size)
  after = count_misses(triangles, part.corner_count, size)
  if after >= before { return kept(:no_gain, before) }
  part.triangles = triangles
  part.spans = spans
  Outcome { verdict: :reordered, misses_before: before, misses_after: after }
}

fn kept(verdict: Verdict, misses: Size) -> Outcome {
  Outcome { verdict, misses_before: misses, misses_after: misses }
}

// Returns a span for each material, in order, and where to find their triangles. Returns none if a
// material has more than one look.
fn spans_by_material(spans: [Span], looks: [Look]) -> (List<Span>, List<Seeds>)? {
  claim if result is some((joined, seeds)) {
    is_permutation(looks_in(joined), looks_in(spans))
      and rise_by_material(looks_in(joined), looks)
      and are_by_material(seeds, materials_in(spans, looks))
  }

  var order = List.filled_by(spans.size, at => at)
  prove order == range_list(0, spans.size)
  proof orders.counts_of_range(spans.size)
  order.sort_by_int(at => looks[spans[at].look].material)
  sorted = order.map(at => spans[at])
  proof orders.picks_each_once(sorted, spans, order)
  proof looks_move_with_spans(sorted, spans)
  joined = try joined_spans(sorted, looks)
  (joined, seeds_for(joined, spans, order, looks))
}

// Joins the spans that have one material, or returns none if their looks differ.
fn joined_spans(sorted: [Span], looks: [Look]) -> List<Span>? {
  proved require every at in 1..sorted.size {
    material_of(sorted[at - 1].look, looks) <= material_of(sorted[at].look, looks)
  }

  claim if result is some(joined) {
    looks_in(joined) == looks_in(sorted) and rise_by_material(looks_in(joined), looks)
  }

  var joined = List<Span>()
  for at, span in sorted {
    invariant looks_in(joined) == looks_in(sorted[..at])
      and joined.last()?.look == sorted[..at].last()?.look
    invariant rise_by_material(looks_in(joined), looks)
    invariant every look in looks_in(joined) {
      at > 0 and may_precede(look, sorted[at - 1].look, looks)
    }

    if joined.last() is some(last)
        and last.look != span.look
        and looks[last.look].material == looks[span.look].material {
      return none
    }

    add_span(edit joined, span)
  }

  joined
}

inline fn add_span(edit spans: List<Span>, span: Span) {
  claim looks_in(spans) == looks_in(old spans) + model.repeated(span.look, span.size)
  claim spans.last()?.look == span.look

  if spans.last()?.look != span.look { spans.push(Span { look: span.look, size: 0 }) }
  spans[spans.size - 1].size += span.size
}

// A range for each span, in `order`. Its total counts up to the end of its joined span.
fn seeds_for(joined: [Span], spans: [Span], order: [Int], looks: [Look]) -> List<Seeds> {
  proved require every i in 1..order.size {
    material_in(spans, order[i - 1], looks) <= material_in(spans, order[i], looks)
  }

  claim are_by_material(result, materials_in(spans, looks))

  var starts: List<u32> = [0]
  for at, span in spans {
    invariant starts.size == at + 1 and every i, start in starts { start == span_start(spans, i) }

    starts.push(starts[at] + span.size)
  }

  var seeds = List<Seeds>(), begun = 0, total = u32(0)
  for i, at in order {
    invariant seeds.size == i and are_by_material(seeds, materials_in(spans, looks))
    invariant i == 0 or seeds[i - 1].material == material_in(spans, order[i - 1], looks)

    if joined[..begun].last()?.look != spans[at].look {
      total += joined[begun].size
      begun += 1
    }

    proof model.span_has_its_look(spans, at)
    seeds.push(Seeds {
      start: starts[at],
      end: starts[at + 1],
      total,
      material: proof_only(material_of(spans[at].look, looks)),
    })
  }

  seeds
}

fn in_plain_fans(part: Part, looks: [Look], size: CacheSize) -> (List<Triangle>, List<Span>) {
  proved require looks_in(part.spans).size == part.triangles.size
  claim has_same_triangles(result.0, result.1, part)

  // A viewer draws one material at a time. Materials share no corners, so this splits no fan.
  look_of = each_look(part.spans)
  var order = fans.in_fans(part.triangles, part.corner_count, size)
  if part.spans.size > 1 { order.sort_by_int(at => looks[look_of[at]].material) }
  prove every index: u32 { order.count_of(index) == Int(index < part.triangles.size) }

  var spans = List<Span>()
  for done, at in order {
    invariant looks_in(spans).size == done
      and every i, look in looks_in(spans) { look_of.get(order[i]) == look }

    add_span(edit spans, Span { look: look_of[at], size: 1 })
  }

  triangles = order.map(at => part.triangles[at])
  proof picked_by_index(
    with_looks(triangles, looks_in(spans)),
    with_looks(part.triangles, look_of),
    order,
  )
  (triangles, spans)
}

// The look of each triangle.
fn each_look(spans: [Span]) -> List<u32> {
  claim result == looks_in(spans)

  var looks = List<u32>()
  for at, span in spans {
    invariant looks == looks_in(spans[..at])

    looks.grow_by(span.size, span.look)
  }

  looks
}

// Whether these are the part's triangles in some order, each with the look that it had.
spec fn has_same_triangles(triangles: [Triangle], spans: [Span], part: Part) -> Bool {
  triangles.size == part.triangles.size
    and looks_in(spans).size == triangles.size
    and is_permutation(
      with_looks(triangles, looks_in(spans)),
      with_looks(part.triangles, looks_in(part.spans)),
    )
}

spec fn with_looks(triangles: [Triangle], looks: [u32]) -> List<(Triangle, u32?)> {
  range_list(0, triangles.size).map(at => (triangles[at], looks.get(at)))
}
