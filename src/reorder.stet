// Decides the order in which each part's triangles are drawn.
import parallel
import ./cache { CacheSize, count_misses, misses_in }
import ./fans
import ./fast_fans { Plan, Seeds }
import ./jobs
import ./mesh { Triangle }
import ./model { Look, Model, Part, Run, Span }

pub table Verdict | text: Str {
  reordered       | "reordered"
  no_gain         | "kept, no gain"
  order_sensitive | "kept, order-sensitive"
}

pub data Outcome { verdict: Verdict, misses_before: Size, misses_after: Size }

// Returns what happened to each part.
pub fn reorder(edit model: Model, size: CacheSize) -> List<Outcome> {
  proved require model.is_well_formed()

  outcomes = improve_parts(edit model, size)
  model.runs = gathered(model.runs, model.parts)
  outcomes
}

data Work { part: Part, outcome: Outcome = kept(:no_gain, 0) }

// Parts don't affect each other, so they run on all cores.
fn improve_parts(edit model: Model, size: CacheSize) -> List<Outcome> {
  proved require model.is_well_formed()

  sizes = model.parts.map(part => part.triangles.size)
  var work = List<Work>()
  for at, part in take model.parts.take() {
    invariant work.size == at and every i, job in work { job.part == (old model.parts)[i] }

    work.push(Work { part })
  }

  var all = jobs.largest_first(work, sizes)
  spec given = all.items
  all.items.parallel_each((done, edit job) => {
    invariant all.items.size == given.size
      and every at in done..given.size { all.items[at] == given[at] }

    job.outcome = improve(edit job.part, model.looks, size)
  })

  var outcomes = List<Outcome>()
  for Work { part, outcome } in take all.into_given_order() {
    outcomes.push(outcome)
    model.parts.push(part)
  }

  outcomes
}

// Joins a scattered part's runs where the first one was, so that a viewer draws it in one go.
// - Order-sensitive runs aren't joined, because one mark can cover several parts that alternate.
// - Runs with a material aren't joined to those without, because OBJ can't unset a material.
fn gathered(runs: [Run], parts: [Part]) -> List<Run> {
  var joined = List<Run>(), places = Map<(Size, Bool), Size>()
  for run in runs {
    place = if parts[run.part].is_order_sensitive {
      joined.size
    } else {
      places.get_or_insert((run.part, run.has_material), joined.size)
    }

    if place == joined.size { joined.push(run) } else { joined[place].size += run.size }
  }

  joined
}

// Each core that fills stars has to read all the triangles, so only a huge part gets several.
const min_share = 1 << 20
const max_shares = 4

// Puts a part's triangles in fans, if that's allowed and causes fewer misses.
fn improve(edit part: Part, looks: [Look], size: CacheSize) -> Outcome {
  proved require part.is_well_formed(looks)

  // Only the triangles' order may change, and never that of an order-sensitive part.
  claim part == Part { ..old part, triangles: part.triangles, spans: part.spans }
  tested claim if not materials_share_a_corner(old part, looks) {
    is_permutation(with_looks(part), with_looks(old part))
  }

  claim if part.is_order_sensitive { part == old part }

  // The outcome has the real counts.
  claim result.misses_before == misses_in(old part.triangles, size)
  claim result.misses_after == misses_in(part.triangles, size)

  // A new order is used only if it causes fewer misses, so no part is ever made worse.
  claim if result.verdict is :reordered {
    result.misses_after < result.misses_before
  } else {
    part == old part
  }

  claim result.misses_after <= result.misses_before

  if part.is_order_sensitive {
    return kept(:order_sensitive, count_misses(part.triangles, part.corner_count, size))
  }

  // Stars are large, so they're wasted on triangles that share few corners. Nor do they keep a
  // triangle's look, which has to follow from its material.
  by_material = spans_by_material(part.spans, looks)
  if fast_fans.can_order(part.triangles.size, part.corner_count)
      and part.corner_count <= 3 * part.triangles.size / 2 + 4
      and by_material is some((spans, seeds)) {
    shares = (part.triangles.size / min_share).clamp(1, max_shares)
    (plan, before) = parallel.both_complete(
      () => Plan(part.triangles, part.corner_count, seeds, size, shares),
      () => count_misses(part.triangles, part.corner_count, size),
    )

    if plan.misses >= before { return kept(:no_gain, before) }
    plan.write(edit part.triangles)
    part.spans = spans
    return Outcome { verdict: :reordered, misses_before: before, misses_after: plan.misses }
  }

  before = count_misses(part.triangles, part.corner_count, size)
  (triangles, spans) = in_plain_fans(part, looks, size)
  after = count_misses(triangles, part.corner_count, size)
  if after >= before { return kept(:no_gain, before) }
  part.triangles = triangles
  part.spans = spans
  Outcome { verdict: :reordered, misses_before: before, misses_after: after }
}

fn kept(verdict: Verdict, misses: Size) -> Outcome {
  Outcome { verdict, misses_before: misses, misses_after: misses }
}

// Returns a span for each material, in order, and where to find their triangles. Returns none if a
// material has more than one look.
fn spans_by_material(spans: [Span], looks: [Look]) -> (List<Span>, List<Seeds>)? {
  var starts = List<u32>(), total = u32(0)
  for span in spans {
    starts.push(total)
    total += span.size
  }

  var order = List.filled_by(spans.size, at => u32(at))
  order.sort_by_int(at => looks[spans[at].look].material)
  var joined = List<Span>(), seeds = List<Seeds>(), done = u32(0)
  for group in order.chunks_by(at => looks[spans[at].look].material) {
    look = spans[group[0]].look
    if group.any(at => spans[at].look != look) { return none }
    size = u32(group.sum(at => Int(spans[at].size)))
    done += size
    joined.push(Span { look, size })
    for at in group {
      seeds.push(Seeds { start: starts[at], end: starts[at] + spans[at].size, total: done })
    }
  }

  (joined, seeds)
}

fn in_plain_fans(part: Part, looks: [Look], size: CacheSize) -> (List<Triangle>, List<Span>) {
  // A viewer draws one material at a time. Materials share no corners, so this splits no fan.
  look_of = each_look(part.spans)
  var order = fans.in_fans(part.triangles, part.corner_count, size)
  if part.spans.size > 1 { order.sort_by_int(at => looks[look_of[at]].material) }

  var spans = List<Span>()
  for at in order {
    if spans.last()?.look != look_of[at] { spans.push(Span { look: look_of[at], size: 0 }) }
    spans[spans.size - 1].size += 1
  }

  (order.map(at => part.triangles[at]), spans)
}

// The look of each triangle.
fn each_look(spans: [Span]) -> List<u32> {
  var looks = List<u32>()
  for span in spans { looks.grow_by(span.size, span.look) }
  looks
}

spec fn with_looks(part: Part) -> List<(Triangle, u32)> {
  looks = each_look(part.spans)
  List.filled_by(part.triangles.size, at => (part.triangles[at], looks[at]))
}

// corners.stet never numbers a part like this. The fast walk relies on that, as it gives a whole
// connected piece the look of its first triangle.
spec fn materials_share_a_corner(part: Part, looks: [Look]) -> Bool {
  uses = with_looks(part).flat_map(((triangle, look)) => {
    triangle.corners.map(corner => (corner, looks.get(look)?.material))
  })

  Set.of(uses).size > Set.of(uses.map(use => use.0)).size
}
