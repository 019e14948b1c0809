// Decides the order in which each part's triangles are drawn.
part proofs/reorder

import parallel
import ./cache { CacheSize, count_misses, misses_in }
import ./fans
import ./fast_fans { Plan, Seeds, are_by_rank, is_by_rank, label_at }
import ./jobs
import ./mesh { Triangle, are_in_range, keeps_apart }
import ./model {
  Look, Model, Part, Run, Span, Turn, add_span, drawn_by, draws_all, looks_in, material_of,
  materials_in, span_start, turns_of,
}
import ./orders
import ./ranks {
  Ranks, are_first_uses, looks_are_by_rank, rank_of, ranks_in, rise_by_rank, spans_by_rank,
}

pub table Verdict | text: Str {
  reordered       | "reordered"
  no_gain         | "kept, no gain"
  order_sensitive | "kept, order-sensitive"
}

pub data Outcome { verdict: Verdict, misses_before: Size, misses_after: Size }

// Returns what happened to each part.
pub fn reorder(edit model: Model, size: CacheSize) -> List<Outcome> {
  proved require model.is_well_formed()

  // Each part stays in its own place and keeps the rules, and nothing else changes but the runs.
  claim are_improved(model.parts, old model.parts, result, size)
  claim identical(model, Model { ..old model, parts: model.parts, runs: model.runs })

  // Each part first uses its materials in the order that it did.
  claim keep_material_order(model.parts, old model.parts, model.looks)

  // Every triangle is still drawn.
  claim draws_all(model.runs, model.parts)

  // The triangles of kept parts never change places with one another.
  claim kept_turns(model.runs, result) == kept_turns(old model.runs, result)
  claim if are_all_kept(result) { identical(model, old model) }

  outcomes = improve_parts(edit model, size)
  model.runs = gathered(model.runs, outcomes)
  outcomes
}

spec fn are_improved(parts: [Part], given: [Part], outcomes: [Outcome], size: Int) -> Bool {
  parts.size == given.size
    and outcomes.size == given.size
    and every at, part in parts { is_improved(part, given[at], outcomes[at], size) }
}

spec fn is_improved(part: Part, given: Part, outcome: Outcome, size: Int) -> Bool {
  // Only the triangles' order may change, and never that of an order-sensitive part.
  is_same_part = part == Part { ..given, triangles: part.triangles, spans: part.spans }
    and has_same_triangles(part.triangles, part.spans, given)
    and are_in_range(part.triangles, part.corner_count)
    and (outcome.verdict is :order_sensitive) == given.is_order_sensitive

  // The outcome has the real counts.
  is_counted = outcome.misses_before == misses_in(given.triangles, size)
    and outcome.misses_after == misses_in(part.triangles, size)

  // A new order is used only if it causes fewer misses, so no part is ever made worse.
  is_no_worse = if outcome.verdict is :reordered {
    outcome.misses_after < outcome.misses_before
  } else {
    part == given
  }

  is_same_part and is_counted and is_no_worse
}

spec fn keep_material_order(parts: [Part], given: [Part], looks: [Look]) -> Bool {
  parts.size == given.size
    and every at, part in parts { keeps_material_order(part.spans, given[at].spans, looks) }
}

spec fn keeps_material_order(spans: [Span], given: [Span], looks: [Look]) -> Bool {
  opaque
  begin_in_same_order(materials_in(spans, looks), materials_in(given, looks))
}

spec fn begin_in_same_order(materials: [u32], given: [u32]) -> Bool {
  every a in given {
    every b in given {
      (first_use(a, materials) < first_use(b, materials))
        == (first_use(a, given) < first_use(b, given))
    }
  }
}

spec fn first_use(material: u32, materials: [u32]) -> Int {
  materials.find(material) else materials.size
}

spec fn kept_turns(runs: [Run], outcomes: [Outcome]) -> List<Turn> {
  turns_of(runs).filter(turn => is_kept(turn.part, outcomes))
}

spec fn is_kept(part: Int, outcomes: [Outcome]) -> Bool {
  outcomes.get(part)?.verdict is some(:no_gain | :order_sensitive)
}

spec fn are_all_kept(outcomes: [Outcome]) -> Bool {
  every outcome in outcomes { outcome.verdict is not :reordered }
}

data Work { part: Part, outcome: Outcome = kept(:no_gain, 0) }

// Parts don't affect each other, so they run on all cores.
fn improve_parts(edit model: Model, size: CacheSize) -> List<Outcome> {
  proved require model.is_well_formed()
  claim are_improved(model.parts, old model.parts, result, size)
  claim keep_material_order(model.parts, old model.parts, model.looks)
  claim identical(model, Model { ..old model, parts: model.parts })

  sizes = model.parts.map(part => part.triangles.size)
  var work = List<Work>()
  for at, part in take model.parts.take() {
    invariant work.size == at and every i, job in work { job.part == (old model.parts)[i] }

    work.push(Work { part })
  }

  var all = jobs.largest_first(work, sizes)
  spec given = all.items
  all.items.parallel_each((done, edit job) => {
    invariant every at in 0..done {
      is_improved(all.items[at].part, given[at].part, all.items[at].outcome, size)
        and keeps_material_order(all.items[at].part.spans, given[at].part.spans, model.looks)
    }

    job.outcome = improve(edit job.part, model.looks, size)
  })

  var outcomes = List<Outcome>()
  finished = all.into_given_order()
  for at, Work { part, outcome } in take finished {
    invariant are_improved(model.parts, (old model.parts)[..at], outcomes, size)
    invariant keep_material_order(model.parts, (old model.parts)[..at], model.looks)

    outcomes.push(outcome)
    model.parts.push(part)
  }

  outcomes
}

// Joins a reordered part's runs where the first one was, so that a viewer draws it in one go. Runs
// with a material aren't joined to those without, because OBJ can't unset a material.
fn gathered(runs: [Run], outcomes: [Outcome]) -> List<Run> {
  claim every run in result { run.part < outcomes.size }
  claim every part in 0..outcomes.size { drawn_by(result, part) == drawn_by(runs, part) }
  claim kept_turns(result, outcomes) == kept_turns(runs, outcomes)
  claim if are_all_kept(outcomes) { result == runs }

  var joined = List<Run>(), places = Map<(Size, Bool), Size>()
  for at, run in runs {
    invariant every key, place in places { place < joined.size and joined[place].part == key.0 }
    invariant every one in joined { one.part < outcomes.size }
    invariant kept_runs(joined, outcomes) == kept_runs(runs[..at], outcomes)

    place = if outcomes[run.part].verdict is :reordered {
      places.get_or_insert((run.part, run.has_material), joined.size)
    } else {
      joined.size
    }

    if place == joined.size { joined.push(run) } else { joined[place].size += run.size }
  }

  proof kept_turns_follow_runs(runs, outcomes)
  proof kept_turns_follow_runs(joined, outcomes)
  joined
}

// Each core that fills stars has to read all the triangles, so only a huge part gets several.
const min_share = 1 << 20
const max_shares = 4

// Puts a part's triangles in fans, if that's allowed and causes fewer misses.
fn improve(edit part: Part, looks: [Look], size: CacheSize) -> Outcome {
  proved require part.is_well_formed(looks)
  claim is_improved(part, old part, result, size)
  claim keeps_material_order(part.spans, old part.spans, looks)

  if part.is_order_sensitive {
    return kept(:order_sensitive, count_misses(part.triangles, part.corner_count, size))
  }

  ranks = Ranks(part.spans, looks)

  // Stars are large, so they're wasted on triangles that share few corners. Nor do they keep a
  // triangle's look, which has to follow from its material.
  by_rank = spans_by_rank(part.spans, ranks)
  if fast_fans.can_order(part.triangles.size, part.corner_count)
      and part.corner_count <= 3 * part.triangles.size / 2 + 4
      and by_rank is some((spans, seeds)) {
    shares = (part.triangles.size / min_share).clamp(1, max_shares)
    rank_of_each: ProofOnly<List<u32>> = proof_only(ranks_in(part.spans, ranks))
    proof ranks_keep_apart(part, ranks)
    (plan, before) = parallel.both_complete(
      () => Plan(part.triangles, part.corner_count, seeds, rank_of_each, size, shares),
      () => count_misses(part.triangles, part.corner_count, size),
    )

    if plan.misses >= before { return kept(:no_gain, before) }
    proof looks_follow(plan.order, looks_in(spans), part.triangles, looks_in(part.spans), ranks)
    proof sorting_keeps_material_order(spans, part.spans, ranks)
    plan.write(edit part.triangles)
    part.spans = spans
    return Outcome { verdict: :reordered, misses_before: before, misses_after: plan.misses }
  }

  before = count_misses(part.triangles, part.corner_count, size)
  (triangles, spans) = in_plain_fans(part, ranks, size)
  after = count_misses(triangles, part.corner_count, size)
  if after >= before { return kept(:no_gain, before) }

  // The prover doesn't need this, but it's why the materials keep their order.
  proof sorting_keeps_material_order(spans, part.spans, ranks)
  part.triangles = triangles
  part.spans = spans
  Outcome { verdict: :reordered, misses_before: before, misses_after: after }
}

fn kept(verdict: Verdict, misses: Size) -> Outcome {
  Outcome { verdict, misses_before: misses, misses_after: misses }
}

fn in_plain_fans(part: Part, ranks: Ranks, size: CacheSize) -> (List<Triangle>, List<Span>) {
  proved require looks_in(part.spans).size == part.triangles.size
  claim has_same_triangles(result.0, result.1, part)
  claim every triangle in result.0 { part.triangles.has(triangle) }
  claim is_permutation(looks_in(result.1), looks_in(part.spans))
    and looks_are_by_rank(result.1, ranks)

  // A viewer draws one material at a time. Materials share no corners, so this splits no fan.
  look_of = each_look(part.spans)
  var order = fans.in_fans(part.triangles, part.corner_count, size)
  if part.spans.size > 1 {
    keys = look_of.map(look => ranks.of(look))
    order.sort_by_int(at => keys[at])
  }

  prove every index: u32 { order.count_of(index) == Int(index < part.triangles.size) }

  var spans = List<Span>()
  for done, at in order {
    invariant looks_in(spans).size == done
      and every i, look in looks_in(spans) { look_of.get(order[i]) == look }

    add_span(edit spans, Span { look: look_of[at], size: 1 })
  }

  triangles = order.map(at => part.triangles[at])
  proof picked_by_index(looks_in(spans), look_of, order)
  proof picked_by_index(
    with_looks(triangles, looks_in(spans)),
    with_looks(part.triangles, look_of),
    order,
  )
  (triangles, spans)
}

// The look of each triangle.
fn each_look(spans: [Span]) -> List<u32> {
  claim result == looks_in(spans)

  var looks = List<u32>()
  for span in spans { looks.grow_by(span.size, span.look) }

  looks
}

// Whether these are the part's triangles in some order, each with the look that it had.
spec fn has_same_triangles(triangles: [Triangle], spans: [Span], part: Part) -> Bool {
  triangles.size == part.triangles.size
    and looks_in(spans).size == triangles.size
    and is_permutation(
      with_looks(triangles, looks_in(spans)),
      with_looks(part.triangles, looks_in(part.spans)),
    )
}

spec fn with_looks(triangles: [Triangle], looks: [u32]) -> List<(Triangle, u32?)> {
  range_list(0, triangles.size).map(at => (triangles[at], looks.get(at)))
}
