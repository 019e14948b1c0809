part of reorder

// Whether the looks are sorted by material, and no material has two.
spec fn rise_by_material(in_order: [u32], looks: [Look]) -> Bool {
  every j, later in in_order {
    every i in 0..j { may_precede(in_order[i], later, looks) }
  }
}

spec fn may_precede(look: u32, later: u32, looks: [Look]) -> Bool {
  look == later or material_of(look, looks) < material_of(later, looks)
}

proof fn looks_move_with_spans(sorted: [Span], spans: [Span]) {
  require is_permutation(sorted, spans)
  claim is_permutation(looks_in(sorted), looks_in(spans))

  prove every look: u32 {
    looks_in(sorted).count_of(look) == looks_in(spans).count_of(look)
  } by {
    count_of_look(sorted, look)
  }
}

spec fn size_with(span: Span, look: u32) -> Int {
  model.repeated(span.look, span.size).count_of(look)
}

proof fn count_of_look(spans: [Span], look: u32) {
  claim looks_in(spans).count_of(look) == spans.sum(span => size_with(span, look))
}

// A triangle's look follows from its first corner. The new order's looks and the new spans' are
// then the same looks, both sorted, so they're the same list.
proof fn looks_follow(
  order: [Triangle],
  new_looks: [u32],
  triangles: [Triangle],
  old_looks: [u32],
  looks: [Look],
) {
  spec materials = old_looks.map(look => material_of(look, looks))

  require keeps_materials_apart(triangles, materials)
  require is_permutation(order, triangles), is_by_material(order, triangles, materials)
  require is_permutation(new_looks, old_looks), rise_by_material(new_looks, looks)

  claim is_permutation(with_looks(order, new_looks), with_looks(triangles, old_looks))

  prove every a in old_looks {
    every b in old_looks { a == b or material_of(a, looks) != material_of(b, looks) }
  }

  prove every at, triangle in triangles {
    look_for(triangle, triangles, old_looks) == old_looks[at]
      and label_at(triangle.corners[0], triangles, materials) == material_of(old_looks[at], looks)
  }

  followed = order.map(triangle => look_for(triangle, triangles, old_looks))

  sorted_looks_agree(followed, new_looks, looks)
  pairs_move_together(order, triangles, old_looks)
}

spec fn look_for(triangle: Triangle, triangles: [Triangle], looks: [u32]) -> u32 {
  label_at(triangle.corners[0], triangles, looks)
}

proof fn sorted_looks_agree(a: [u32], b: [u32], looks: [Look]) {
  require is_permutation(a, b), rise_by_material(b, looks)
  require every j, later in a {
    every i in 0..j { material_of(a[i], looks) <= material_of(later, looks) }
  }

  claim a == b

  permutation_sorted(a, b, (x, y) => material_of(x, looks) < material_of(y, looks))
}

proof fn pairs_move_together(order: [Triangle], triangles: [Triangle], looks: [u32]) {
  spec followed = order.map(triangle => look_for(triangle, triangles, looks))

  require is_permutation(order, triangles),
    triangles.map(triangle => look_for(triangle, triangles, looks)) == looks

  claim is_permutation(with_looks(order, followed), with_looks(triangles, looks))

  prove with_looks(order, followed)
    == order.map(one => (one, some(look_for(one, triangles, looks))))
  prove with_looks(triangles, looks)
    == triangles.map(one => (one, some(look_for(one, triangles, looks))))
}

proof fn picked_by_index<T: Exact>(picked: [T], items: [T], order: [u32]) {
  require items.size <= 1 << 32,
    every index: u32 { order.count_of(index) == Int(index < items.size) }
  require picked.size == order.size,
    every i, at in order { at < items.size and identical(picked[i], items[at]) }
  claim is_permutation(picked, items) and picked.size == items.size

  indexes = order.map(at => Int(at))

  orders.picks_each_once(picked, items, indexes)
}

spec fn material_in(spans: [Span], at: Int, looks: [Look]) -> u32 {
  if 0 <= at < spans.size { material_of(spans[at].look, looks) } else { 0 }
}

spec fn kept_runs(runs: [Run], outcomes: [Outcome]) -> List<Run> {
  runs.filter(run => is_kept(run.part, outcomes))
}

// Which triangles the kept parts draw, and in what sequence, depends only on their own runs.
proof fn kept_turns_follow_runs(runs: [Run], outcomes: [Outcome]) {
  claim kept_turns(runs, outcomes) == turns_of(kept_runs(runs, outcomes))
  claim every part: Int {
    if is_kept(part, outcomes) {
      drawn_by(kept_runs(runs, outcomes), part) == drawn_by(runs, part)
    }
  }

  if runs.last() is some(last) {
    kept_turns_follow_runs(runs[..runs.size - 1], outcomes)
    start = drawn_by(runs[..runs.size - 1], last.part)
    added = model.turns(last.part, start, start + last.size)
    prove added.filter(turn => is_kept(turn.part, outcomes))
      == if is_kept(last.part, outcomes) { added } else { [] }
  }
}
