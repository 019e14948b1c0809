part of improve

spec fn Proposal.triangles(self) -> List<Triangle> {
  match @order {
    :planned(plan) => plan.order
    :listed(triangles) => triangles
  }
}

// Whether it has just the part's triangles, and their real count of misses.
spec fn Proposal.reorders(self, part: Part, size: Int) -> Bool {
  has_same_triangles(@triangles(), @spans, part)
    and are_in_range(@triangles(), part.corner_count)
    and @misses == misses_in(@triangles(), size)
}

// Whether the spans have the given ones' looks, in order of rank.
spec fn are_sorted(spans: [Span], given: [Span], ranks: Ranks) -> Bool {
  is_permutation(looks_in(spans), looks_in(given)) and looks_are_by_rank(spans, ranks)
}

proof fn ranks_keep_apart(part: Part, ranks: Ranks) {
  require keeps_apart(part.triangles, materials_in(part.spans, ranks.looks))
  claim keeps_apart(part.triangles, ranks_in(part.spans, ranks))
}

proof fn sorting_keeps_material_order(spans: [Span], given: [Span], ranks: Ranks) {
  require are_first_uses(ranks.by_material, materials_in(given, ranks.looks))
  require are_sorted(spans, given, ranks)
  claim keeps_material_order(spans, given, ranks.looks)

  (after, before) = (materials_in(spans, ranks.looks), materials_in(given, ranks.looks))
  prove every material in before { after.has(material) }
  prove every material in before {
    rank_of(looks_in(spans)[first_use(material, after)], ranks) == first_use(material, before)
  }
}

// A triangle's look follows from its first corner. The new order's looks and the new spans' are
// then the same looks, both sorted, so they're the same list.
proof fn looks_follow(
  order: [Triangle],
  new_looks: [u32],
  triangles: [Triangle],
  old_looks: [u32],
  ranks: Ranks,
) {
  spec old_ranks = old_looks.map(look => rank_of(look, ranks))

  require keeps_apart(triangles, old_ranks)
  require is_permutation(order, triangles), is_by_rank(order, triangles, old_ranks)
  require is_permutation(new_looks, old_looks), rise_by_rank(new_looks, ranks)

  claim is_permutation(with_looks(order, new_looks), with_looks(triangles, old_looks))

  prove every a in old_looks {
    every b in old_looks { a == b or rank_of(a, ranks) != rank_of(b, ranks) }
  }

  prove every at, triangle in triangles {
    look_for(triangle, triangles, old_looks) == old_looks[at]
      and label_at(triangle.corners[0], triangles, old_ranks) == rank_of(old_looks[at], ranks)
  }

  followed = order.map(triangle => look_for(triangle, triangles, old_looks))

  sorted_looks_agree(followed, new_looks, ranks)
  pairs_move_together(order, triangles, old_looks)
}

spec fn look_for(triangle: Triangle, triangles: [Triangle], looks: [u32]) -> u32 {
  label_at(triangle.corners[0], triangles, looks)
}

proof fn sorted_looks_agree(a: [u32], b: [u32], ranks: Ranks) {
  require is_permutation(a, b), rise_by_rank(b, ranks)
  require every j, later in a {
    every i in 0..j { rank_of(a[i], ranks) <= rank_of(later, ranks) }
  }

  claim a == b

  permutation_sorted(a, b, (x, y) => rank_of(x, ranks) < rank_of(y, ranks))
}

proof fn pairs_move_together(order: [Triangle], triangles: [Triangle], looks: [u32]) {
  spec followed = order.map(triangle => look_for(triangle, triangles, looks))

  require is_permutation(order, triangles),
    triangles.map(triangle => look_for(triangle, triangles, looks)) == looks

  claim is_permutation(with_looks(order, followed), with_looks(triangles, looks))

  prove with_looks(order, followed)
    == order.map(one => (one, some(look_for(one, triangles, looks))))
  prove with_looks(triangles, looks)
    == triangles.map(one => (one, some(look_for(one, triangles, looks))))
}

proof fn picked_by_index<T: Exact>(picked: [T], items: [T], order: [u32]) {
  require items.size <= 1 << 32,
    every index: u32 { order.count_of(index) == Int(index < items.size) }
  require picked.size == order.size,
    every i, at in order { at < items.size and identical(picked[i], items[at]) }
  claim is_permutation(picked, items) and picked.size == items.size

  indexes = order.map(at => Int(at))

  orders.picks_each_once(picked, items, indexes)
}
