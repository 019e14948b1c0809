// Lines up jobs of very uneven size for the cores. The largest start first, so that none is left
// running alone at the end.

// `sources` says where each item was in the given list.
pub type Jobs<T> { pub items: List<T>, pub readonly sources: List<Int> }
  claim @sources.all_distinct(source => source)
  claim every source in @sources { 0 <= source < @sources.size }
  claim every source in 0..@sources.size { @sources.has(source) }

pub fn largest_first<T: Owned>(take items: List<T>, sizes: [Int]) -> Jobs<T> {
  claim result.holds(items)

  spec given = items
  var sources = List.filled_by(items.size, at => at)
  sources.sort_by_int(at => -sizes[at])

  var slots = List<T?>(), lined_up = List<T>()
  for at, item in take items {
    invariant slots.size == at and every i, slot in slots { identical(slot, some(given[i])) }

    slots.push(item)
  }

  for at, source in sources {
    invariant slots.size == given.size
      and every i, slot in slots { slot is none or identical(slot, some(given[i])) }
    invariant lined_up.size == at
      and every i, item in lined_up { identical(item, given[sources[i]]) }

    lined_up.push(slots[source].take() else panic("each source comes once"))
  }

  Jobs { items: lined_up, sources }
}

// Puts each item back in its own place.
pub fn Jobs.into_given_order<T: Owned>(take self) -> List<T> {
  require @items.size == @sources.size
  claim @holds(result)

  spec jobs = self
  Jobs { items, sources } = take self
  var slots = List<T?>(), restored = List<T>()
  for _ in sources { slots.push(none) }
  for at, item in take items {
    invariant slots.size == sources.size
      and every i in 0..at { identical(slots[sources[i]], some(jobs.items[i])) }

    slots[sources[at]] = item
  }

  spec filled = slots
  for at, slot in take slots {
    invariant restored.size == at and every i, item in restored { identical(filled[i], some(item)) }

    restored.push(slot else panic("each place has a source"))
  }

  restored
}

// Whether these are the items, in the given order.
pub spec fn Jobs.holds(self, given: [T]) -> Bool {
  @items.size == given.size
    and @sources.size == given.size
    and every at, source in @sources { identical(@items[at], given[source]) }
}
