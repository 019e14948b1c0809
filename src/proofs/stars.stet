part of stars

// The proof counts how often a corner has a triangle, as spokes go from the triangles to the queues
// and from there to the stars. No step raises that count.

spec fn will_list(item: Extra, use: Use) -> Bool {
  item.corner == use.corner and item.spoke.stands_for(use) and not item.spoke.is_repeat(use.corner)
}

spec fn times_waiting(items: [Extra], use: Use) -> Int { items.count(item => will_list(item, use)) }

spec fn times_queued(queues: [Queue], use: Use) -> Int {
  queues.sum(queue => times_waiting(queue.waiting, use))
}

// Counts the uses before a code, which is four times a triangle's index plus a position in it.
spec fn times_before(triangles: [Triangle], code: Int, use: Use) -> Int {
  opaque

  claim 0 <= result <= triangles.count_of(use.triangle)
  claim if code == 0 { result == 0 }

  at = code / 4
  if code < 0 or at >= triangles.size { return triangles.count_of(use.triangle) }
  is_met = triangles[at] == use.triangle and use.triangle.corners[..code % 4].has(use.corner)
  triangles[..at + Int(is_met)].count_of(use.triangle)
}

spec fn are_rising(codes: [u16], count: Int, limit: Int) -> Bool {
  count <= codes.size
    and every i in 0..count { codes[i] < limit and (i == 0 or codes[i - 1] < codes[i]) }
}

spec fn are_within(extras: [Extra], first: Int, end: Int) -> Bool {
  every extra in extras { first <= extra.corner < end }
}

// Whether the bytes that the next spoke would clear are clear already.
spec fn Star.can_grow(self) -> Bool {
  opaque
  @leaves_at() == 0 and every k, spoke in @spokes() { k < @left() or spoke.bits == 0 }
}

spec fn is_filled(stars: [Star], first: Int, extras: [Extra], triangles: [Triangle]) -> Bool {
  opaque
  lists_only(stars, first, extras, triangles)
    and are_within(extras, first, first + stars.size)
    and every star in stars { star.leaves_at() == 0 }
}

// Whether stars that were empty, and the extras, have gained no more than these items.
spec fn has_added(
  stars: [Star],
  first: Int,
  extras: [Extra],
  extras_before: [Extra],
  items: [Extra],
) -> Bool {
  (every star in stars { star.can_grow() })
    and (every extra in extras {
      extras_before.has(extra) or first <= extra.corner < first + stars.size
    })
    and every use: Use {
      times_listed(stars, first, extras, use)
        <= times_extra(extras_before, use) + times_waiting(items, use)
    }
}

spec fn Star.queued(self, k: Int) -> (Spoke, u16) {
  opaque

  require 0 <= k < queued_per_star

  (@spoke(k), @owner(k))
}

spec fn Star.has_queued(self, k: Int, first: Int, item: Extra) -> Bool {
  0 <= k < queued_per_star and @queued(k).0 == item.spoke and first + @queued(k).1 == item.corner
}

// Whether the items are queued in the stars from `start` on, of which the first is for `first`.
spec fn holds_waiting(stars: [Star], start: Int, first: Int, items: [Extra]) -> Bool {
  every i, item in items {
    at = start + i / queued_per_star
    0 <= at < stars.size and stars[at].has_queued(i % queued_per_star, first, item)
  }
}

spec fn holds_queue(stars: [Star], first: Int, number: Int, queue: Queue) -> Bool {
  start = number * section_size
  queue.end == min(start + section_size, stars.size)
    and start <= queue.star <= queue.end
    and queue.k < (if queue.star == queue.end { 1 } else { queued_per_star })
    and queue.waiting.size == queued_per_star * (queue.star - start) + queue.k
    and holds_waiting(stars, start, first + start, queue.waiting)
}

spec fn holds_queues(stars: [Star], first: Int, queues: [Queue]) -> Bool {
  every number, queue in queues { holds_queue(stars, first, number, queue) }
}

spec fn with_spoke(star: Star, k: SpokeNumber, spoke: Spoke) -> Star {
  var changed = star
  changed.set_spoke(k, spoke)
  changed
}

proof fn one_more_in_star(before: Star, after: Star, k: SpokeNumber, spoke: Spoke) {
  require after == with_spoke(before, k, spoke), before.leaves_at() == 0
  require k == star_size - 1 or before.spokes()[k + 1].bits == 0
  claim after.spokes() == before.spokes().with_item_at(k, spoke)
  claim after.leaves_at() == 0 and after.left() == before.left()
}

// A triangle that has a corner twice is listed for only the first.
proof fn one_more_spoke(triangles: [Triangle], reached: Int, code: Int, item: Extra) {
  require 0 <= reached <= code < 4 * triangles.size, code % 4 < 3
  require item.spoke.position() == code % 4, item.spoke.triangle(item.corner) == triangles[code / 4]
  claim every use: Use {
    times_before(triangles, reached, use) + Int(will_list(item, use))
      <= times_before(triangles, code + 1, use)
  } by {
    prove times_before(triangles, reached, use) <= times_before(triangles, code, use)
  }
}

proof fn one_more_queued(
  before: [Star],
  after: [Star],
  first: Int,
  queues: [Queue],
  number: Int,
  longer: Queue,
  item: Extra,
) {
  spec queue = queues[number]
  spec at = Int(queue.star)

  require 0 <= number < queues.size, holds_queues(before, first, queues), queue.star < queue.end
  require after.size == before.size, after == before.with_item_at(at, after[at])
  require after[at].has_queued(queue.k, first + number * section_size, item)
  require every k in 0..Int(queue.k) { after[at].queued(k) == before[at].queued(k) }
  require longer.end == queue.end,
    longer.waiting == queue.waiting + [item],
    longer.k < queued_per_star
  require queued_per_star * longer.star + longer.k == queued_per_star * at + queue.k + 1

  claim holds_queues(after, first, queues.with_item_at(number, longer))
  claim every use: Use {
    times_queued(queues.with_item_at(number, longer), use)
      == times_queued(queues, use) + Int(will_list(item, use))
  }
}

proof fn shares_join(
  stars: [Star],
  bounds: [Int],
  found: [(Size, List<Extra>)],
  triangles: [Triangle],
  count: Int,
) {
  require 0 <= count <= found.size, bounds.size == found.size + 1, bounds[0] == 0
  require every share in 0..found.size {
    0 <= bounds[share] <= bounds[share + 1] <= stars.size
      and is_filled(
        stars[bounds[share]..bounds[share + 1]],
        bounds[share],
        found[share].1,
        triangles,
      )
  }

  claim 0 <= bounds[count] <= stars.size
    and is_filled(stars[..bounds[count]], 0, found[..count].flat_map(share => share.1), triangles)

  if count == 0 { return }
  shares_join(stars, bounds, found, triangles, count - 1)
  two_shares_join(
    stars[..bounds[count]],
    bounds[count - 1],
    found[..count - 1].flat_map(share => share.1),
    found[count - 1].1,
    triangles,
  )
}

proof fn two_shares_join(
  stars: [Star],
  bound: Int,
  extras: [Extra],
  more: [Extra],
  triangles: [Triangle],
) {
  require 0 <= bound <= stars.size
  require is_filled(stars[..bound], 0, extras, triangles),
    is_filled(stars[bound..], bound, more, triangles)
  claim is_filled(stars, 0, extras + more, triangles)
}

pub proof fn xor_cancels(a: u32, b: u32, c: u32) {
  claim a ^ b ^ c ^ a ^ c == b and a ^ b ^ c ^ c ^ b == a and a ^ b ^ c ^ b ^ a == c by bits
}
