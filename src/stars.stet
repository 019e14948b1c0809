// Lists the triangles around each corner, in their given order. A corner's list and its state fill
// one line of the processor's cache, so the walk in fast_fans.stet makes one trip to memory for it.
part proofs/stars

import parallel
import ./mesh { Triangle, are_in_range }

const corner_bits = 27
const spoke_bytes = 7
pub const max_corners = 1 << corner_bits
pub const star_size = 8

// A triangle as seen from one of its corners, in 56 bits: the next corner, the position of this one
// in the triangle, and the previous corner. A spoke of 0 is empty, as corners count from 1.
pub type Spoke { bits: u64 }
  claim @bits < 1 << 56

inline fn Spoke.new(next: u32, position: u16, previous: u32) -> Spoke {
  proved require next < max_corners, position < 3, previous < max_corners
  claim result.next() == next and result.position() == position and result.previous() == previous

  Spoke { bits: u64(next) | u64(position) << corner_bits | u64(previous) << (corner_bits + 2) }
}

pub inline fn Spoke.next(self) -> u32 { u32(@bits & (max_corners - 1)) }
pub inline fn Spoke.position(self) -> u32 { u32(@bits >> corner_bits & 3) }
pub inline fn Spoke.previous(self) -> u32 { u32(@bits >> (corner_bits + 2) & (max_corners - 1)) }

pub inline fn Spoke.triangle(self, center: u32) -> Triangle {
  claim result.corners == match @position() {
    0 => [center, @next(), @previous()]
    1 => [@previous(), center, @next()]
    else => [@next(), @previous(), center]
  }

  (next, previous, position) = (@next(), @previous(), @position())
  first = if position == 0 { center } else if position == 1 { previous } else { next }
  third = if position == 0 { previous } else if position == 1 { next } else { center }
  second = center ^ next ^ previous ^ first ^ third
  proof xor_cancels(center, next, previous)
  Triangle { corners: [first, second, third] }
}

// Whether the triangle also has the center at an earlier position.
inline fn Spoke.is_repeat(self, center: u32) -> Bool {
  (@previous() == center and @position() > 0) or (@next() == center and @position() == 2)
}

// A corner's first eight spokes, and then its state.
pub type Star { bytes: [u8; 64] = [0; 64] }

type SpokeNumber = Int where 0 <= it < star_size

pub inline fn Star.spoke(self, k: SpokeNumber) -> Spoke {
  Spoke { bits: @bytes.load_le64(k * spoke_bytes) & ((1 << 56) - 1) }
}

// This also clears the byte that follows, so spokes have to be set in order, before the state.
inline fn Star.set_spoke(edit self, k: SpokeNumber, spoke: Spoke) {
  @bytes.store_le64(k * spoke_bytes, spoke.bits)
}

// The count of misses at which it leaves the cache, as in cache.stet.
pub inline fn Star.leaves_at(self) -> u32 { @bytes.load_le32(56) }

pub inline fn Star.set_leaves_at(edit self, misses: u32) {
  claim @leaves_at() == misses and @left() == old @left() and @spokes() == old @spokes()

  @bytes.store_le32(56, misses)
}

// How many of its triangles haven't been emitted. One that has it twice counts twice.
pub inline fn Star.left(self) -> u32 { @bytes.load_le32(60) }

pub inline fn Star.set_left(edit self, count: u32) {
  claim @left() == count and @leaves_at() == old @leaves_at() and @spokes() == old @spokes()

  @bytes.store_le32(60, count)
}

// A spoke that didn't fit in its corner's star.
pub data Extra { corner: u32, spoke: Spoke }

// The extras are sorted by corner.
pub data Stars { stars: List<Star>, extras: List<Extra> }

// Each share of the corners is filled by one core, which reads all the triangles to find its own.
pub fn Stars.new(triangles: [Triangle], corner_count: Size, shares: Size) -> Stars {
  require 0 < corner_count <= max_corners, shares > 0
  proved require are_in_range(triangles, corner_count)

  // No corner lists a triangle more often than it was given.
  claim lists_only(result.stars, 0, result.extras, triangles)
  claim result.stars.size == corner_count and result.stars[0].left() == 0
  claim every star in result.stars { star.leaves_at() == 0 }

  var stars = List.filled(corner_count, Star {})
  bounds = List.filled_by(shares + 1, share => corner_count * share / shares)
  found = parallel.map_parts(edit stars, bounds, (share, edit own) => {
    fill(edit own, u32(bounds[share]), triangles)
  })

  proof shares_join(stars, bounds, found, triangles, shares)

  if stars[0].left() != 0 or found.sum(share => share.0) != 3 * triangles.size {
    panic("corners count from 1, and are below their count")
  }

  Stars { stars, extras: found.flat_map(share => share.1) }
}

// Writing each spoke straight to its star would wait for memory every time. So spokes are first
// queued by section, in the memory of that section's stars, and a section is small enough to be
// sorted out in the processor's cache. In a queue, a Star has seven spokes, and then their owners.
const section_size = 1 << 13
const queued_per_star = 7
const group_size = 256

type QueuedNumber = Int where 0 <= it < queued_per_star

inline fn Star.owner(self, k: QueuedNumber) -> u16 { @bytes.load_le16(50 + 2 * k) }

inline fn Star.set_queued(edit self, k: QueuedNumber, spoke: Spoke, owner: u16) {
  claim @queued(k) == (spoke, owner)
  claim every j in 0..k { @queued(j) == (old self).queued(j) }

  @set_spoke(k, spoke)
  @bytes.store_le16(50 + 2 * k, owner)
}

// The next spoke goes in place `k` of `star`. The queue is full when that reaches `end`.
// `waiting` is what has been queued, for proofs.
data Queue { star: u32, k: u32 = 0, end: u32, waiting: ProofOnly<List<Extra>> = proof_only([]) }

// Fills the stars of the corners from `first` on. Returns their count of spokes, and their extras.
fn fill(edit stars: [Star], first: u32, triangles: [Triangle]) -> (Size, List<Extra>) {
  proved require are_in_range(triangles, max_corners)
  claim is_filled(stars, first, result.1, triangles)

  var queues = List<Queue>(), late = List<Extra>(), count = 0
  for number in 0..stars.size.ceil_div(section_size) {
    start = number * section_size
    queues.push(Queue { star: u32(start), end: u32(min(start + section_size, stars.size)) })
  }

  for group in 0..triangles.size.ceil_div(group_size) {
    invariant every use: Use {
      times_queued(queues, use) + times_waiting(late, use)
        <= triangles[..min(group * group_size, triangles.size)].count_of(use.triangle)
    }

    count += enqueue(triangles[group * group_size..], first, edit stars, edit queues, edit late)
  }

  var queued = List<Star>(), extras = List<Extra>()
  spec unsorted = stars
  for number, queue in queues {
    spec sorted_end = min(number * section_size, stars.size)

    invariant every at in sorted_end..stars.size { stars[at] == unsorted[at] }
    invariant every at in 0..sorted_end { stars[at].can_grow() }
    invariant every use: Use {
      times_listed(stars[..sorted_end], first, extras, use) <= times_queued(queues[..number], use)
    }

    start = u32(number * section_size)
    edit section = stars.chunk_up_to(number, section_size)
    full = Int(queue.star - start)
    queued.clear()
    queued.extend(section.first_items(full + 1))
    sort_out(queued, queue, full, edit section, first + start, edit extras)
  }

  for at, extra in late {
    invariant are_within(extras, first, first + stars.size)
    invariant every use: Use {
      times_listed(stars, first, extras, use)
        <= times_queued(queues, use) + times_waiting(late[..at], use)
    }

    add(edit stars, first, extra.corner - first, extra.spoke, edit extras)
  }

  extras.sort_by_int(extra => extra.corner)
  (count, extras)
}

// Fills a section's stars from a copy of its queue, which has `full` stars of seven spokes.
inline fn sort_out(
  queued: [Star],
  queue: Queue,
  full: Int,
  edit section: [Star],
  first: u32,
  edit extras: List<Extra>,
) {
  proved require queue.k < queued_per_star, queue.waiting.size == queued_per_star * full + queue.k
  proved require queued.size <= full + 1, holds_waiting(queued, 0, first, queue.waiting)
  claim has_added(section, first, extras, old extras, queue.waiting)

  section.fill(Star {})
  spec var done = 0
  for at, star in queued {
    invariant done == min(queued_per_star * at, queue.waiting.size)

    for k in 0..if at < full { queued_per_star } else { Int(queue.k) } {
      invariant has_added(section, first, extras, old extras, queue.waiting[..done])

      prove star.has_queued(k, first, queue.waiting[done])
      add(edit section, first, star.owner(k), star.spoke(k), edit extras)
      spec done += 1
    }
  }
}

const next_position: [u8; 5] = [1, 2, 0, 1, 2]

// Queues the spokes that these stars have in the first group of triangles, and counts them. Those
// whose queue is full go in `late`.
simd fn enqueue(
  triangles: [Triangle],
  first: u32,
  edit stars: [Star],
  edit queues: [Queue],
  edit late: List<Extra>,
) -> Size {
  proved require are_in_range(triangles, max_corners), holds_queues(stars, first, queues)
  claim holds_queues(stars, first, queues)
  claim every use: Use {
    times_queued(queues, use) + times_waiting(late, use)
      <= times_queued(old queues, use)
        + times_waiting(old late, use)
        + triangles[..min(group_size, triangles.size)].count_of(use.triangle)
  }

  // Whose a corner is can't be predicted, so they're picked out with no branch.
  var own = [u16(0); 4 * group_size], count: Size = 0
  for at, triangle in triangles.first_items(group_size) {
    triangles.prefetch(at + group_size)
    for position in 0..3 {
      invariant count <= 3 * at + position and are_rising(own, count, 4 * at + position)

      own[count] = u16(4 * at + position)
      count += Int(triangle.corners[position] -% first < stars.size)
    }
  }

  spec group = triangles[..min(group_size, triangles.size)]
  spec var reached = 0
  for at, code in own[..count] {
    invariant reached == if at == 0 { 0 } else { Int(own[at - 1]) + 1 }
    invariant every use: Use {
      times_queued(queues, use) + times_waiting(late, use)
        <= times_queued(old queues, use)
          + times_waiting(old late, use)
          + times_before(group, reached, use)
    }

    (corners, position) = (triangles[code / 4].corners, code % 4)
    owner = corners[position] - first
    spoke = Spoke(corners[next_position[position]], position, corners[next_position[position + 1]])
    spec item = Extra { corner: corners[position], spoke }
    proof one_more_spoke(group, reached, code, item)
    spec reached = Int(code) + 1
    spec (stars_before, queues_before) = (stars, queues)
    edit queue = queues[owner / section_size]
    if queue.star == queue.end {
      late.push(Extra { corner: first + owner, spoke })
      continue
    }

    stars.prefetch(Int(queue.star) + 2)
    stars[queue.star].set_queued(queue.k, spoke, u16(owner % section_size))
    is_full = queue.k == queued_per_star - 1
    queue.star += u32(is_full)
    queue.k = if is_full { 0 } else { queue.k + 1 }
    queue.waiting = proof_only(queue.waiting + [item])
    proof one_more_queued(
      stars_before,
      stars,
      first,
      queues_before,
      owner / section_size,
      queue,
      item,
    )
  }

  count
}

inline fn add(edit stars: [Star], first: u32, owner: u32, spoke: Spoke, edit extras: List<Extra>) {
  proved require every star in stars { star.can_grow() }
  claim every star in stars { star.can_grow() }
  claim owner < stars.size and first + owner <= u32.max_value()
  claim extras == old extras or extras == old extras + [Extra { corner: first + owner, spoke }]
  claim every use: Use {
    times_listed(stars, first, extras, use)
      <= times_listed(old stars, first, old extras, use)
        + Int(will_list(Extra { corner: first + owner, spoke }, use))
  }

  edit star = stars[owner]
  left = star.left()
  star.set_left(left + 1)
  if spoke.is_repeat(first + owner) { return }
  if left < star_size {
    spec before = star
    star.set_spoke(left, spoke)
    proof one_more_in_star(before, star, left, spoke)
  } else {
    extras.push(Extra { corner: first + owner, spoke })
  }
}

// A triangle, as one of its corners lists it.
pub spec data Use { corner: u32, triangle: Triangle }

// Whether the corners from `first` on list no triangle more often than it's in `triangles`.
pub spec fn lists_only(stars: [Star], first: Int, extras: [Extra], triangles: [Triangle]) -> Bool {
  every use: Use {
    times_listed(stars, first, extras, use) <= triangles.count_of(use.triangle)
  }
}

pub spec fn times_listed(stars: [Star], first: Int, extras: [Extra], use: Use) -> Int {
  at = use.corner - first
  in_star = if 0 <= at < stars.size { times_among(stars[at].spokes(), use) } else { 0 }
  in_star + times_extra(extras, use)
}

pub spec fn times_among(spokes: [Spoke], use: Use) -> Int {
  spokes.count(spoke => spoke.stands_for(use))
}

pub spec fn times_extra(extras: [Extra], use: Use) -> Int {
  extras.count(extra => extra.corner == use.corner and extra.spoke.stands_for(use))
}

pub spec fn Spoke.stands_for(self, use: Use) -> Bool {
  opaque
  @next() != 0 and @triangle(use.corner) == use.triangle
}

pub spec fn Star.spokes(self) -> List<Spoke> {
  opaque

  claim result.size == star_size and every k in 0..star_size { result[k] == @spoke(k) }

  [@spoke(0), @spoke(1), @spoke(2), @spoke(3), @spoke(4), @spoke(5), @spoke(6), @spoke(7)]
}
