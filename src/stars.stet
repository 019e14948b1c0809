// Lists the triangles around each corner, in their given order. A corner's list and its state fill
// one line of the processor's cache, so the walk in fast_fans.stet makes one trip to memory for it.
import parallel
import ./mesh { Triangle }

const corner_bits = 27
const spoke_bytes = 7
pub const max_corners = 1 << corner_bits
pub const star_size = 8

// A triangle as seen from one of its corners, in 56 bits: the next corner, the position of this one
// in the triangle, and the previous corner. A spoke of 0 is empty, as corners count from 1.
pub data Spoke { bits: u64 }

inline fn Spoke.new(next: u32, position: u16, previous: u32) -> Spoke {
  Spoke { bits: u64(next) | u64(position) << corner_bits | u64(previous) << (corner_bits + 2) }
}

pub inline fn Spoke.next(self) -> u32 { u32(@bits & (max_corners - 1)) }
pub inline fn Spoke.position(self) -> u32 { u32(@bits >> corner_bits & 3) }
pub inline fn Spoke.previous(self) -> u32 { u32(@bits >> (corner_bits + 2) & (max_corners - 1)) }

pub inline fn Spoke.triangle(self, center: u32) -> Triangle {
  (next, previous, position) = (@next(), @previous(), @position())
  first = if position == 0 { center } else if position == 1 { previous } else { next }
  third = if position == 0 { previous } else if position == 1 { next } else { center }
  Triangle { corners: [first, center ^ next ^ previous ^ first ^ third, third] }
}

// Whether the triangle also has the center at an earlier position.
inline fn Spoke.is_repeat(self, center: u32) -> Bool {
  (@previous() == center and @position() > 0) or (@next() == center and @position() == 2)
}

// A corner's first eight spokes, and then its state.
pub type Star { bytes: [u8; 64] = [0; 64] }

type SpokeNumber = Int where 0 <= it < star_size

pub inline fn Star.spoke(self, k: SpokeNumber) -> Spoke {
  Spoke { bits: @bytes.load_le64(k * spoke_bytes) & ((1 << 56) - 1) }
}

// This also clears the byte that follows, so spokes have to be set in order, before the state.
inline fn Star.set_spoke(edit self, k: SpokeNumber, spoke: Spoke) {
  @bytes.store_le64(k * spoke_bytes, spoke.bits)
}

// The count of misses at which it leaves the cache, as in cache.stet.
pub inline fn Star.leaves_at(self) -> u32 { @bytes.load_le32(56) }
pub inline fn Star.set_leaves_at(edit self, misses: u32) { @bytes.store_le32(56, misses) }

// How many of its triangles haven't been emitted. One that has it twice counts twice.
pub inline fn Star.left(self) -> u32 { @bytes.load_le32(60) }
pub inline fn Star.set_left(edit self, count: u32) { @bytes.store_le32(60, count) }

// A spoke that didn't fit in its corner's star.
pub data Extra { corner: u32, spoke: Spoke }

// The extras are sorted by corner.
pub data Stars { stars: List<Star>, extras: List<Extra> }

// Each share of the corners is filled by one core, which reads all the triangles to find its own.
pub fn Stars.new(triangles: [Triangle], corner_count: Size, shares: Size) -> Stars {
  require 0 < corner_count <= max_corners, shares > 0

  var stars = List.filled(corner_count, Star {})
  bounds = List.filled_by(shares + 1, share => corner_count * share / shares)
  found = parallel.map_parts(edit stars, bounds, (share, edit own) => {
    fill(edit own, u32(bounds[share]), triangles)
  })

  if stars[0].left() != 0 or found.sum(share => share.0) != 3 * triangles.size {
    panic("corners count from 1, and are below their count")
  }

  Stars { stars, extras: found.flat_map(share => share.1) }
}

// Writing each spoke straight to its star would wait for memory every time. So spokes are first
// queued by section, in the memory of that section's stars, and a section is small enough to be
// sorted out in the processor's cache. In a queue, a Star has seven spokes, and then their owners.
const section_size = 1 << 13
const queued_per_star = 7
const group_size = 256

inline fn Star.owner(self, k: SpokeNumber) -> u16 { @bytes.load_le16(50 + 2 * k) }

inline fn Star.set_owner(edit self, k: SpokeNumber, owner: u16) {
  @bytes.store_le16(50 + 2 * k, owner)
}

// The next spoke goes in place `k` of `star`. The queue is full when that reaches `end`.
data Queue { star: u32, k: u32 = 0, end: u32 }

// Fills the stars of the corners from `first` on. Returns their count of spokes, and their extras.
fn fill(edit stars: [Star], first: u32, triangles: [Triangle]) -> (Size, List<Extra>) {
  var queues = List<Queue>(), late = List<Extra>(), count = 0
  for start in 0..stars.size by section_size {
    queues.push(Queue { star: u32(start), end: u32(min(start + section_size, stars.size)) })
  }

  for start in 0..triangles.size by group_size {
    count += enqueue(triangles[start..], first, edit stars, edit queues, edit late)
  }

  var queued = List<Star>(), extras = List<Extra>()
  for number, queue in queues {
    start = u32(number * section_size)
    edit section = stars.chunk_up_to(number, section_size)
    full = Int(queue.star - start)
    queued.clear()
    queued.extend(section.first_items(full + 1))
    section.fill(Star {})
    for at, star in queued {
      for k in 0..if at < full { queued_per_star } else { Int(queue.k) } {
        add(edit section, first + start, star.owner(k), star.spoke(k), edit extras)
      }
    }
  }

  for extra in late {
    add(edit stars, first, extra.corner - first, extra.spoke, edit extras)
  }

  extras.sort_by_int(extra => extra.corner)
  (count, extras)
}

const next_position: [u8; 5] = [1, 2, 0, 1, 2]

// Queues the spokes that these stars have in the first group of triangles, and counts them. Those
// whose queue is full go in `late`.
simd fn enqueue(
  triangles: [Triangle],
  first: u32,
  edit stars: [Star],
  edit queues: [Queue],
  edit late: List<Extra>,
) -> Size {
  // Whose a corner is can't be predicted, so they're picked out with no branch.
  var own = [u16(0); 4 * group_size], count: Size = 0
  for at, triangle in triangles.first_items(group_size) {
    triangles.prefetch(at + group_size)
    for position in 0..3 {
      own[count] = u16(4 * at + position)
      count += Int(triangle.corners[position] -% first < stars.size)
    }
  }

  for code in own[..count] {
    (corners, position) = (triangles[code / 4].corners, code % 4)
    owner = corners[position] - first
    spoke = Spoke(corners[next_position[position]], position, corners[next_position[position + 1]])
    edit queue = queues[owner / section_size]
    if queue.star == queue.end {
      late.push(Extra { corner: first + owner, spoke })
      continue
    }

    stars.prefetch(Int(queue.star) + 2)
    edit star = stars[queue.star]
    star.set_spoke(queue.k, spoke)
    star.set_owner(queue.k, u16(owner % section_size))
    is_full = queue.k == queued_per_star - 1
    queue.star += u32(is_full)
    queue.k = if is_full { 0 } else { queue.k + 1 }
  }

  count
}

inline fn add(edit stars: [Star], first: u32, owner: u32, spoke: Spoke, edit extras: List<Extra>) {
  edit star = stars[owner]
  left = star.left()
  star.set_left(left + 1)
  if spoke.is_repeat(first + owner) { return }
  if left < star_size {
    star.set_spoke(left, spoke)
  } else {
    extras.push(Extra { corner: first + owner, spoke })
  }
}
