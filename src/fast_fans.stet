// Finds the same order as fans.stet, with one trip to memory for each corner and few branches.
//
// There's no flag for each triangle. One has been emitted just if one of its corners has none left,
// because a fan is always finished. And the walk only notes its fans, whose triangles are written
// out afterward on all cores.
import parallel
import ./cache { CacheSize }
import ./mesh { Triangle, lookahead, prefetch_ahead }
import ./stars { Extra, Star, Stars, max_corners, star_size }

// Whether a part is small enough for the stars' numbers.
pub fn can_order(triangle_count: Size, corner_count: Size) -> Bool {
  corner_count <= max_corners and triangle_count <= 2 * max_corners
}

// The fans in order. Each is a center, and a bit for each of its spokes that was emitted. If it has
// no bits, it's one extra spoke, and has that one's index in place of a center.
data Fans { centers: List<u32> = [], spoke_sets: List<u8> = [], triangle_count: Size = 0 }

pub type Plan { stars: Stars, fans: Fans, pub readonly misses: Size }

// The triangles from `start` up to `end` may each begin a connected piece. Once `total` triangles
// have been emitted, there's no need to look further among them.
pub data Seeds { start: u32, end: u32, total: u32 }

// The stars are filled in `shares` jobs.
pub fn Plan.new(
  triangles: [Triangle],
  corner_count: Size,
  seeds: [Seeds],
  size: CacheSize,
  shares: Size = 1,
) -> Plan {
  require can_order(triangles.size, corner_count), corner_count > 0, shares > 0
  proved require mesh.are_in_range(triangles, corner_count)

  var all = Stars(triangles, corner_count, shares), fans = Fans {}
  fans.centers.reserve_exact(corner_count + all.extras.size)
  fans.spoke_sets.reserve_exact(corner_count + all.extras.size)
  var touched = List<u32>(), misses = u32(0)
  for range in seeds {
    for seed in range.start..range.end {
      if fans.triangle_count == range.total { break }
      prefetch_ahead(all.stars, triangles, seed)
      if is_emitted(triangles[seed], all.stars) { continue }
      center = triangles[seed].corners[0]
      misses = walk(center, misses, u32(size), edit all.stars, all.extras, edit fans, edit touched)
    }
  }

  Plan { stars: all, fans, misses }
}

inline fn is_emitted(triangle: Triangle, stars: [Star]) -> Bool {
  triangle.corners.any(corner => stars[corner].left() == 0)
}

// Finished corners are swept off the stack this often, while their stars are still close at hand.
const sweep_size = 2048

// Emits all of a connected piece, and returns the new count of misses. `touched[..top]` is a stack
// of emitted corners that had triangles left at the time.
simd fn walk(
  first_center: u32,
  misses_before: u32,
  size: u32,
  edit stars: [Star],
  extras: [Extra],
  edit fans: Fans,
  edit touched: List<u32>,
) -> u32 {
  var center = first_center, misses = misses_before, top: Size = 0, swept: Size = 0
  var fresh = [u32(0); 2 * star_size]
  loop {
    if top + 2 * star_size > touched.size { touched.grow_by(256, 0) }
    fan_start = top
    var spoke_set = spokes_left(stars[center], stars), fresh_count: Size = 0
    if spoke_set != 0 { fans.push(center, u8(spoke_set)) }
    while spoke_set != 0 {
      spoke = stars[center].spoke(spoke_set.trailing_zeros())
      spoke_set &= spoke_set - 1
      first = if spoke.position() == 1 { spoke.previous() } else { spoke.next() }
      others = [first, first ^ spoke.previous() ^ spoke.next()]
      for corner in others {
        touched[top] = corner
        top += 1
        fresh[fresh_count] = corner
        fresh_count += Int(stars[corner].leaves_at() <= misses)
      }

      // If the center is sure to hit, it doesn't matter where in the triangle it comes.
      if stars[center].leaves_at() > misses + 2 {
        stars[center].set_left(stars[center].left() - 1)
        for corner in others { draw(edit stars[corner], edit misses, size) }
      } else {
        for corner in spoke.triangle(center).corners { draw(edit stars[corner], edit misses, size) }
      }
    }

    if stars[center].left() > 0 {
      touched.truncate(top)
      misses = emit_extras(center, misses, size, edit stars, extras, edit fans, edit touched)
      top = touched.size
    }

    // A corner that has just entered the cache may soon be a center.
    for corner in fresh[..fresh_count] {
      for k in 0..star_size { stars.prefetch(stars[corner].spoke(k).next()) }
    }

    var best_score = 0, kept = fan_start
    for at in fan_start..top {
      corner = touched[at]
      own_score = score(stars[corner], misses, size)
      center = if own_score > best_score { corner } else { center }
      best_score = max(best_score, own_score)
      touched[kept] = corner
      kept += Int(own_score > 0)
    }

    top = kept
    if top >= swept + sweep_size {
      top = swept + sweep(edit touched[swept..top], stars)
      swept = top
    }

    // At a dead end, go back to the latest corner that still has triangles.
    if best_score == 0 {
      top = touched[..top].find_last_where(corner => stars[corner].left() > 0) else return misses
      center = touched[top]
      swept = min(swept, top)
    }
  }
}

// Returns a bit for each of the star's spokes that hasn't been emitted.
inline fn spokes_left(star: Star, stars: [Star]) -> u32 {
  var bits = u32(0)
  for k in 0..star_size {
    spoke = star.spoke(k)
    bits |= u32(min(stars[spoke.next()].left(), stars[spoke.previous()].left()) != 0) << k
  }

  bits
}

inline fn Fans.push(edit self, center: u32, spoke_set: u8) {
  @centers.push(center)
  @spoke_sets.push(spoke_set)
  @triangle_count += triangles_in(spoke_set)
}

inline fn triangles_in(spoke_set: u8) -> Int { max(spoke_set.count_ones(), 1) }

// Passes one corner of an emitted triangle through the cache.
inline fn draw(edit star: Star, edit misses: u32, size: u32) {
  star.set_left(star.left() - 1)
  leaves_at = star.leaves_at()
  is_miss = leaves_at <= misses
  misses += u32(is_miss)
  entered_leaves_at = misses + size
  star.set_leaves_at(if is_miss { entered_leaves_at } else { leaves_at })
}

// Two more than the priority in fans.stet if that's positive, 1 if it isn't, and 0 for a corner
// that's finished.
inline fn score(star: Star, misses: u32, size: u32) -> Int {
  room = Int(star.leaves_at()) - misses
  if_unfinished = if room > 2 * Int(star.left()) { size - room + 3 } else { 1 }
  if star.left() > 0 { if_unfinished } else { 0 }
}

// Moves the unfinished corners to the front, and counts them.
inline fn sweep(edit corners: [u32], stars: [Star]) -> Size {
  var kept: Size = 0
  for at in 0..corners.size {
    corner = corners[at]
    corners[kept] = corner
    kept += Int(stars[corner].left() > 0)
  }

  kept
}

// Finishes the fan of a center that has more than eight triangles.
fn emit_extras(
  center: u32,
  misses_before: u32,
  size: u32,
  edit stars: [Star],
  extras: [Extra],
  edit fans: Fans,
  edit touched: List<u32>,
) -> u32 {
  var misses = misses_before
  for at in extras.partition_point(extra => extra.corner < center)..extras.size {
    if extras[at].corner != center { break }
    triangle = extras[at].spoke.triangle(center)
    if is_emitted(triangle, stars) { continue }
    for corner in triangle.corners { draw(edit stars[corner], edit misses, size) }
    touched.extend(triangle.corners)
    fans.push(u32(at), 0)
  }

  misses
}

// Writes the triangles in their new order, `job_size` fans at a time.
pub fn Plan.write(self, edit triangles: [Triangle], job_size: Size = 1 << 14) {
  require triangles.size == @fans.triangle_count, job_size > 0

  var bounds: List<Int> = [0]
  for spoke_sets in @fans.spoke_sets.chunks(job_size) {
    bounds.push(bounds[bounds.size - 1] + count_triangles(spoke_sets))
  }

  parallel.parts(edit triangles, bounds, (job, edit own) => {
    centers = @fans.centers.chunk_up_to(job, job_size)
    write_fans(@stars, centers, @fans.spoke_sets.chunk_up_to(job, job_size), edit own)
  })
}

simd fn count_triangles(spoke_sets: [u8]) -> Int { spoke_sets.sum(triangles_in) }

simd fn write_fans(all: Stars, centers: [u32], spoke_sets: [u8], edit triangles: [Triangle]) {
  var count = 0
  for at, center in centers {
    if centers.get(at + lookahead) is some(later) { all.stars.prefetch(later) }
    var spoke_set = spoke_sets[at]
    if spoke_set == 0 {
      triangles[count] = all.extras[center].spoke.triangle(all.extras[center].corner)
      count += 1
    }

    while spoke_set != 0 {
      triangles[count] = all.stars[center].spoke(spoke_set.trailing_zeros()).triangle(center)
      count += 1
      spoke_set &= spoke_set - 1
    }
  }
}
