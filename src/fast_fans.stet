// Finds the same order as fans.stet, with one trip to memory for each corner and few branches.
//
// There's no flag for each triangle. One has been emitted just if one of its corners has none left,
// because a fan is always finished. And the walk only notes its fans, whose triangles are written
// out afterward on all cores.
part proofs/fast_fans

import parallel
import ./cache { CacheSize, after_corners, missed_corners, misses_in, stands_for }
import ./mesh { Triangle, keeps_apart, lookahead, prefetch_ahead }
import ./orders
import ./stars {
  Extra, Spoke, Star, Stars, Use, lists_only, max_corners, star_size, times_among, times_extra,
  times_listed, xor_cancels,
}

// Whether a part is small enough for the stars' numbers.
pub fn can_order(triangle_count: Size, corner_count: Size) -> Bool {
  corner_count <= max_corners and triangle_count <= 2 * max_corners
}

// The fans in order. Each is a center, and a bit for each of its spokes that was emitted. If it has
// no bits, it's one extra spoke, and has that one's index in place of a center.
data Fans {
  given: ProofOnly<Given>,  // What the walk started from.
  centers: List<u32> = [],
  spoke_sets: List<u8> = [],
  triangle_count: Size = 0,
}

pub type Plan {
  stars: Stars,
  fans: Fans,
  pub readonly misses: Size,
  pub readonly order: ProofOnly<List<Triangle>>,  // What `write` is proved to write.
}
  claim @order == @fans.triangles(@stars) and @order.size == @fans.triangle_count
  claim @fans.centers.size == @fans.spoke_sets.size

// The triangles from `start` up to `end` may each begin a connected piece. Once `total` triangles
// have been emitted, there's no need to look further among them. They all have the same rank.
pub data Seeds { start: u32, end: u32, total: u32, rank: ProofOnly<u32> = proof_only(0) }

// The stars are filled in `shares` jobs. `ranks` has a number for each triangle, which says how
// early its material is drawn. Only the proof needs it, since the seeds are already in that order.
pub fn Plan.new(
  triangles: [Triangle],
  corner_count: Size,
  seeds: [Seeds],
  ranks: ProofOnly<List<u32>>,
  size: CacheSize,
  shares: Size = 1,
) -> Plan {
  require can_order(triangles.size, corner_count), corner_count > 0, shares > 0
  proved require mesh.are_in_range(triangles, corner_count)
  proved require keeps_apart(triangles, ranks), are_by_rank(seeds, ranks)

  // No triangle is doubled or invented. So none is lost, given the check of their count below.
  claim is_permutation(result.order, triangles)
  claim result.misses == misses_in(result.order, size)

  // The triangles are in order of rank, as the seeds are.
  claim is_by_rank(result.order, triangles, ranks)

  var all = Stars(triangles, corner_count, shares)
  spec given = Given { triangles, all, size, ranks }
  proof spokes_keep_to_ranks(given)
  var fans = Fans { given: proof_only(given) }
  fans.centers.reserve_exact(corner_count + all.extras.size)
  fans.spoke_sets.reserve_exact(corner_count + all.extras.size)
  var touched = List<u32>(), misses = u32(0)
  for at, range in seeds {
    invariant given.rises_to(
      fans.triangles(given.all),
      if at == 0 { 0 } else { seeds[at - 1].rank },
    )

    for seed in range.start..range.end {
      invariant given.is_walked(all.stars, fans, misses)

      if fans.triangle_count == range.total { break }
      prefetch_ahead(all.stars, triangles, seed)
      if is_emitted(triangles[seed], all.stars) { continue }
      center = triangles[seed].corners[0]
      proof corners_have_its_rank(triangles, ranks, seed)
      misses = walk(center, misses, u32(size), edit all.stars, all.extras, edit fans, edit touched)
    }
  }

  if fans.triangle_count != triangles.size { panic("the seeds lead to every triangle") }
  spec order = fans.triangles(given.all)
  proof orders.nothing_is_left_out(order, triangles)
  proof same_fans(fans.centers, fans.spoke_sets, all, given.all)
  Plan { stars: all, fans, misses, order: proof_only(order) }
}

inline fn is_emitted(triangle: Triangle, stars: [Star]) -> Bool {
  triangle.corners.any(corner => stars[corner].left() == 0)
}

// Finished corners are swept off the stack this often, while their stars are still close at hand.
const sweep_size = 2048

// Emits all of a connected piece, and returns the new count of misses. `touched[..top]` is a stack
// of emitted corners that had triangles left at the time.
simd fn walk(
  first_center: u32,
  misses_before: u32,
  size: u32,
  edit stars: [Star],
  extras: [Extra],
  edit fans: Fans,
  edit touched: List<u32>,
) -> u32 {
  spec given = old fans.given
  spec rank = given.rank_at(first_center)
  proved require given.is_sound(), extras == given.all.extras, size == given.size
  proved require given.is_walked(stars, fans, misses_before)
  proved require given.keeps_to_ranks(), given.rises_to(fans.triangles(given.all), rank)
  claim given.is_walked(stars, fans, result)
  claim given.rises_to(fans.triangles(given.all), rank)

  var center = first_center, misses = misses_before, top: Size = 0, swept: Size = 0
  var fresh = [u32(0); 2 * star_size]
  loop {
    invariant given.is_walked(stars, fans, misses)
    invariant given.rises_to(fans.triangles(given.all), rank)
    invariant given.rank_at(center) == rank and given.all_have(touched, top, rank)
    invariant swept <= top

    spec (before, earlier) = (stars, fans.triangles(given.all))
    if top + 2 * star_size > touched.size { touched.grow_by(256, 0) }
    fan_start = top
    var spoke_set = spokes_left(stars[center], stars), fresh_count: Size = 0
    spec spokes = stars[center].spokes()
    spec own = picked(spokes, center, spoke_set)
    spec var fan: List<Triangle> = []
    proof picked_are_listed(spokes, center, spoke_set)
    if spoke_set != 0 { fans.push(center, u8(spoke_set)) }
    prove fans.triangles(given.all) == earlier + own
    while spoke_set != 0 {
      invariant spoke_set < 256 and fan + picked(spokes, center, spoke_set) == own
      invariant has_drawn(stars, before, fan)
      invariant is_cache_after(earlier + fan, stars, misses, size)
      invariant fan_start <= top and given.all_have(touched, top, rank)

      spoke = stars[center].spoke(spoke_set.trailing_zeros())
      prove spoke == spokes[spoke_set.trailing_zeros()]
      spoke_set &= spoke_set - 1
      for corner in others_of(spoke) {
        touched[top] = corner
        top += 1
        fresh[fresh_count] = corner
        fresh_count += Int(stars[corner].leaves_at() <= misses)
      }

      draw_spoke(spoke, center, edit stars, edit misses, size)
      spec fan = fan + [spoke.triangle(center)]
      prove spoke.next() != 0 and given.has_rank(spoke, rank)
    }

    prove fan == own
    if stars[center].left() > 0 {
      touched.truncate(top)
      misses = emit_extras(center, misses, size, edit stars, extras, edit fans, edit touched)
      top = touched.size
    }

    spec beyond = fans.triangles(given.all)[earlier.size + own.size..]
    prove fans.triangles(given.all) == earlier + own + beyond
    prove has_drawn(stars, before, own + beyond)
    proof fan_is_new(given, before, stars, center, earlier, own, beyond)
    prove given.is_walked(stars, fans, misses)
    proof fan_has_one_rank(given, stars, center, earlier, own + beyond)

    // A corner that has just entered the cache may soon be a center.
    for corner in fresh[..fresh_count] {
      for k in 0..star_size { stars.prefetch(stars[corner].spoke(k).next()) }
    }

    var best_score = 0, kept = fan_start
    for at in fan_start..top {
      invariant kept <= max(at, fan_start) and given.all_have(touched, top, rank)
      invariant given.rank_at(center) == rank

      corner = touched[at]
      own_score = score(stars[corner], misses, size)
      center = if own_score > best_score { corner } else { center }
      best_score = max(best_score, own_score)
      touched[kept] = corner
      kept += Int(own_score > 0)
    }

    top = kept
    if top >= swept + sweep_size {
      top = swept + sweep(edit touched[swept..top], stars)
      swept = top
    }

    // At a dead end, go back to the latest corner that still has triangles.
    if best_score == 0 {
      top = touched[..top].find_last_where(corner => stars[corner].left() > 0) else return misses
      center = touched[top]
      swept = min(swept, top)
    }
  }
}

// Returns a bit for each of the star's spokes that hasn't been emitted.
inline fn spokes_left(star: Star, stars: [Star]) -> u32 {
  claim result < 256

  var bits = u32(0)
  for k in 0..star_size {
    spoke = star.spoke(k)
    bits |= u32(min(stars[spoke.next()].left(), stars[spoke.previous()].left()) != 0) << k
  }

  bits
}

inline fn Fans.push(edit self, center: u32, spoke_set: u8) {
  spec given = old @given
  proved require @are_counted(given.all)
  claim @are_counted(given.all)
  claim @triangles(given.all)
    == (old self).triangles(given.all) + fan_of(center, spoke_set, given.all)

  @centers.push(center)
  @spoke_sets.push(spoke_set)
  @triangle_count += triangles_in(spoke_set)
}

inline fn triangles_in(spoke_set: u8) -> Int { max(spoke_set.count_ones(), 1) }

inline fn draw_triangle(triangle: Triangle, edit stars: [Star], edit misses: u32, size: u32) {
  claim has_drawn(stars, old stars, [triangle])
  claim has_cached(stars, misses, old stars, old misses, triangle.corners, size)

  for k, corner in triangle.corners {
    invariant has_drawn(stars, old stars, [])
      and every done in triangle.corners[..k] { has_some_left(done, old stars) }
    invariant has_cached(stars, misses, old stars, old misses, triangle.corners[..k], size)

    draw(corner, edit stars, edit misses, size)
  }
}

// The spoke's other corners, in the triangle's order.
inline fn others_of(spoke: Spoke) -> [u32; 2] {
  claim result
    == if spoke.position() == 1 {
      [spoke.previous(), spoke.next()]
    } else {
      [spoke.next(), spoke.previous()]
    }

  first = if spoke.position() == 1 { spoke.previous() } else { spoke.next() }
  proof xor_cancels(spoke.previous(), spoke.next(), 0)
  [first, first ^ spoke.previous() ^ spoke.next()]
}

inline fn draw_spoke(spoke: Spoke, center: u32, edit stars: [Star], edit misses: u32, size: u32) {
  claim has_drawn(stars, old stars, [spoke.triangle(center)])
  claim has_cached(stars, misses, old stars, old misses, spoke.triangle(center).corners, size)

  // If the center is sure to hit, it doesn't matter where in the triangle it comes.
  if stars[center].leaves_at() > misses + 2 {
    stars[center].set_left(stars[center].left() - 1)
    prove moments(stars) == moments(old stars)
    others = others_of(spoke)
    for corner in others { draw(corner, edit stars, edit misses, size) }

    // This is why the center can skip the cache.
    proof center_hits(
      moments(old stars),
      old misses,
      center,
      others[0],
      others[1],
      spoke.triangle(center).corners,
      size,
    )
  } else {
    draw_triangle(spoke.triangle(center), edit stars, edit misses, size)
  }
}

// Passes one corner of an emitted triangle through the cache.
inline fn draw(corner: u32, edit stars: [Star], edit misses: u32, size: u32) {
  claim has_drawn(stars, old stars, [])
    and has_some_left(corner, old stars)
    and misses <= old misses + 1
  claim has_cached(stars, misses, old stars, old misses, [corner], size)

  edit star = stars[corner]
  star.set_left(star.left() - 1)
  leaves_at = star.leaves_at()
  is_miss = leaves_at <= misses
  misses += u32(is_miss)
  entered_leaves_at = misses + size
  star.set_leaves_at(if is_miss { entered_leaves_at } else { leaves_at })
}

// Two more than the priority in fans.stet if that's positive, 1 if it isn't, and 0 for a corner
// that's finished.
inline fn score(star: Star, misses: u32, size: u32) -> Int {
  room = Int(star.leaves_at()) - misses
  if_unfinished = if room > 2 * Int(star.left()) { size - room + 3 } else { 1 }
  if star.left() > 0 { if_unfinished } else { 0 }
}

// Moves the unfinished corners to the front, and counts them.
inline fn sweep(edit corners: [u32], stars: [Star]) -> Size {
  claim result <= corners.size and every corner in corners { (old corners).has(corner) }

  var kept: Size = 0
  for at in 0..corners.size {
    corner = corners[at]
    corners[kept] = corner
    kept += Int(stars[corner].left() > 0)
  }

  kept
}

// Finishes the fan of a center that has more than eight triangles.
fn emit_extras(
  center: u32,
  misses_before: u32,
  size: u32,
  edit stars: [Star],
  extras: [Extra],
  edit fans: Fans,
  edit touched: List<u32>,
) -> u32 {
  spec given = old fans.given
  spec earlier = (old fans).triangles(given.all)
  proved require extras == given.all.extras, fans.are_counted(given.all)
  proved require given.keeps_to_ranks(), not has_some_left(0, stars)
  proved require given.all_have(touched, touched.size, given.rank_at(center))
  proved require is_cache_after(earlier, stars, misses_before, size)
  claim fans.are_counted(given.all) and earlier.is_prefix_of(fans.triangles(given.all))
  claim has_drawn(stars, old stars, fans.triangles(given.all)[earlier.size..])
  claim are_among_extras(fans.triangles(given.all)[earlier.size..], extras, center)
  claim is_cache_after(fans.triangles(given.all), stars, result, size)
  claim touched.size >= old touched.size
    and given.all_have(touched, touched.size, given.rank_at(center))
  claim center < stars.size and stars[center].left() == 0

  var misses = misses_before
  spec var fan: List<Triangle> = []
  for at in extras.partition_point(extra => extra.corner < center)..extras.size {
    invariant has_drawn(stars, old stars, fan) and are_among_extras(fan, extras[..at], center)

    if extras[at].corner != center { break }
    triangle = extras[at].spoke.triangle(center)
    if is_emitted(triangle, stars) { continue }
    draw_triangle(triangle, edit stars, edit misses, size)
    touched.extend(triangle.corners)
    fans.push(u32(at), 0)
    spec fan = fan + [triangle]
  }

  if stars[center].left() != 0 { panic("a fan leaves its center no triangles") }
  prove fans.triangles(given.all)[earlier.size..] == fan
  misses
}

// Writes the triangles in their new order, `job_size` fans at a time.
pub fn Plan.write(self, edit triangles: [Triangle], job_size: Size = 1 << 14) {
  require triangles.size == @fans.triangle_count, job_size > 0
  claim triangles == @order

  var bounds: List<Int> = [0]
  for job in 0..@fans.spoke_sets.size.ceil_div(job_size) {
    invariant bounds.size == job + 1
    invariant every at, bound in bounds {
      bound == @fans.first_triangles(at * job_size, @stars).size
    }

    spoke_sets = @fans.spoke_sets.chunk_up_to(job, job_size)
    proof one_more_job(@fans, job * job_size, (job + 1) * job_size, @stars)
    bounds.push(bounds[bounds.size - 1] + count_triangles(spoke_sets))
  }

  parallel.parts(edit triangles, bounds, (job, edit own) => {
    invariant triangles[..bounds[job]] == @fans.first_triangles(job * job_size, @stars)

    proof one_more_job(@fans, job * job_size, (job + 1) * job_size, @stars)
    centers = @fans.centers.chunk_up_to(job, job_size)
    write_fans(@stars, centers, @fans.spoke_sets.chunk_up_to(job, job_size), edit own)
  })
}

simd fn count_triangles(spoke_sets: [u8]) -> Int { spoke_sets.sum(triangles_in) }

simd fn write_fans(all: Stars, centers: [u32], spoke_sets: [u8], edit triangles: [Triangle]) {
  proved require centers.size == spoke_sets.size
  claim triangles_of(centers, spoke_sets, all).is_prefix_of(triangles)

  var count = 0
  for at, center in centers {
    invariant 0 <= count <= triangles.size
    invariant triangles[..count] == triangles_of(centers[..at], spoke_sets[..at], all)

    spec wanted = triangles[..count] + fan_of(center, spoke_sets[at], all)
    prove wanted == triangles_of(centers[..at + 1], spoke_sets[..at + 1], all)
    if centers.get(at + lookahead) is some(later) { all.stars.prefetch(later) }
    var spoke_set = spoke_sets[at]
    if spoke_set == 0 {
      triangles[count] = all.extras[center].spoke.triangle(all.extras[center].corner)
      count += 1
    }

    while spoke_set != 0 {
      invariant 0 <= count <= triangles.size
      invariant triangles[..count] + picked(spokes_at(center, all), center, spoke_set) == wanted

      proof lowest_spoke(spoke_set)
      triangles[count] = all.stars[center].spoke(spoke_set.trailing_zeros()).triangle(center)
      count += 1
      spoke_set &= spoke_set - 1
    }
  }
}

pub spec fn are_by_rank(seeds: [Seeds], ranks: [u32]) -> Bool {
  every at, range in seeds {
    (at == 0 or seeds[at - 1].rank <= range.rank)
      and every seed in Int(range.start)..Int(range.end) {
        seed < ranks.size and ranks[seed] == range.rank
      }
  }
}

pub spec fn is_by_rank(order: [Triangle], triangles: [Triangle], ranks: [u32]) -> Bool {
  every j, later in order {
    every i in 0..j {
      label_at(order[i].corners[0], triangles, ranks)
        <= label_at(later.corners[0], triangles, ranks)
    }
  }
}

// The label, such as a rank or a look, of the first triangle that has the corner.
pub spec fn label_at(corner: u32, triangles: [Triangle], labels: [u32]) -> u32 {
  labels.get(first_with(corner, triangles)) else 0
}

pub spec fn first_with(corner: u32, triangles: [Triangle]) -> Int {
  opaque
  triangles.find_where(triangle => triangle.corners.has(corner)) else 0
}
