part of fast_fans

// A triangle is drawn only while all its corners have some left, and its fan leaves the center
// none. So no later fan can have it again, and within one fan each spoke comes once.

// What the walk starts from.
spec data Given { triangles: List<Triangle>, all: Stars, size: Int, ranks: List<u32> }

spec fn Given.is_sound(self) -> Bool {
  lists_only(@all.stars, 0, @all.extras, @triangles) and not has_some_left(0, @all.stars)
}

// What holds between fans.
spec fn Given.is_walked(self, stars: [Star], fans: Fans, misses: Int) -> Bool {
  fans.given == self
    and fans.are_counted(@all)
    and has_drawn(stars, @all.stars, [])
    and @has_emitted(stars, fans.triangles(@all))
    and is_cache_after(fans.triangles(@all), stars, misses, @size)
}

spec fn Given.has_emitted(self, stars: [Star], emitted: [Triangle]) -> Bool {
  opaque
  every triangle in emitted {
    emitted.count_of(triangle) <= @triangles.count_of(triangle) and not is_waiting(triangle, stars)
  }
}

spec fn has_some_left(corner: u32, stars: [Star]) -> Bool {
  corner < stars.size and stars[corner].left() > 0
}

spec fn is_waiting(triangle: Triangle, stars: [Star]) -> Bool {
  has_some_left(triangle.corners[0], stars)
    and has_some_left(triangle.corners[1], stars)
    and has_some_left(triangle.corners[2], stars)
}

// Whether the fan's triangles were all waiting before, and no star has gained any since.
spec fn has_drawn(stars: [Star], before: [Star], fan: [Triangle]) -> Bool {
  stars.size == before.size
    and (every at, star in stars {
      star.spokes() == before[at].spokes() and star.left() <= before[at].left()
    })
    and every triangle in fan { is_waiting(triangle, before) }
}

spec fn Fans.triangles(self, all: Stars) -> List<Triangle> {
  triangles_of(@centers, @spoke_sets, all)
}

spec fn Fans.are_counted(self, all: Stars) -> Bool {
  @centers.size == @spoke_sets.size and @triangle_count == @triangles(all).size
}

// The triangles of up to `count` fans.
spec fn Fans.first_triangles(self, count: Int, all: Stars) -> List<Triangle> {
  opaque
  end = max(min(count, min(@centers.size, @spoke_sets.size)), 0)
  triangles_of(@centers[..end], @spoke_sets[..end], all)
}

spec fn triangles_of(centers: [u32], spoke_sets: [u8], all: Stars) -> List<Triangle> {
  claim if centers.size == spoke_sets.size { result.size == spoke_sets.sum(triangles_in) }

  if centers.size == 0 or centers.size != spoke_sets.size { return [] }
  last = centers.size - 1
  triangles_of(centers[..last], spoke_sets[..last], all)
    + fan_of(centers[last], spoke_sets[last], all)
}

spec fn fan_of(center: u32, spoke_set: u8, all: Stars) -> List<Triangle> {
  claim result.size == triangles_in(spoke_set)

  if spoke_set != 0 { return picked(spokes_at(center, all), center, spoke_set) }
  [all.extras.get(center).map(extra => extra.spoke.triangle(extra.corner)) else no_triangle()]
}

spec fn no_triangle() -> Triangle { Triangle { corners: [0, 0, 0] } }

spec fn spokes_at(center: u32, all: Stars) -> List<Spoke> {
  if center < all.stars.size { all.stars[center].spokes() } else { [] }
}

// The triangles of the spokes that are in the set.
spec fn picked(spokes: [Spoke], center: u32, spoke_set: u32) -> List<Triangle> {
  require spoke_set < 256
  decreases spoke_set
  claim result.size == spoke_set.count_ones()

  if spoke_set == 0 { return [] }
  lowest_spoke(spoke_set)
  k = spoke_set.trailing_zeros()
  first = if k < spokes.size { spokes[k].triangle(center) } else { no_triangle() }
  [first] + picked(spokes, center, without_lowest(spoke_set))
}

spec fn without_lowest(spoke_set: u32) -> u32 { spoke_set & (spoke_set -% 1) }

proof fn lowest_spoke(spoke_set: u32) {
  spec rest = without_lowest(spoke_set)

  require 0 < spoke_set < 256

  claim rest < spoke_set and rest.count_ones() == spoke_set.count_ones() - 1 by bits
  claim spoke_set.trailing_zeros() < min(rest.trailing_zeros(), star_size) by bits
}

spec fn are_among_spokes(fan: [Triangle], spokes: [Spoke], center: u32) -> Bool {
  every triangle in fan {
    triangle.corners.has(center)
      and (triangle.corners.has(0)
        or fan.count_of(triangle) <= times_among(spokes, Use { corner: center, triangle }))
  }
}

spec fn are_among_extras(fan: [Triangle], extras: [Extra], center: u32) -> Bool {
  every triangle in fan {
    triangle.corners.has(center)
      and (triangle.corners.has(0)
        or fan.count_of(triangle) <= times_extra(extras, Use { corner: center, triangle }))
  }
}

proof fn picked_are_listed(spokes: [Spoke], center: u32, spoke_set: u32) {
  spec fan = picked(spokes, center, spoke_set)

  require spokes.size == star_size, spoke_set < 256
  decreases spoke_set

  claim are_among_spokes(fan, spokes[min(spoke_set.trailing_zeros(), star_size)..], center)
  claim are_among_spokes(fan, spokes, center)

  if spoke_set == 0 { return }
  rest = without_lowest(spoke_set)
  picked_are_listed(spokes, center, rest)
  one_more_picked(
    spokes,
    center,
    spoke_set.trailing_zeros(),
    min(rest.trailing_zeros(), star_size),
    picked(spokes, center, rest),
  )
}

proof fn one_more_picked(spokes: [Spoke], center: u32, k: Int, next: Int, rest: [Triangle]) {
  require 0 <= k < next <= spokes.size, are_among_spokes(rest, spokes[next..], center)
  claim are_among_spokes([spokes[k].triangle(center)] + rest, spokes[k..], center)

  prove every use: Use {
    times_among(spokes[k..], use)
      >= Int(spokes[k].stands_for(use)) + times_among(spokes[next..], use)
  }
}

proof fn fan_is_new(
  given: Given,
  before: [Star],
  stars: [Star],
  center: u32,
  earlier: [Triangle],
  own: [Triangle],
  beyond: [Triangle],
) {
  require given.is_sound(),
    has_drawn(before, given.all.stars, []),
    given.has_emitted(before, earlier)
  require has_drawn(stars, before, own + beyond), center < stars.size, stars[center].left() == 0
  require are_among_spokes(own, before[center].spokes(), center)
  require are_among_extras(beyond, given.all.extras, center)
  claim given.has_emitted(stars, earlier + own + beyond)

  prove every triangle in own + beyond {
    earlier.count_of(triangle) == 0
      and not is_waiting(triangle, stars)
      and own.count_of(triangle) + beyond.count_of(triangle) <= given.triangles.count_of(triangle)
  } by {
    use = Use { corner: center, triangle }
    prove not triangle.corners.has(0)
    prove own.count_of(triangle) + beyond.count_of(triangle)
      <= times_listed(given.all.stars, 0, given.all.extras, use)
  }
}

// The walk changes no spoke, so the fans still stand for the same triangles afterward.
proof fn same_fans(centers: [u32], spoke_sets: [u8], all: Stars, given: Stars) {
  require all.extras == given.extras, has_drawn(all.stars, given.stars, [])
  claim triangles_of(centers, spoke_sets, all) == triangles_of(centers, spoke_sets, given)
}

proof fn one_more_job(fans: Fans, start: Int, stop: Int, all: Stars) {
  spec end = min(stop, fans.centers.size)

  require fans.centers.size == fans.spoke_sets.size, 0 <= start <= end
  decreases stop - start

  claim fans.first_triangles(stop, all)
    == fans.first_triangles(start, all)
      + triangles_of(fans.centers[start..end], fans.spoke_sets[start..end], all)

  if start < end { one_more_job(fans, start, end - 1, all) }
}

// The stars simulate the cache just as cache.stet does.

spec fn moments(stars: [Star]) -> List<u32> { stars.map(star => star.leaves_at()) }

spec fn is_cache(leaves_at: [u32], misses: Int, missed: [u32], size: Int) -> Bool {
  opaque

  claim if result { misses == missed.size }

  size > 0 and misses == missed.size and stands_for(leaves_at, missed, size)
}

spec fn is_cache_after(drawn: [Triangle], stars: [Star], misses: Int, size: Int) -> Bool {
  is_cache(moments(stars), misses, missed_corners(drawn, size), size)
}

// Whether just these corners have gone through the cache since `before`.
spec fn has_cached(
  stars: [Star],
  misses: Int,
  before: [Star],
  misses_before: Int,
  corners: [u32],
  size: Int,
) -> Bool {
  every missed: List<u32> {
    if is_cache(moments(before), misses_before, missed, size) {
      is_cache(moments(stars), misses, after_corners(missed, corners, size), size)
    }
  }
}

// A corner that outlasts two more misses hits wherever it comes among two others.
proof fn center_hits(
  leaves_at: [u32],
  misses: Int,
  center: u32,
  a: u32,
  b: u32,
  corners: [u32],
  size: Int,
) {
  require center < leaves_at.size, leaves_at[center] > misses + 2
  require corners == [center, a, b] or corners == [a, center, b] or corners == [a, b, center]
  claim every missed: List<u32> {
    if is_cache(leaves_at, misses, missed, size) {
      after_corners(missed, corners, size) == after_corners(missed, [a, b], size)
    }
  }
}

// Triangles of different ranks share no corners, so a walk never leaves the rank of its seed.

spec fn Given.rank_at(self, corner: u32) -> u32 { label_at(corner, @triangles, @ranks) }

spec fn Given.all_have(self, corners: [u32], count: Int, rank: u32) -> Bool {
  count <= corners.size and every at in 0..count { @rank_at(corners[at]) == rank }
}

spec fn Given.has_rank(self, spoke: Spoke, rank: u32) -> Bool {
  spoke.next() == 0 or (@rank_at(spoke.next()) == rank and @rank_at(spoke.previous()) == rank)
}

spec fn Given.keeps_to_ranks(self) -> Bool {
  @all.stars.size <= max_corners
    and keeps_apart(@triangles, @ranks)
    and (every extra in @all.extras { @has_rank(extra.spoke, @rank_at(extra.corner)) })
    and every corner, star in @all.stars {
      every spoke in star.spokes() { @has_rank(spoke, @rank_at(u32(corner))) }
    }
}

spec fn Given.rises_to(self, emitted: [Triangle], rank: u32) -> Bool {
  opaque
  is_by_rank(emitted, @triangles, @ranks)
    and every triangle in emitted { @rank_at(triangle.corners[0]) <= rank }
}

proof fn corners_have_its_rank(triangles: [Triangle], ranks: [u32], at: Int) {
  require keeps_apart(triangles, ranks), 0 <= at < triangles.size
  claim every corner in triangles[at].corners {
    first = first_with(corner, triangles)
    0 <= first < triangles.size and ranks[first] == ranks[at]
  }
}

proof fn listed_spoke_has_rank(given: Given, center: u32, spoke: Spoke) {
  spec use = Use { corner: center, triangle: spoke.triangle(center) }

  require given.is_sound(), keeps_apart(given.triangles, given.ranks)
  require spokes_at(center, given.all).has(spoke)
    or given.all.extras.has(Extra { corner: center, spoke })

  claim given.has_rank(spoke, given.rank_at(center))

  if spoke.next() == 0 { return }
  prove times_listed(given.all.stars, 0, given.all.extras, use) > 0
  if given.triangles.find(use.triangle) is some(at) {
    corners_have_its_rank(given.triangles, given.ranks, at)
  }
}

proof fn spokes_keep_to_ranks(given: Given) {
  require given.is_sound(),
    keeps_apart(given.triangles, given.ranks),
    given.all.stars.size <= max_corners
  claim given.keeps_to_ranks()

  prove every extra in given.all.extras {
    given.has_rank(extra.spoke, given.rank_at(extra.corner))
  } by {
    listed_spoke_has_rank(given, extra.corner, extra.spoke)
  }
}

proof fn fan_has_one_rank(
  given: Given,
  stars: [Star],
  center: u32,
  earlier: [Triangle],
  fan: [Triangle],
) {
  spec rank = given.rank_at(center)

  require keeps_apart(given.triangles, given.ranks), given.has_emitted(stars, earlier + fan)
  require given.rises_to(earlier, rank), every triangle in fan { triangle.corners.has(center) }

  claim given.rises_to(earlier + fan, rank)

  prove every i, triangle in fan { given.rank_at(triangle.corners[0]) == rank } by {
    prove (earlier + fan)[earlier.size + i] == triangle and given.triangles.count_of(triangle) > 0
  }
}
