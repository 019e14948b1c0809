// Orders triangles in fans around one corner at a time, in linear time. This is "Tipsify", from
// Sander, Nehab and Barczak, "Fast Triangle Reordering for Vertex Locality and Reduced Overdraw".
import ./cache { CacheSize }
import ./mesh { Triangle, prefetch_ahead }

// All that's known of a corner is side by side, so that looking at one is a single trip to memory.
data CornerState {
  start: u32 = 0,  // Its triangles are listed in `around[start..end]`.
  end: u32 = 0,
  left: u32 = 0,       // How many of those haven't been emitted.
  leaves_at: u32 = 0,  // The count of misses at which it leaves the cache, as in cache.stet.
}

type Walk {
  cache_size: CacheSize,
  corners: List<CornerState>,
  around: List<u32>,
  misses: Size = 0,
  touched: List<u32> = [],  // A stack of emitted corners that had triangles left at the time.
}

// Lists the triangles around each corner, in their given order, by a counting sort.
fn Walk.new(triangles: [Triangle], corner_count: Size, cache_size: CacheSize) -> Walk {
  var corners = List.filled(corner_count, CornerState {})
  for index, triangle in triangles {
    prefetch_ahead(corners, triangles, index)
    for corner in triangle.corners { corners[corner].left += 1 }
  }

  var total = u32(0)
  for edit state in corners {
    state.start = total
    state.end = total
    total += state.left
  }

  var around = List.filled(total, u32(0))
  for index, triangle in triangles {
    prefetch_ahead(corners, triangles, index)
    for corner in triangle.corners {
      edit state = corners[corner]
      around[state.end] = u32(index)
      state.end += 1
    }
  }

  Walk { cache_size, corners, around }
}

// Passes an emitted triangle's corners through the cache.
fn Walk.draw(edit self, triangle: Triangle) {
  for corner in triangle.corners {
    edit state = @corners[corner]
    state.left -= 1
    if state.leaves_at <= @misses {
      @around.prefetch(state.start)
      @misses += 1
      state.leaves_at = u32(@misses + @cache_size)
    }

    if state.left > 0 { @touched.push(corner) }
  }
}

// How good a center a corner would be, if it stays in the cache for `room` more misses. Each of its
// triangles can cause two. The best is the oldest corner that's sure to outlast its own fan.
fn priority(room: Int, triangles_left: u32, cache_size: CacheSize) -> Int {
  if room > 2 * Int(triangles_left) { cache_size - room + 1 } else { 0 }
}

// Chooses among the corners of the last fan, which begin at `touched[fan_start]`. At a dead end, it
// goes back to the latest corner that still has triangles.
fn Walk.next_center(edit self, fan_start: Size) -> u32? {
  var best: u32? = none, best_priority = -1
  for corner in @touched[fan_start..] {
    state = @corners[corner]
    if state.left == 0 { continue }
    score = priority(Int(state.leaves_at) - @misses, state.left, @cache_size)
    if score > best_priority { (best, best_priority) = (corner, score) }
  }

  if best is not none { return best }
  loop {
    corner = try @touched.pop()
    if @corners[corner].left > 0 { return corner }
  }
}

// A corner that entered the cache in the last fan will soon be a center, so this starts to fetch
// its triangles. It takes only the first few, or a corner with thousands would cost quadratic time.
fn Walk.prefetch_fans(
  self,
  fan_start: Size,
  misses_before: Size,
  triangles: [Triangle],
  is_emitted: [Bool],
) {
  for corner in @touched[fan_start..] {
    state = @corners[corner]
    if state.leaves_at <= misses_before + @cache_size { continue }
    for index in @around[state.start..state.end].first_items(8) {
      triangles.prefetch(index)
      is_emitted.prefetch(index)
    }
  }
}

// Returns the triangles' indexes, in their new order.
pub fn in_fans(triangles: [Triangle], corner_count: Size, cache_size: CacheSize) -> List<u32> {
  // No triangle is lost, doubled or invented.
  claim every index: u32 { result.count_of(index) == Int(index < triangles.size) }
  claim triangles.size <= 1 << 32

  var walk = Walk(triangles, corner_count, cache_size)
  var is_emitted = List.filled(triangles.size, false), ordered = List<u32>()
  ordered.reserve_exact(triangles.size)

  // Each seed that's reached begins a connected piece, and the inner loop emits all of that piece.
  for seed in 0..triangles.size {
    // This isn't needed by the prover, but it's why the claim holds.
    invariant is_emitted.size == triangles.size and holds_emitted(ordered, is_emitted)
    invariant every earlier in 0..seed { is_emitted[earlier] }

    if is_emitted[seed] { continue }
    var center = triangles[seed].corners[0]
    var fan_start = walk.touched.size, misses_before = walk.misses
    emit(u32(seed), edit is_emitted, edit ordered)
    walk.draw(triangles[seed])
    loop {
      state = walk.corners[center]
      for slot in state.start..state.end {
        index = walk.around[slot]
        if is_emitted[index] { continue }
        emit(index, edit is_emitted, edit ordered)
        walk.draw(triangles[index])
      }

      walk.prefetch_fans(fan_start, misses_before, triangles, is_emitted)
      center = walk.next_center(fan_start) else break
      (fan_start, misses_before) = (walk.touched.size, walk.misses)
    }
  }

  ordered
}

inline fn emit(index: u32, edit is_emitted: [Bool], edit ordered: List<u32>) {
  proved require holds_emitted(ordered, is_emitted)
  proved require index < is_emitted.size and not is_emitted[index]
  claim holds_emitted(ordered, is_emitted)
  claim is_emitted == (old is_emitted).with_item_at(index, true)

  is_emitted[index] = true
  ordered.push(index)
}

// Whether `ordered` has just the triangles that are flagged as emitted, once each.
spec fn holds_emitted(ordered: [u32], is_emitted: [Bool]) -> Bool {
  every index: u32 {
    ordered.count_of(index) == Int(index < is_emitted.size and is_emitted[index])
  }
}
