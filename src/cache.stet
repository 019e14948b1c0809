// Simulates a viewer's first-in, first-out cache of processed corners.
//
// There's no queue. Each miss pushes out the oldest entry, so a corner that enters leaves again
// exactly `size` misses later. Noting that moment makes a lookup one comparison, at any size.
import ./mesh { Triangle, prefetch_ahead }

// A size plus a count of misses has to fit in 32 bits.
pub type CacheSize = Int where 1 <= it <= 1_000_000_000

// Counts the misses in drawing the triangles in order, starting with an empty cache.
pub fn count_misses(triangles: [Triangle], corner_count: Size, size: CacheSize) -> Size {
  claim result == misses_in(triangles, size)

  var leaves_at = List.filled(corner_count, u32(0)), misses: Size = 0
  spec var missed: [u32] = []
  for at, triangle in triangles {
    invariant missed == missed_corners(triangles[..at], size)
    invariant misses == missed.size and stands_for(leaves_at, missed, size)

    prefetch_ahead(leaves_at, triangles, at)
    spec before = missed
    for k, corner in triangle.corners {
      invariant missed == after_corners(before, triangle.corners[..k], size)

      // This is why one comparison can stand in for a search of the queue.
      prove if corner < leaves_at.size {
        (leaves_at[corner] > misses) == is_cached(corner, missed, size)
      }

      if leaves_at[corner] <= misses {
        misses += 1
        leaves_at[corner] = u32(misses + size)
        spec missed = missed + [corner]
      }
    }
  }

  misses
}

pub spec fn misses_in(triangles: [Triangle], size: Int) -> Int {
  missed_corners(triangles, size).size
}

// The corners that miss, in order. The cache always holds the last `size` of them.
pub spec fn missed_corners(triangles: [Triangle], size: Int) -> [u32] {
  last = triangles.last() else return []
  after_corners(missed_corners(triangles[..triangles.size - 1], size), last.corners, size)
}

pub spec fn after_corners(missed: [u32], corners: [u32], size: Int) -> [u32] {
  last = corners.last() else return missed
  before = after_corners(missed, corners[..corners.size - 1], size)
  if is_cached(last, before, size) { before } else { before + [last] }
}

pub spec fn is_cached(corner: u32, missed: [u32], size: Int) -> Bool {
  any i in max(missed.size - size, 0)..missed.size { missed[i] == corner }
}

// Whether each corner's entry is `size` past its latest miss, or 0 if it has had none.
pub spec fn stands_for(leaves_at: [u32], missed: [u32], size: Int) -> Bool {
  (every i, corner in missed { corner < leaves_at.size and leaves_at[corner] > i + size })
    and every corner, moment in leaves_at {
      moment == 0
        or (size < moment <= missed.size + size and missed[Int(moment) - size - 1] == corner)
    }
}
