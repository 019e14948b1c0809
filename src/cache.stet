// Simulates a viewer's first-in, first-out cache of processed corners.
//
// There's no queue. Each miss pushes out the oldest entry, so a corner that enters leaves again
// exactly `size` misses later. Noting that moment makes a lookup one comparison, at any size.
import ./mesh { Triangle, prefetch_ahead }

// A size plus a count of misses has to fit in 32 bits.
pub type CacheSize = Int where 1 <= it <= 1_000_000_000

// Counts the misses in drawing the triangles in order, starting with an empty cache.
pub fn count_misses(triangles: [Triangle], corner_count: Size, size: CacheSize) -> Size {
  var leaves_at = List.filled(corner_count, u32(0)), misses: Size = 0
  for at, triangle in triangles {
    prefetch_ahead(leaves_at, triangles, at)
    for corner in triangle.corners {
      if leaves_at[corner] <= misses {
        misses += 1
        leaves_at[corner] = u32(misses + size)
      }
    }
  }

  misses
}
