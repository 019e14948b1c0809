// Triangles, as the cache and the fans see them: three corner numbers, with no coordinates.

// Corners and misses are counted in 32 bits, and there can be three of each for a triangle.
pub const max_triangles = 1_000_000_000

// How many items ahead a loop asks for the memory that it will need. A large model's tables are
// read at random, so waiting for them would take most of the time.
pub const lookahead = 16

pub data Triangle { corners: [u32; 3] }  // Their order gives the facing direction.

// Starts to fetch the table's rows for a triangle that comes a little after the one at `at`.
pub inline fn prefetch_ahead<T: Any>(table: [T], triangles: [Triangle], at: Size) {
  if triangles.get(at + lookahead) is some(later) {
    for corner in later.corners { table.prefetch(corner) }
  }
}

// Whether all the corners count from 1, and are below `count`.
pub spec fn are_in_range(triangles: [Triangle], count: Int) -> Bool {
  every triangle in triangles { triangle.is_in_range(count) }
}

pub spec fn Triangle.is_in_range(self, count: Int) -> Bool {
  0 < @corners[0] < count and 0 < @corners[1] < count and 0 < @corners[2] < count
}

// Whether each triangle has a label, such as its material, and shares corners only with those that
// have the same.
pub spec fn keeps_apart(triangles: [Triangle], labels: [u32]) -> Bool {
  opaque

  claim if result { labels.size == triangles.size }

  labels.size == triangles.size and every i, one in triangles {
    every j, other in triangles {
      labels[i] == labels[j] or every corner in one.corners { not other.corners.has(corner) }
    }
  }
}
