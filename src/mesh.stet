// Triangles, as the cache and the fans see them: three corner numbers, with no coordinates.

// Corners and misses are counted in 32 bits, and there can be three of each for a triangle.
pub const max_triangles = 1_000_000_000

// How many items ahead a loop asks for the memory that it will need. A large model's tables are
// read at random, so waiting for them would take most of the time.
pub const lookahead = 16

pub data Triangle { corners: [u32; 3] }  // Their order gives the facing direction.

// Starts to fetch the table's rows for a triangle that comes a little after the one at `at`.
pub inline fn prefetch_ahead<T: Any>(table: [T], triangles: [Triangle], at: Size) {
  if triangles.get(at + lookahead) is some(later) {
    for corner in later.corners { table.prefetch(corner) }
  }
}
