// Triangles, as the cache and the fans see them: three corner numbers, with no coordinates.

// Corners and misses are counted in 32 bits, and there can be three of each for a triangle.
pub const max_triangles = 1_000_000_000

pub data Triangle {
  corners: [u32; 3],  // Their order gives the facing direction.
  look: u32 = 0,      // The number of its material and smoothing group.
}
