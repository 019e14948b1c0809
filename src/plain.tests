// Slow and obvious versions for the tests to compare with, and meshes to try them on. Nothing here
// calls the code that it checks.
import random
import ./mesh { Triangle }

// With so few corners, generated triangles often share an edge, or repeat a corner.
pub const few_corners = 12
pub type FewCorners = Int where 0 <= it < few_corners
pub type Sketch = List<(FewCorners, FewCorners, FewCorners)>
pub type SmallCache = Int where 1 <= it <= 14

pub fn triangle(a: Int, b: Int, c: Int) -> Triangle {
  Triangle { corners: [u32(a), u32(b), u32(c)] }
}

pub fn triangles_of(sketch: Sketch) -> List<Triangle> {
  sketch.map(((a, b, c)) => triangle(a, b, c))
}

// A square of side * side corners, row by row.
pub fn grid(side: Int) -> List<Triangle> {
  var triangles = List<Triangle>()
  for row in 0..side - 1 {
    for column in 0..side - 1 {
      at = row * side + column
      triangles.push(triangle(at, at + 1, at + side))
      triangles.push(triangle(at + 1, at + side + 1, at + side))
    }
  }

  triangles
}

pub fn shuffled_grid(side: Int, seed: u64) -> List<Triangle> {
  var triangles = grid(side), rng = random.new(seed)
  rng.shuffle(edit triangles)
  triangles
}

pub fn corners_of(triangles: [Triangle]) -> List<u32> {
  triangles.flat_map(triangle => triangle.corners.list())
}

// Counts misses with a real queue.
pub fn misses<T: Equal + Copy>(corners: [T], size: Int) -> Int {
  var queue = List<T>(), count = 0
  for corner in corners {
    if queue.has(corner) { continue }
    count += 1
    queue.push(corner)
    if queue.size > size { queue.remove(0) }
  }

  count
}
