// Slow and obvious versions for the tests to compare with, and meshes to try them on. Nothing here
// calls the code that it checks.
import random
import ./mesh { Triangle }

// With so few corners, generated triangles often share an edge, or repeat a corner.
pub const few_corners = 12
pub type FewCorners = Int where 0 <= it < few_corners
pub type Sketch = List<(FewCorners, FewCorners, FewCorners)>
pub type SmallCache = Int where 1 <= it <= 14

pub fn triangle(a: Int, b: Int, c: Int) -> Triangle {
  Triangle { corners: [u32(a), u32(b), u32(c)] }
}

pub fn triangles_of(sketch: Sketch) -> List<Triangle> {
  sketch.map(((a, b, c)) => triangle(a, b, c))
}

pub fn renumbered(triangles: [Triangle], number_of: fn(Int) -> Int) -> List<Triangle> {
  triangles.map(one => {
    triangle(number_of(one.corners[0]), number_of(one.corners[1]), number_of(one.corners[2]))
  })
}

// A square of side * side corners, row by row.
pub fn grid(side: Int) -> List<Triangle> {
  var triangles = List<Triangle>()
  for row in 0..side - 1 {
    for column in 0..side - 1 {
      at = row * side + column
      triangles.push(triangle(at, at + 1, at + side))
      triangles.push(triangle(at + 1, at + side + 1, at + side))
    }
  }

  triangles
}

pub fn shuffled_grid(side: Int, seed: u64) -> List<Triangle> {
  var triangles = grid(side), rng = random.new(seed)
  rng.shuffle(edit triangles)
  triangles
}

pub fn corners_of(triangles: [Triangle]) -> List<u32> {
  triangles.flat_map(triangle => triangle.corners.list())
}

// Counts misses with a real queue.
pub fn misses<T: Equal + Copy>(corners: [T], size: Int) -> Int {
  var queue = List<T>(), count = 0
  for corner in corners {
    if queue.has(corner) { continue }
    count += 1
    queue.push(corner)
    if queue.size > size { queue.remove(0) }
  }

  count
}

// The paper's method with a real queue, and searches in place of tables. Returns the triangles'
// indexes, in their new order.
pub fn fan_order<T: Equal + Copy>(triangles: [List<T>], size: Int) -> List<Int> {
  var waiting = List.filled_by(triangles.size, at => at), done = List<Int>()
  var queue = List<T>(), center: T? = none
  while waiting.size > 0 {
    hub = center else triangles[waiting[0]][0]
    fan = waiting.filter(at => triangles[at].has(hub))
    waiting.retain(at => not triangles[at].has(hub))
    done.extend(fan)
    for corner in fan.flat_map(at => triangles[at]) {
      if not queue.has(corner) { queue.push(corner) }
      if queue.size > size { queue.remove(0) }
    }

    left = waiting.flat_map(at => triangles[at])
    center = done.flat_map(at => triangles[at]).last_where(corner => left.has(corner))
    var best = -1
    for corner in fan.flat_map(at => triangles[at]).filter(corner => left.has(corner)) {
      age = if queue.find(corner) is some(at) { queue.size - at } else { size + 1 }
      score = if age + 2 * left.count(other => other == corner) <= size { age } else { 0 }
      if score > best { (center, best) = (corner, score) }
    }
  }

  done
}
