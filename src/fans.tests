import ./cache { count_misses }
import ./plain { Sketch, SmallCache, few_corners, triangle }

fn fanned(triangles: [Triangle], corner_count: Size, size: CacheSize) -> List<Triangle> {
  in_fans(triangles, corner_count, size).map(at => triangles[at])
}

fn plain_fans(triangles: [Triangle], size: Int) -> List<Triangle> {
  plain.fan_order(triangles.map(one => one.corners.list()), size).map(at => triangles[at])
}

test "a fan is finished before the next begins" {
  first = triangle(0, 1, 2)
  apart = triangle(7, 8, 9)
  beyond = triangle(2, 1, 4)
  beside = triangle(3, 0, 2)
  expect fanned([first, apart, beyond, beside], 10, 16) == [first, beside, beyond, apart]
  expect fanned([], 0, 16).is_empty()
}

test "each triangle comes out once, as it was" (sketch: Sketch, size: SmallCache) {
  triangles = plain.triangles_of(sketch)
  ordered = fanned(triangles, few_corners, size)
  expect ordered.map(each_one => each_one.corners.list()).sorted()
    == triangles.map(each_one => each_one.corners.list()).sorted()
}

test "any triangles get the plain version's order" (sketch: Sketch, size: SmallCache) {
  triangles = plain.triangles_of(sketch)
  expect fanned(triangles, few_corners, size) == plain_fans(triangles, size)
}

test "a surface gets the plain version's order" (seed: u64, size: SmallCache) {
  triangles = plain.shuffled_grid(7, seed)
  expect fanned(triangles, 49, size) == plain_fans(triangles, size)
}

test "a shuffled surface goes from nearly 3 misses a triangle to under 0.7" {
  triangles = plain.shuffled_grid(60, 1)
  expect count_misses(triangles, 3600, 16) * 10 > 29 * triangles.size
  expect count_misses(fanned(triangles, 3600, 16), 3600, 16) * 10 < 7 * triangles.size
}
