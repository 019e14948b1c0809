import ./plain { Sketch, SmallCache, few_corners, triangle }

test "a shared edge is processed once" {
  expect count_misses([], 0, 16) == 0
  expect count_misses([triangle(0, 1, 2), triangle(2, 1, 3)], 4, 3) == 4
}

test "a hit doesn't keep a corner in the cache any longer" {
  // Corner 0 is hit in the second triangle, and is still the first to be pushed out.
  triangles = [triangle(0, 1, 2), triangle(0, 2, 3), triangle(0, 3, 2)]
  expect count_misses(triangles, 4, 3) == 5
  expect count_misses(triangles, 4, 4) == 4
  expect count_misses(triangles, 4, 1_000_000_000) == 4
}

test "the count is that of a real queue" (sketch: Sketch, size: SmallCache) {
  triangles = plain.triangles_of(sketch)
  expect count_misses(triangles, few_corners, size)
    == plain.misses(plain.corners_of(triangles), size)
}
