import ./cache { count_misses }
import ./fans
import ./plain { Sketch, SmallCache, few_corners, triangle }

type Few = Int where 1 <= it <= 5

// Corner c is renumbered as c * spread + 1.
fn expect_plain_order(given: [Triangle], spread: Int, size: CacheSize, jobs: Few) {
  var triangles = plain.renumbered(given, corner => corner * spread + 1)
  count = Int(plain.corners_of(triangles).max() else 0) + 1
  expected = fans.in_fans(triangles, count, size).map(at => triangles[at])
  all = Seeds { start: 0, end: u32(triangles.size), total: u32(triangles.size) }
  plan = Plan(triangles, count, [all], proof_only(triangles.map(_ => u32(0))), size, shares: jobs)
  plan.write(edit triangles, job_size: jobs)
  expect triangles == expected
  expect plan.misses == count_misses(expected, count, size)
}

test "any triangles get the plain order" (sketch: Sketch, size: SmallCache, jobs: Few) {
  expect_plain_order(plain.triangles_of(sketch), 1, size, jobs)
}

test "a surface gets the plain order" (seed: u64, size: SmallCache, jobs: Few) {
  expect_plain_order(plain.shuffled_grid(7, seed), 1, size, jobs)
}

test "a surface that fills several sections, and whose stack is swept, gets the plain order" {
  expect_plain_order(plain.shuffled_grid(50, 1), 8, each(3, 16, 1_000_000_000), 2)
}

test "corners with far more triangles than a star or a queue holds get the plain order" {
  all = List.filled_by(600, n => triangle(n * 7 % few_corners, n * n % 11, n / 50))
  expect_plain_order(all, 1, each(3, 16), each(1, 5))
}
