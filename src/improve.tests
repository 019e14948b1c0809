import ./plain { Sketch, SmallCache, few_corners, triangle }

fn part_of(triangles: [Triangle], corner_count: Size) -> Part {
  spans = [Span { look: 0, size: u32(triangles.size) }].filter(span => span.size > 0)
  Part { triangles: from_one(triangles), corner_count: corner_count + 1, spans }
}

// A part's corners count from 1.
fn from_one(triangles: [Triangle]) -> List<Triangle> {
  plain.renumbered(triangles, corner => corner + 1)
}

test "a new order is used if it causes fewer misses" {
  var part = part_of([triangle(0, 1, 2), triangle(4, 5, 6), triangle(2, 1, 3)], 7)
  expect improve(edit part, [Look {}], 3)
    == Outcome { verdict: :reordered, misses_before: 9, misses_after: 7 }
  expect part.triangles == from_one([triangle(0, 1, 2), triangle(2, 1, 3), triangle(4, 5, 6)])
}

test "a tie keeps the old order" {
  given = part_of([triangle(0, 1, 2), triangle(4, 5, 6), triangle(2, 1, 3)], 7)
  var part = copy given
  expect improve(edit part, [Look {}], 16)
    == Outcome { verdict: :no_gain, misses_before: 7, misses_after: 7 }
  expect part == given
}

test "an order that's better than fans is kept" {
  // Two rows fit in the cache, so row by row, each corner is processed just once.
  given = part_of(plain.grid(8), 64)
  in_fans = fans.in_fans(given.triangles, 65, 16).map(at => given.triangles[at])
  expect count_misses(in_fans, 65, 16) > 64
  var part = copy given
  expect improve(edit part, [Look {}], 16)
    == Outcome { verdict: :no_gain, misses_before: 64, misses_after: 64 }
  expect part == given
}

test "an order-sensitive part is left alone, however bad its order" {
  given = Part { ..part_of(plain.shuffled_grid(10, 1), 100), is_order_sensitive: true }
  var part = copy given
  expect improve(edit part, [Look {}], 16).verdict == :order_sensitive and part == given
}

test "a new order keeps each material together" {
  red = triangle(4, 5, 6)
  var part = part_of([triangle(0, 1, 2), red, triangle(2, 1, 3), triangle(7, 8, 9)], 10)
  part.spans = [Span { look: 0, size: 1 }, Span { look: 1, size: 1 }, Span { look: 0, size: 2 }]
  expect improve(edit part, [Look {}, Look { material: 1 }], 3).verdict == :reordered
  expect part.triangles == from_one([triangle(0, 1, 2), triangle(2, 1, 3), triangle(7, 8, 9), red])
  expect part.spans == [Span { look: 0, size: 3 }, Span { look: 1, size: 1 }]
}

test "a real queue agrees that the part is no worse" (sketch: Sketch, size: SmallCache) {
  given = plain.triangles_of(sketch)
  var part = part_of(given, few_corners)
  outcome = improve(edit part, [Look {}], size)
  expect outcome.misses_before == plain.misses(plain.corners_of(given), size)
  expect outcome.misses_after == plain.misses(plain.corners_of(part.triangles), size)
  expect outcome.misses_after < outcome.misses_before or part.triangles == from_one(given)
}
