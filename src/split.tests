import random
import ./plain_split { Places }

fn outcome(points: [Point]) -> (List<Places>, Bool) {
  chosen = choose(copy points)
  triangles = if chosen is :other(other) { copy other } else { fan(points.size) }
  (triangles.map(tile => (Int(tile.a), Int(tile.b), Int(tile.c))), chosen is :doubtful)
}

fn floats(points: [plain_split.Point]) -> List<Point> {
  points.map(((x, y, z)) => Vec3 { x: F64(x), y: F64(y), z: F64(z) })
}

fn split_of(outline: [(Int, Int)]) -> Split { choose(floats(outline.map(((x, y)) => (x, y, 0)))) }

test split_of {
  [(0, 0), (1, 0), (1, 1), (0, 1)]         => :fan
  [(0, 1), (1, 1), (1, 0), (0, 0)]         => :fan
  [(2, 1), (4, 0), (2, 4), (0, 0)]         => :fan
  [(0, 0), (2, 1), (4, 0), (2, 4)]         => :other(other_diagonal())
  [(4, 0), (2, 4), (0, 0), (2, 1)]         => :other(other_diagonal())
  [(0, 0), (1, 0), (2, 0), (2, 2), (0, 2)] => :fan  // Its first triangle has no area.
  [(0, 0), (4, 0), (0, 2), (0, 2)]         => :fan
  [(0, 0), (4, 0), (0, 2), (1, 2)]         => :doubtful
  [(0, 0), (1, 0), (0, 1), (1, 1)]         => :doubtful  // Its halves cancel.
  [(0, 0), (4, 0), (8, 0), (9, 0)]         => :doubtful
  [(3, 3), (3, 3), (3, 3), (3, 3)]         => :doubtful
}

// With so few values, corners often repeat or line up.
fn any_face(edit rng: random.Rng) -> List<plain_split.Point> {
  depth = rng.between(1, 4)
  List.filled_by(rng.between(4, 8), _ => (rng.between(-2, 3), rng.between(-2, 2), rng.below(depth)))
}

// `given` is the same face as `exact`, but may have been turned, scaled and moved.
fn expect_by_the_rules(given: [Point], exact: [plain_split.Point]) {
  (triangles, is_doubtful) = outcome(given)
  expect plain_split.leaves_no_gap(triangles, exact.size)
  expect is_doubtful or not plain_split.has_backward(exact, triangles)
  expect not (is_doubtful and plain_split.is_simple(exact))
}

test "any face is split by the rules, wherever it is" (seed: u64) {
  var rng = random.new(seed)
  offset = each(0.0, -1e15)
  for _ in 0..50 {
    points = any_face(edit rng)
    given = floats(points).map(point => point.map(value => value + offset))
    expect_by_the_rules(given, points)
    if plain_split.required(points) is some(required) { expect outcome(given) == required }
  }
}

test "a face's units don't change its split" (seed: u64) {
  var rng = random.new(seed)
  points = floats(any_face(edit rng))
  exponent = each(1022, 300, -300, -1070)
  expect outcome(points.map(point => point.map(value => value.ldexp(exponent)))) == outcome(points)
}

// Corners are added wherever they keep the outline simple. It's warped if `depth` is over 1.
fn any_simple_face(edit rng: random.Rng, depth: Int) -> List<plain_split.Point> {
  side = rng.between(3, 12)
  var points = [(0, 0, 0), (1, 0, 0), (1, 1, 0), (0, 1, 0)].list()
  for _ in 0..rng.below(300) {
    at = rng.below(points.size)
    points.insert(at, (rng.below(side), rng.below(side), rng.below(depth)))
    if not plain_split.is_simple(points) { _ = points.remove(at) }
  }

  if rng.chance(0.5) { points.reversed() } else { points }
}

test "an outline that neither crosses nor touches itself is never doubtful" (seed: u64) {
  var rng = random.new(seed)
  points = any_simple_face(edit rng, each(1, 4))
  expect_by_the_rules(floats(points), points)
}

test "a tilted outline isn't doubtful, though corners in a line are rounded off it" (seed: u64) {
  var rng = random.new(seed)
  points = any_simple_face(edit rng, 1)
  for distance in [0.0, 1.0, 1e3, 1e6, 1e9, 1e11] {
    across = Vec3 { x: rng.normal(), y: rng.normal(), z: rng.normal() }.normalize_or_zero()
    up = across.cross(Vec3 { x: rng.normal(), y: rng.normal(), z: 1.0 }).normalize_or_zero()
    offset = Vec3 { x: 0.1, y: -0.7, z: 0.3 }.scale(distance)
    tilted = floats(points).map(point => across.scale(point.x) + up.scale(point.y) + offset)
    expect_by_the_rules(tilted, points)
  }
}

test "a cap with a repeated corner, or with a hole that's joined to its rim, is split" {
  outline = each(
    [(0, 0), (6, 0), (6, 5), (6, 5), (3, 1), (3, 1), (0, 5), (0, 0)].list(),
    [(0, 0), (6, 0), (6, 6), (0, 6), (0, 0), (2, 2), (2, 4), (4, 4), (4, 2), (2, 2)].list(),
  )

  for start in 0..outline.size {
    points = (outline[start..] + outline[..start]).map(((y, z)) => (7, y, z))
    expect choose(floats(points)) is not :doubtful
    expect_by_the_rules(floats(points), points)
  }
}
