import random
import ./plain_split { Places }

fn outcome(points: [Point]) -> (List<Places>, Bool) {
  chosen = choose(copy points)
  triangles = if chosen is :other(other) { copy other } else { fan(points.size) }
  (triangles.map(tile => (Int(tile.a), Int(tile.b), Int(tile.c))), chosen is :doubtful)
}

fn floats(points: [plain_split.Point]) -> List<Point> {
  points.map(((x, y, z)) => Vec3 { x: F64(x), y: F64(y), z: F64(z) })
}

fn split_of(outline: [(Int, Int)]) -> Split { choose(floats(outline.map(((x, y)) => (x, y, 0)))) }

test split_of {
  [(0, 0), (1, 0), (1, 1), (0, 1)]         => :fan
  [(0, 1), (1, 1), (1, 0), (0, 0)]         => :fan
  [(2, 1), (4, 0), (2, 4), (0, 0)]         => :fan
  [(0, 0), (2, 1), (4, 0), (2, 4)]         => :other(other_diagonal())
  [(4, 0), (2, 4), (0, 0), (2, 1)]         => :other(other_diagonal())
  [(0, 0), (1, 0), (2, 0), (2, 2), (0, 2)] => :fan  // Its first triangle has no area.
  [(0, 0), (4, 0), (0, 2), (0, 2)]         => :fan
  [(0, 0), (4, 0), (0, 2), (1, 2)]         => :doubtful
  [(0, 0), (1, 0), (0, 1), (1, 1)]         => :doubtful  // Its halves cancel.
  [(0, 0), (4, 0), (8, 0), (9, 0)]         => :doubtful
  [(3, 3), (3, 3), (3, 3), (3, 3)]         => :doubtful
}

// With so few values, corners often repeat or line up.
fn any_face(edit rng: random.Rng) -> List<plain_split.Point> {
  depth = rng.between(1, 4)
  List.filled_by(rng.between(4, 8), _ => (rng.between(-2, 3), rng.between(-2, 2), rng.below(depth)))
}

test "any face is split by the rules" (seed: u64) {
  var rng = random.new(seed)
  for _ in 0..50 {
    points = any_face(edit rng)
    (triangles, is_doubtful) = outcome(floats(points))
    expect plain_split.leaves_no_gap(triangles, points.size)
    expect is_doubtful or not plain_split.has_backward(points, triangles)
    if plain_split.required(points) is some(required) {
      expect (triangles, is_doubtful) == required
    }
  }
}

test "neither a face's units nor its place change its split" (seed: u64) {
  var rng = random.new(seed)
  points = floats(any_face(edit rng))
  (exponent, offset) = each((1022, 0.0), (300, 0.0), (-300, 0.0), (-1070, 0.0), (0, -1e15))
  moved = points.map(point => point.map(value => value.ldexp(exponent) + offset))
  expect outcome(moved) == outcome(points)
}
