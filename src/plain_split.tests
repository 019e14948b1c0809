// The rules for splitting a face, in whole numbers, so that nothing is rounded. Nothing here calls
// the code that it checks.

pub type Point = (Int, Int, Int)
pub type Places = (Int, Int, Int)  // A triangle's corners in its face, counting from 0.

fn direction_of(points: [Point], triangle: Places) -> Point {
  (p, q, r) = (points[triangle.0], points[triangle.1], points[triangle.2])
  u = (q.0 - p.0, q.1 - p.1, q.2 - p.2)
  v = (r.0 - p.0, r.1 - p.1, r.2 - p.2)
  (u.1 * v.2 - u.2 * v.1, u.2 * v.0 - u.0 * v.2, u.0 * v.1 - u.1 * v.0)
}

pub fn fan(size: Int) -> List<Places> { List.filled_by(size - 2, at => (0, at + 1, at + 2)) }

fn face_direction(points: [Point]) -> Point {
  all = fan(points.size).map(triangle => direction_of(points, triangle))
  (all.sum(one => one.0), all.sum(one => one.1), all.sum(one => one.2))
}

fn dot(u: Point, v: Point) -> Int { u.0 * v.0 + u.1 * v.1 + u.2 * v.2 }

pub fn has_backward(points: [Point], triangles: [Places]) -> Bool {
  direction = face_direction(points)
  triangles.any(triangle => dot(direction_of(points, triangle), direction) < 0)
}

// Returns the triangles and whether the face is doubtful, or none if the rules leave a choice.
pub fn required(points: [Point]) -> (List<Places>, Bool)? {
  usual = fan(points.size)
  if not has_backward(points, usual) { return (usual, face_direction(points) == (0, 0, 0)) }
  if points.size > 4 { return none }
  other = [(1, 2, 3), (1, 3, 0)].list()
  if has_backward(points, other) { (usual, true) } else { (other, false) }
}

pub fn leaves_no_gap(triangles: [Places], size: Int) -> Bool {
  edges = Set.of(triangles.flat_map(((a, b, c)) => [(a, b), (b, c), (c, a)].list()))
  outline = Set.of(List.filled_by(size, at => (at, (at + 1) % size)))
  triangles.size == size - 2
    and edges.size == 3 * triangles.size
    and edges.has_all(outline)
    and edges.all(((a, b)) => 0 <= a < size and outline.has((a, b)) != edges.has((b, a)))
}

// Whether the outline, seen along the face's direction, neither crosses nor touches itself.
pub fn is_simple(points: [Point]) -> Bool {
  (x, y, z) = face_direction(points)
  seen = points.map(p => if z != 0 {
    (p.0 * z - p.2 * x, p.1 * z - p.2 * y)
  } else {
    (p.0 * y - p.1 * x, p.2)  // With no direction, this puts them all in a line.
  })

  for i, a in seen {
    b = seen[(i + 1) % seen.size]
    for step in 2..seen.size {
      c = seen[(i + step) % seen.size]
      d = seen[(i + step + 1) % seen.size]
      is_between = (a.0 - c.0) * (b.0 - c.0) + (a.1 - c.1) * (b.1 - c.1) <= 0
      if side(a, b, c) == 0 and is_between { return false }
      if side(a, b, c) * side(a, b, d) < 0 and side(c, d, a) * side(c, d, b) < 0 { return false }
    }
  }

  true
}

fn side(a: (Int, Int), b: (Int, Int), c: (Int, Int)) -> Int {
  ((b.0 - a.0) * (c.1 - a.1) - (b.1 - a.1) * (c.0 - a.0)).sign()
}
