// Chooses the triangles for a face of four or more corners.
import vectors { Vec2, Vec3 }
import ./ears
import ./tiles { Tile, fan, leave_no_gap, other_diagonal }

pub type Point = Vec3<F64>

// A doubtful face gets its fan too.
pub type Split = fan | other(List<Tile>) | doubtful

// The points are the face's corners, and have to be finite.
pub fn choose(take points: List<Point>) -> Split {
  require points.size >= 4
  claim if result is :other(tiles) { leave_no_gap(tiles, points.size) }

  // No triangle is backward, unless the face is doubtful.
  claim match result {
    :fan => not Face(points).has_backward(fan(points.size))
    :other(tiles) => not Face(points).has_backward(tiles)
    :doubtful => true
  }

  // A fan is given up only if it has a backward triangle, or its face has no direction.
  claim result is :fan
    or Face(points).has_backward(fan(points.size))
    or Face(points).direction == Vec3.zero()

  face = Face(points)
  if face.direction == Vec3.zero() { return :doubtful }
  if not face.has_backward(fan(face.points.size)) { return :fan }
  proposed = if face.points.size == 4 { other_diagonal() } else { ears.cut_all(face.outline()) }
  other = proposed else return :doubtful
  if face.has_backward(other) { :doubtful } else { :other(other) }
}

type Face { points: List<Point>, direction: Point }

// The face is moved and scaled, so that no product overflows or vanishes, whatever its units.
fn Face.new(take points: List<Point>) -> Face {
  var low = points[0], high = points[0]
  for point in points { (low, high) = (low.min(point), high.max(point)) }

  // The nearest point of its box goes to the origin, so no coordinate grows and loses digits.
  nearest = low.max(Vec3.zero()).min(high)
  reach = (high - nearest).max(nearest - low)
  for edit point in points { point = scaled(point - nearest, reach) }

  var sum: Point = Vec3.zero()
  for at in 2..points.size { sum += direction_of(points[0], points[at - 1], points[at]) }
  Face { points, direction: scaled(sum, sum) }
}

// Scales by the power of two that brings `reach` to about 1, which rounds nothing.
fn scaled(point: Point, reach: Point) -> Point {
  (_, exponent) = reach.max_abs_component().frexp()
  point.map(value => value.ldexp(-exponent))
}

fn direction_of(p: Point, q: Point, r: Point) -> Point { (q - p).cross(r - p) }

fn Face.has_backward(self, triangles: [Tile]) -> Bool {
  triangles.any(tile => {
    direction_of(@points[tile.a], @points[tile.b], @points[tile.c]).dot(@direction) < 0.0
  })
}

// The corners, as seen along the face's direction.
fn Face.outline(self) -> List<Vec2<F64>> {
  across = @direction.unit_perpendicular() else panic("the face has a direction")
  up = @direction.cross(across)
  @points.map(point => Vec2 { x: point.dot(across), y: point.dot(up) })
}
