// Splits a notched face by cutting off its ears, one at a time. An ear is a corner that turns
// left, and whose triangle with its two neighbors holds no other corner. An outline that neither
// crosses nor touches itself always has one, and what's left is such an outline too.
import vectors { Vec2 }
import ./tiles { Remainder, Tile, leave_no_gap }

type Point = Vec2<F64>

// How far a cut has to stay from every other corner. Corners that are written in a line are seldom
// quite so once they're rounded, and a cut along that line would leave slivers that face either
// way. So the cuts that are clearly right are made first.
const clearances = [1e-7, 1e-10, 1e-13, 0.0]

// The outline runs counterclockwise, and its size is about 1. Returns none if it runs out of ears.
// A pass tries each corner once, and again after a cut beside it, so the time is quadratic.
pub fn cut_all(take outline: List<Point>) -> List<Tile>? {
  require outline.size >= 3
  claim if result is some(tiles) { leave_no_gap(tiles, outline.size) }

  var remainder = Remainder(outline.size)
  for clearance in clearances {
    var at = 1
    while at < outline.size - 1 {
      if outline.size == 3 or is_ear(outline, at, clearance) {
        remainder.cut(at)
        _ = outline.remove(at)
        at = max(at - 1, 1)
      } else {
        at += 1
      }
    }
  }

  remainder.finish()
}

fn is_ear(outline: [Point], at: Size, clearance: F64) -> Bool {
  (a, b, c) = (outline[at - 1], outline[at], outline[at + 1])
  if b == a or b == c { return true }  // Cutting off a repeated corner changes nothing.

  slack = clearance * (c - a).max_abs_component()
  turn(a, b, c) > slack and not outline.any(point => {
    is_inside =
      turn(c, a, point) >= -slack and turn(a, b, point) >= 0.0 and turn(b, c, point) >= 0.0
    is_inside and point != a and point != b and point != c
  })
}

// Twice the triangle's area, which is negative if it turns right.
fn turn(a: Point, b: Point, c: Point) -> F64 { (b - a).cross(c - a) }
