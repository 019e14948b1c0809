// The coordinates of a model's positions. They only choose a face's triangles, and are never
// written, so a model of triangles has none read.
import ./mesh { Triangle }
import ./model { Corner }
import ./split { Point }
import ./vertex_table { Vertices }

const lines_per_job = 1024

// They count from 1. A line without three numbers has none, which matters only if a face asks for
// it.
pub type Points { all: List<Point?> }

pub fn Points.new() -> Points { Points { all: [none] } }

// Reads the lines that the table has gained since the last call.
pub fn Points.catch_up(edit self, positions: Vertices) {
  known = @all.size - 1
  @all.grow_to(positions.size + 1, none)
  @all[known + 1..].parallel_chunks(lines_per_job, (start, edit points) => {
    var text = List<u8>()
    positions.write(known + start, points.size, edit text)
    for at, line in text.lines() { points[at] = point_in(line) }
  })
}

pub inline fn Points.prefetch_ahead(self, triangles: [Triangle], at: Size) {
  mesh.prefetch_ahead(@all, triangles, at)
}

// Returns none if any corner's line lacks three numbers.
pub fn Points.of(self, outline: [Corner]) -> List<Point>? {
  var points = List<Point>()
  for corner in outline { points.push(try @all[corner.position]) }
  points
}

fn point_in(line: [u8]) -> Point? {
  [_, x, y, z, ..] = line.cut('#').0.words().list() else return none
  Point { x: try x.to_float(), y: try y.to_float(), z: try z.to_float() }
}
