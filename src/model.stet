// A model in memory: named parts, whose triangles refer to shared tables of vertices.
import ./mesh { Triangle }
import ./paint { Color }

// What a viewer processes and caches. Each number counts from 1 in its table, and 0 means none.
pub data Corner { position: u32, texture: u32 = 0, normal: u32 = 0 }

// The `o` and `g` lines in effect. Viewers differ on whether a group outlasts the next `o` line, so
// which of the two came last is part of the name.
pub data Name { object: List<u8> = [], group: List<u8> = [], object_is_last: Bool = false }

// Such as "skull/jaw", or "default", which is what OBJ calls a part with no name.
pub fn Name.title(self) -> List<u8> {
  if @object.is_empty() and @group.is_empty() { return copy "default".bytes }
  separator = if @object.is_empty() or @group.is_empty() { "" } else { "/" }
  concat([@object, separator, @group])
}

// Materials are numbered from 1 as they first appear, and 0 means none.
pub data Look { material: u32 = 0, smoothing: List<u8>? = none }

// Each part numbers its own corners, so the work on it doesn't depend on the size of the others.
pub data Part {
  name: Name = Name {},
  is_order_sensitive: Bool = false,
  corners: List<Corner> = [],
  triangles: List<Triangle> = [],
}

// The next `size` triangles of a part, drawn one after another.
pub data Run { part: Size, size: Size, has_material: Bool = false }

// Vertices are lines of the file, borrowed as they're written. No coordinate is ever
// parsed or printed, so none can be rounded.
pub data Model {
  notes: List<List<u8>> = [],  // Comments and `mtllib` lines.
  positions: List<[u8]> = [],
  colors: List<Color> = [],  // One for each position, or none at all.
  textures: List<[u8]> = [],
  normals: List<[u8]> = [],
  materials: List<List<u8>> = [],
  looks: List<Look> = [],
  parts: List<Part> = [],
  runs: List<Run> = [],  // The order in which the parts' triangles are drawn.
}

// Visits each run's triangles in drawing order, with the number of their part.
pub fn Model.each_run<E>(self, visit: fn(Size, [Triangle]) fails E) {
  var drawn = List.filled(@parts.size, 0)
  for run in @runs {
    start = drawn[run.part]
    visit(run.part, @parts[run.part].triangles[start..start + run.size])
    drawn[run.part] += run.size
  }
}
