// Triangles as the file gives them, while they're being read and split, and before their corners
// are numbered.
import ./mesh { Triangle, are_in_range }
import ./model { Corner }
import ./tiles { Tile, leave_no_gap }

// Each triangle's numbers in the file's three tables. `textures` and `normals` may stop early, and
// the triangles after that have none.
pub data Faces {
  positions: List<Triangle> = [],
  textures: List<Triangle> = [],
  normals: List<Triangle> = [],
}

const missing = Triangle { corners: [0, 0, 0] }

pub fn Faces.size(self) -> Size { @positions.size }

pub spec fn Faces.corner(self, at: Int, k: Int) -> Corner {
  Corner {
    position: number_at(@positions, at, k),
    texture: number_at(@textures, at, k),
    normal: number_at(@normals, at, k),
  }
}

pub spec data Face { a: Corner, b: Corner, c: Corner }

pub spec fn Faces.all(self) -> List<Face> {
  opaque

  claim result.size == @positions.size
  claim every at, face in result {
    face == Face { a: @corner(at, 0), b: @corner(at, 1), c: @corner(at, 2) }
  }

  range_list(0, @positions.size)
    .map(at => Face { a: @corner(at, 0), b: @corner(at, 1), c: @corner(at, 2) })
}

pub spec fn Faces.are_aligned(self) -> Bool {
  max(@textures.size, @normals.size) <= @positions.size
}

pub spec fn number_at(column: [Triangle], at: Int, k: Int) -> u32 {
  if 0 <= at < column.size and 0 <= k < 3 { column[at].corners[k] } else { 0 }
}

// How many vertices there are in each of the file's tables, which is also the highest number there.
pub data VertexCounts { positions: Int = 0, textures: Int = 0, normals: Int = 0 }

pub inline fn VertexCounts.plus(self, more: VertexCounts) -> VertexCounts {
  VertexCounts {
    positions: @positions + more.positions,
    textures: @textures + more.textures,
    normals: @normals + more.normals,
  }
}

pub inline fn VertexCounts.total(self) -> Int { @positions + @textures + @normals }

pub inline fn VertexCounts.are_at_most(self, other: VertexCounts) -> Bool {
  @positions <= other.positions and @textures <= other.textures and @normals <= other.normals
}

// Vertices are numbered in 32 bits.
pub const max_vertices = VertexCounts {
  positions: u32.max_value(),
  textures: u32.max_value(),
  normals: u32.max_value(),
}

// The highest number that may be used in each table.
pub spec data Limits { positions: Int, textures: Int, normals: Int }

pub spec fn Limits.of(counts: VertexCounts) -> Limits {
  Limits { positions: counts.positions, textures: counts.textures, normals: counts.normals }
}

pub spec fn Limits.are_possible(self) -> Bool {
  0 <= min(@positions, min(@textures, @normals))
    and max(@positions, max(@textures, @normals)) <= u32.max_value()
}

pub spec fn Limits.allows(self, corner: Corner) -> Bool {
  0 < corner.position <= @positions
    and corner.texture <= max(@textures, 0)
    and corner.normal <= max(@normals, 0)
}

// Whether each corner has a position, and no number is over its limit. No table can have 2^32
// vertices, so that limit stands for a position of 0.
pub spec fn Faces.are_within(self, limits: Limits) -> Bool {
  (limits.positions > u32.max_value() or are_in_range(@positions, limits.positions + 1))
    and are_at_most(@textures, limits.textures)
    and are_at_most(@normals, limits.normals)
}

pub spec fn are_at_most(column: [Triangle], limit: Int) -> Bool {
  every numbers in column {
    every k in 0..3 { numbers.corners[k] <= max(limit, 0) }
  }
}

pub fn Faces.push(edit self, corners: [Corner; 3]) {
  claim if (old self).are_aligned() {
    @are_aligned()
      and @all() == (old self).all() + [Face { a: corners[0], b: corners[1], c: corners[2] }]
  }

  claim every limits: Limits {
    if (old self).are_within(limits) and corners.all(corner => limits.allows(corner)) {
      @are_within(limits)
    }
  }

  textures = Triangle { corners: [corners[0].texture, corners[1].texture, corners[2].texture] }
  normals = Triangle { corners: [corners[0].normal, corners[1].normal, corners[2].normal] }
  push_if_used(edit @textures, @size(), textures)
  push_if_used(edit @normals, @size(), normals)
  @positions.push(Triangle {
    corners: [corners[0].position, corners[1].position, corners[2].position],
  })
}

// Adds the triangles of a face with more than three corners.
pub fn Faces.push_tiles(edit self, outline: [Corner], tiles: [Tile]) {
  proved require leave_no_gap(tiles, outline.size)
  claim if (old self).are_aligned() {
    @are_aligned()
      and @all()
        == (old self).all()
          + tiles.map(tile => Face { a: outline[tile.a], b: outline[tile.b], c: outline[tile.c] })
  }

  claim every limits: Limits {
    if (old self).are_within(limits) and outline.all(corner => limits.allows(corner)) {
      @are_within(limits)
    }
  }

  for tile in tiles { @push([outline[tile.a], outline[tile.b], outline[tile.c]]) }
}

// The corners of the face whose fan is the triangles from `start` up to `end`.
pub fn Faces.outline_of_fan(self, start: Size, end: Size) -> List<Corner> {
  require start < end <= @size()
  claim result.size == end - start + 2
  claim result[0] == @corner(start, 0) and result[1] == @corner(start, 1)
  claim every at in 2..result.size { result[at] == @corner(start + at - 2, 2) }
  claim every limits: Limits {
    if @are_within(limits) and limits.positions <= u32.max_value() {
      result.all(corner => limits.allows(corner))
    }
  }

  List.filled_by(end - start + 2, place => {
    (at, k) = (start + max(place - 2, 0), min(place, 2))
    Corner {
      position: @positions[at].corners[k],
      texture: (@textures.get(at) else missing).corners[k],
      normal: (@normals.get(at) else missing).corners[k],
    }
  })
}

inline fn push_if_used(edit column: List<Triangle>, at: Size, numbers: Triangle) {
  if numbers == missing { return }
  column.grow_to(at, missing)
  column.push(numbers)
}

// These make room for more numbers, after any triangles that have none.
pub fn Faces.pad_textures(edit self) { @textures.grow_to(@size(), missing) }
pub fn Faces.pad_normals(edit self) { @normals.grow_to(@size(), missing) }

// Adds the triangles of `more` from `start` up to `end`.
pub fn Faces.extend(edit self, more: Faces, start: Size, end: Size) {
  claim @size() == old @size() + end - start
  claim if (old self).are_aligned() {
    @are_aligned() and @all() == (old self).all() + more.all()[start..end]
  }

  claim every limits: Limits {
    if (old self).are_within(limits) and more.are_within(limits) { @are_within(limits) }
  }

  if start < more.textures.size {
    @pad_textures()
    @textures.extend(more.textures.first_items(end)[start..])
  }

  if start < more.normals.size {
    @pad_normals()
    @normals.extend(more.normals.first_items(end)[start..])
  }

  @positions.extend(more.positions[start..end])
}
