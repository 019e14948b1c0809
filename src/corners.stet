// Numbers a part's distinct corners. A viewer draws one material at a time, so triangles share a
// corner only if they have the same material.
import ./mesh { Triangle, lookahead }
import ./model { Corner, Look, Span }

// Each triangle's numbers in the file's three tables. `textures` and `normals` may stop early, and
// the triangles after that have none.
pub data Faces {
  positions: List<Triangle> = [],
  textures: List<Triangle> = [],
  normals: List<Triangle> = [],
}

const missing = Triangle { corners: [0, 0, 0] }

pub fn Faces.size(self) -> Size { @positions.size }

pub fn Faces.push(edit self, corners: [Corner; 3]) {
  textures = Triangle { corners: [corners[0].texture, corners[1].texture, corners[2].texture] }
  normals = Triangle { corners: [corners[0].normal, corners[1].normal, corners[2].normal] }
  push_if_used(edit @textures, @size(), textures)
  push_if_used(edit @normals, @size(), normals)
  @positions.push(Triangle {
    corners: [corners[0].position, corners[1].position, corners[2].position],
  })
}

inline fn push_if_used(edit column: List<Triangle>, at: Size, numbers: Triangle) {
  if numbers == missing { return }
  column.grow_to(at, missing)
  column.push(numbers)
}

// These make room for more numbers, after any triangles that have none.
pub fn Faces.pad_textures(edit self) { @textures.grow_to(@size(), missing) }
pub fn Faces.pad_normals(edit self) { @normals.grow_to(@size(), missing) }

// Adds the triangles of `more` from `start` up to `end`.
pub fn Faces.extend(edit self, more: Faces, start: Size, end: Size) {
  if start < more.textures.size {
    @pad_textures()
    @textures.extend(more.textures.first_items(end)[start..])
  }

  if start < more.normals.size {
    @pad_normals()
    @normals.extend(more.normals.first_items(end)[start..])
  }

  @positions.extend(more.positions[start..end])
}

inline fn corners_at(
  positions: [Triangle],
  textures: [Triangle],
  normals: [Triangle],
  at: Size,
) -> [Corner; 3] {
  position = positions[at].corners
  texture = (textures.get(at) else missing).corners
  normal = (normals.get(at) else missing).corners
  [
    Corner { position: position[0], texture: texture[0], normal: normal[0] },
    Corner { position: position[1], texture: texture[1], normal: normal[1] },
    Corner { position: position[2], texture: texture[2], normal: normal[2] },
  ]
}

// A hash table with linear probing. A slot is free if its number is 0.
data Slot { corner: Corner = Corner { position: 0 }, number: u32 = 0 }

type Numbers {
  slots: List<Slot>,
  corners: List<Corner>,
  materials: List<u32>,  // Each corner's material, if the part has several.
}

inline fn home_of(corner: Corner, material: u32, slot_count: Size) -> Size {
  low = (u64(corner.position) | u64(corner.texture) << 32) *% 0x9E37_79B9_7F4A_7C15
  high = (u64(corner.normal) | u64(material) << 32) *% 0xC2B2_AE3D_27D4_EB4F
  mixed = low +% high
  Int(((mixed ^ mixed >> 32) *% 0xD6E8_FEB8_6659_FD93).mul_high(u64(slot_count)))
}

inline fn Numbers.of(edit self, corner: Corner, material: u32, home: Size) -> u32 {
  var at = home
  loop {
    slot = @slots[at]
    if slot.number == 0 { break }
    if slot.corner == corner and (@materials.is_empty() or @materials[slot.number] == material) {
      return slot.number
    }

    at = if at + 1 == @slots.size { 0 } else { at + 1 }
  }

  number = u32(@corners.size)
  @slots[at] = Slot { corner, number }
  @corners.push(corner)
  if not @materials.is_empty() { @materials.push(material) }
  number
}

// Makes sure that the table won't be over two thirds full with `more` corners added.
fn Numbers.make_room(edit self, more: Size) {
  if 3 * (@corners.size + more) <= 2 * @slots.size { return }
  slot_count = 4 * (@corners.size + more)
  @slots = []
  @slots = List.filled(slot_count, Slot {})
  for number in 1..@corners.size {
    if @corners.get(number + lookahead) is some(later) {
      @slots.prefetch(home_of(later, @materials.get(number + lookahead) else 0, slot_count))
    }

    var at = home_of(@corners[number], @materials.get(number) else 0, slot_count)
    while @slots[at].number != 0 {
      at = if at + 1 == slot_count { 0 } else { at + 1 }
    }

    @slots[at] = Slot { corner: @corners[number], number: u32(number) }
  }
}

// A group's slots are all asked for before any is read, so that they arrive together.
const group_size = 32

// Returns the triangles, with a number for each corner, and the corners, as in a Part.
pub fn number(
  take faces: Faces,
  spans: [Span],
  looks: [Look],
  position_count: Size,
) -> (List<Triangle>, List<Corner>) {
  var triangles = take faces.positions
  is_mixed = spans.any(span => looks[span.look].material != looks[spans[0].look].material)

  // Tables with a row for each position are affordable only for a part that has most of them.
  has_only_positions = faces.textures.is_empty() and faces.normals.is_empty() and not is_mixed
  if has_only_positions and position_count <= triangles.size { return (triangles, []) }

  // A smooth surface has half a corner for each triangle.
  var numbers = Numbers {
    slots: List.filled(triangles.size * 3 / 2, Slot {}),
    corners: [Corner { position: 0 }],
    materials: if is_mixed { [0] } else { [] },
  }

  numbers.corners.reserve_exact(triangles.size * 9 / 16)
  var homes = [[Size(0); 3]; group_size], materials = [u32(0); group_size]
  var next_span = 0, span_end = 0, material = u32(0)
  for start in 0..triangles.size by group_size {
    count = min(group_size, triangles.size - start)
    numbers.make_room(3 * count)
    for k in 0..count {
      if is_mixed and start + k == span_end {
        material = looks[spans[next_span].look].material
        span_end += spans[next_span].size
        next_span += 1
      }

      materials[k] = material
      corners = corners_at(triangles, faces.textures, faces.normals, start + k)
      for j in 0..3 {
        homes[k][j] = home_of(corners[j], material, numbers.slots.size)
        numbers.slots.prefetch(homes[k][j])
      }
    }

    for k in 0..count {
      corners = corners_at(triangles, faces.textures, faces.normals, start + k)
      for j in 0..3 {
        triangles[start + k].corners[j] = numbers.of(corners[j], materials[k], homes[k][j])
      }
    }
  }

  (triangles, take numbers.corners)
}
