// Numbers a part's distinct corners. A viewer draws one material at a time, so triangles share a
// corner only if they have the same material.
part proofs/corners

import ./faces { Faces, number_at }
import ./mesh { Triangle, are_in_range, keeps_apart, lookahead }
import ./model { Corner, Look, Span, materials_in, span_start }

// A hash table. A bucket is one line of the processor's cache, and its slots are compared all at
// once. They fill in order, and one is free if its number is 0. A full bucket spills into the next.
const bucket_size = 4
type Row = [u32; bucket_size]
const free: Row = [0; bucket_size]

data Bucket {
  positions: Row = free,
  textures: Row = free,
  normals: Row = free,
  numbers: Row = free,
}

type Numbers {
  buckets: List<Bucket>,
  corners: List<Corner>,
  materials: List<u32>,  // Each corner's material, if the part has several.
}

// A smooth surface has half a corner for each triangle.
inline fn Numbers.new(triangle_count: Size, has_several_materials: Bool) -> Numbers {
  var numbers = Numbers {
    buckets: List.filled(triangle_count * 5 / 16, Bucket {}),
    corners: [Corner { position: 0 }],
    materials: if has_several_materials { [0] } else { [] },
  }

  numbers.corners.reserve_exact(triangle_count * 9 / 16)
  numbers
}

inline fn home_of(corner: Corner, material: u32, bucket_count: u32) -> u32 {
  sum = corner.position *% 0x9E37_79B1
    +% corner.texture *% 0x85EB_CA77
    +% corner.normal *% 0xC2B2_AE3D
    +% material *% 0x27D4_EB2F
  u32((u64((sum ^ sum >> 15) *% 0x2C1B_3C6D) * u64(bucket_count)) >> 32)
}

// Returns a bit for each slot that has the corner or is free.
inline fn Bucket.candidates(self, corner: Corner) -> u32 {
  var bits = u32(0)
  for k in 0..bucket_size {
    has_it = (@positions[k] == corner.position)
      & (@textures[k] == corner.texture)
      & (@normals[k] == corner.normal)
    bits |= if has_it | (@numbers[k] == 0) { u32(1) << k } else { 0 }
  }

  bits
}

inline fn Bucket.put(edit self, k: Int, corner: Corner, number: u32) {
  (@positions[k], @textures[k], @normals[k]) = (corner.position, corner.texture, corner.normal)
  @numbers[k] = number
}

// Returns the corner's number, giving it the next if it has none.
inline fn Numbers.of(edit self, corner: Corner, material: u32, home: u32) -> u32 {
  proved require @is_sound()
  claim @is_sound() and @materials.is_empty() == (old @materials).is_empty()
  claim (old @corners).is_prefix_of(@corners) and (old @materials).is_prefix_of(@materials)
  claim @has(result, corner, material)

  var at = Int(home)
  loop {
    edit bucket = @buckets[at]
    var candidates = bucket.candidates(corner)
    while candidates != 0 {
      k = candidates.trailing_zeros()
      known = bucket.numbers[k]
      if known == 0 {
        number = u32(@corners.size)
        bucket.put(k, corner, number)
        @corners.push(corner)
        if not @materials.is_empty() { @materials.push(material) }
        return number
      }

      if @materials.is_empty() or @materials[known] == material { return known }
      candidates &= candidates - 1
    }

    at = if at + 1 == @buckets.size { 0 } else { at + 1 }
  }
}

// Makes sure that the table won't be over five eighths full with `more` corners added.
fn Numbers.make_room(edit self, more: Size) {
  proved require @is_sound()
  claim @is_sound() and @corners == old @corners and @materials == old @materials

  if 2 * (@corners.size + more) <= 5 * @buckets.size { return }
  count = u32(@corners.size + more)
  @buckets = []
  @buckets = List.filled(count, Bucket {})
  for number in 1..@corners.size {
    if @corners.get(number + lookahead) is some(later) {
      @buckets.prefetch(home_of(later, @materials.get(number + lookahead) else 0, count))
    }

    var at = home_of(@corners[number], @materials.get(number) else 0, count)
    while not @buckets[at].numbers.has(0) { at = (at + 1) % count }
    @buckets[at].put(@buckets[at].numbers.count(other => other != 0), @corners[number], u32(number))
  }
}

// Triangles are taken a group at a time, so that their corners can be hashed side by side.
const group_size = 128
type Slots = [u32; 3 * group_size]  // One for each corner.

// A named constant as the default would be copied for each part, which is slower than zeroing.
data Group {
  positions: Slots = [0; 3 * group_size],
  textures: Slots = [0; 3 * group_size],
  normals: Slots = [0; 3 * group_size],
  materials: Slots = [0; 3 * group_size],
  homes: Slots = [0; 3 * group_size],
  numbers: Slots = [0; 3 * group_size],
}

inline fn Group.corner(self, at: Int) -> Corner {
  Corner { position: @positions[at], texture: @textures[at], normal: @normals[at] }
}

// A bucket is asked for this many corners ahead, so that it has come from memory when it's needed.
const bucket_lookahead = 24

// Fills in the numbers of the group's first `count` corners.
inline fn Numbers.number_group(edit self, edit group: Group, count: Size) {
  proved require @is_sound()
  claim @is_sound() and @materials.is_empty() == (old @materials).is_empty()
  claim (old @corners).is_prefix_of(@corners) and (old @materials).is_prefix_of(@materials)
  claim group == Group { ..old group, homes: group.homes, numbers: group.numbers }
  claim @has_numbered(group, count)

  bucket_count = u32(@buckets.size)
  for at in 0..count {
    group.homes[at] = home_of(group.corner(at), group.materials[at], bucket_count)
  }

  for home in group.homes[..bucket_lookahead] { @buckets.prefetch(home) }
  for at in 0..count {
    if group.homes.get(at + bucket_lookahead) is some(later) { @buckets.prefetch(later) }
    group.numbers[at] = @of(group.corner(at), group.materials[at], group.homes[at])
  }
}

// A column's numbers for the group of triangles from `start` on.
inline fn load(edit slots: Slots, column: [Triangle], start: Size) {
  claim is_loaded(slots, column, start)

  triangles = column[min(start, column.size)..].first_items(group_size)
  if triangles.size < group_size { slots.fill(0) }
  for at, triangle in triangles {
    column.prefetch(start + group_size + at)
    for k in 0..3 { slots[3 * at + k] = triangle.corners[k] }
  }
}

// Goes through a part's spans. `material` is that of the last one begun, which lasts until `end`.
data SpanCursor { begun: Size = 0, end: Size = 0, material: u32 = 0 }

// The materials of `count` triangles from `start` on.
inline fn SpanCursor.load(
  edit self,
  edit slots: Slots,
  spans: [Span],
  looks: [Look],
  start: Size,
  count: Size,
) {
  proved require @is_at(start, spans, looks)
  claim @is_at(start + count, spans, looks)
  claim every slot in 0..3 * count {
    slots.get(slot) == materials_in(spans, looks).get(start + slot / 3)
  }

  for at in 0..count {
    while start + at == @end {
      invariant @is_at(start + at, spans, looks)

      span = spans[@begun]
      proof model.span_has_its_look(spans, @begun)
      @material = looks[span.look].material
      @end += span.size
      @begun += 1
    }

    slots[3 * at..3 * at + 3].fill(@material)
  }
}

// A part's `corner_count`, given the corners that `number` returned.
pub fn count_of(table: [Corner], position_count: Size) -> Size {
  if table.is_empty() { position_count + 1 } else { table.size }
}

// Returns the triangles, with a number for each corner, and the corners, as in a Part.
pub simd fn number(
  take faces: Faces,
  spans: [Span],
  looks: [Look],
  position_count: Size,
) -> (List<Triangle>, List<Corner>) {
  proved require are_in_range(faces.positions, position_count + 1)
  proved require spans.sum(span => Int(span.size)) == faces.size()

  // Each triangle has the corners that its face had.
  claim result.0.size == faces.size() and are_in_range(result.0, count_of(result.1, position_count))
  claim every at, triangle in result.0 {
    every k in 0..3 {
      model.corner_in(result.1, triangle.corners[k]) == faces.corner(at, k)
    }
  }

  claim keeps_apart(result.0, materials_in(spans, looks))

  spec given = faces
  var triangles = take faces.positions
  is_mixed = spans.any(span => looks[span.look].material != looks[spans[0].look].material)
  spec wanted = materials_in(spans, looks)
  proof if not is_mixed { one_material(spans, looks) }

  // Tables with a row for each position are affordable only for a part that has most of them.
  has_only_positions = faces.textures.is_empty() and faces.normals.is_empty() and not is_mixed
  if has_only_positions and position_count <= triangles.size { return (triangles, []) }

  var numbers = Numbers(triangles.size, is_mixed)
  var group = Group {}, cursor = SpanCursor {}
  for index in 0..triangles.size.ceil_div(group_size) {
    spec done = min(index * group_size, triangles.size)

    invariant numbers.is_sound() and numbers.materials.is_empty() == not is_mixed
    invariant triangles.size == given.size()
      and every at in done..triangles.size { triangles[at] == given.positions[at] }
    invariant if is_mixed { cursor.is_at(done, spans, looks) }

    start = index * group_size
    count = min(group_size, triangles.size - start)
    numbers.make_room(3 * count)
    load(edit group.positions, triangles, start)
    load(edit group.textures, faces.textures, start)
    load(edit group.normals, faces.normals, start)
    if is_mixed {
      cursor.load(edit group.materials, spans, looks, start, count)
    }

    numbers.number_group(edit group, 3 * count)
    for at in 0..count {
      triangles[start + at].corners = [
        group.numbers[3 * at],
        group.numbers[3 * at + 1],
        group.numbers[3 * at + 2],
      ]
    }
  }

  proof numbers_keep_apart(numbers, triangles, given, wanted)
  (triangles, take numbers.corners)
}
