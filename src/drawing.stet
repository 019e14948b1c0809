// A model whose triangles are in their final order, cut into batches that can be worked on apart.
//
// In drawing order a corner is used several times close together. So each batch lists its corners
// as they first come, and the later steps go through those short lists in order.
part proofs/drawing

import parallel
import ./mesh { are_in_range, lookahead }
import ./model {
  Corner, Look, Model, Name, Part, Stretch, Turn, have_their_looks, turns, turns_in, turns_of,
}
import ./moving { row_at }
import ./paint
import ./vertex_table { Vertices }

// A batch has under twice this many triangles, so its corners can be numbered in 16 bits.
pub const max_batch_size = 2048
pub type BatchSize = Int where 1 <= it <= max_batch_size

// `uses` has three numbers for each triangle, which say where its corners are in the batch's lists.
pub data Batch { stretches: List<Stretch>, uses: List<u16> }

pub type Kind = positions | textures | normals

// The vertices of one kind.
pub data Table {
  vertices: Vertices,
  colors: List<u8> = [],

  // For each batch, the vertex of each of its corners. They count from 1, and 0 means none. A
  // batch's list is empty if none of its corners has one.
  numbers: List<List<u32>> = [],
}

// A vertex's line, and its paint, which is empty if it has none.
pub spec data Vertex { line: List<u8>, paint: List<u8> }

pub spec fn Table.all_vertices(self) -> List<Vertex> {
  range_list(0, @vertices.given.size).map(at => {
    Vertex { line: @vertices.given[at], paint: row_at(@colors, at, paint.color_size) }
  })
}

pub spec fn Table.vertex(self, number: Int) -> Vertex? { @all_vertices().get(number - 1) }

pub data Drawing {
  notes: List<List<u8>>,
  materials: List<List<u8>>,
  looks: List<Look>,
  names: List<Name>,  // Each part's.
  batches: List<Batch>,
  tables: [Table; 3],  // One for each Kind, in an array so that they can be worked on side by side.
}

pub inline fn Drawing.table(self, kind: Kind) -> edit Table { @tables[Int(kind)] }

pub fn Drawing.new(take model: Model, batch_size: BatchSize = max_batch_size) -> Drawing {
  proved require count_from_one(model.parts)

  // The batches have the triangles that the runs draw, each with its part, its look and its
  // corners.
  claim turns_in(result.stretches()) == turns_of(model.runs)
  claim have_their_looks(result.stretches(), model.parts)
  claim result.is_well_formed()
    and every at in 0..result.batches.size { result.listed(at).has_corners_of(model.parts) }

  // All else is handed on as it is.
  claim result.table(:positions).vertices.given == model.positions.given
    and result.table(:positions).colors == model.colors
  claim result.table(:textures).vertices.given == model.textures.given
  claim result.table(:normals).vertices.given == model.normals.given
  claim result.names == model.parts.map(part => part.name) and result.notes == model.notes
  claim result.looks == model.looks and result.materials == model.materials

  groups = in_batches(model.stretches(batch_size), batch_size)
  listed = list_all(groups, model.parts)

  var drawing = Drawing {
    notes: take model.notes,
    materials: take model.materials,
    looks: take model.looks,
    names: model.parts.map(part => part.name),
    batches: [],
    tables: [
      Table { vertices: take model.positions, colors: take model.colors },
      Table { vertices: take model.textures },
      Table { vertices: take model.normals },
    ],
  }

  for Listed { batch, positions, textures, normals } in take listed {
    drawing.batches.push(batch)
    drawing.table(:positions).numbers.push(positions)
    drawing.table(:textures).numbers.push(textures)
    drawing.table(:normals).numbers.push(normals)
  }

  proof flat_map_same(drawing.batches, batch => batch.stretches, groups, group => group)
  drawing
}

fn in_batches(stretches: [Stretch], batch_size: Size) -> List<List<Stretch>> {
  claim result.flat_map(group => group) == stretches

  var batches = List<List<Stretch>>(), first = 0, size = 0
  for at, stretch in stretches {
    invariant batches.flat_map(group => group) == stretches[..first]

    size += stretch.size()
    if size < batch_size and at + 1 < stretches.size { continue }
    batches.push(copy stretches[first..at + 1])
    (first, size) = (at + 1, 0)
  }

  batches
}

data Listed {
  batch: Batch,
  positions: List<u32>,
  textures: List<u32> = [],
  normals: List<u32> = [],
}

fn list_all(groups: [List<Stretch>], parts: [Part]) -> List<Listed> {
  proved require count_from_one(parts)
  claim result.size == groups.size and every at, one in result {
    one.batch.stretches == groups[at] and one.is_well_formed() and one.has_corners_of(parts)
  }

  parallel.map(groups, stretches => list_corners(stretches, parts))
}

const recent_bits = 10

simd fn list_corners(stretches: [Stretch], parts: [Part]) -> Listed {
  proved require count_from_one(parts)
  claim result.batch.stretches == stretches
    and result.is_well_formed()
    and result.has_corners_of(parts)

  use_count = 3 * stretches.sum(stretch => stretch.size())
  var uses = List.filled(use_count, u16(0)), keys = List.filled(use_count + 1, u64(0))

  // A corner is listed again unless it's the latest that fell in its slot. This takes no branch.
  var recent_keys = [u64(0); 1 << recent_bits], recent_numbers = [u16(0); 1 << recent_bits]
  var used: Size = 0, count = u16(0)
  spec var wanted: List<u64> = []
  for done, stretch in stretches {
    invariant are_keys(wanted, turns_in(stretches[..done]), parts)
      and wanted.size == 3 * turns_in(stretches[..done]).size
    invariant used == wanted.size and has_listed(uses, keys, count, wanted)
    invariant are_recent(recent_keys, recent_numbers, keys, count)

    triangles = parts[stretch.part].triangles[stretch.start..stretch.end]
    spec (before, so_far) = (turns_in(stretches[..done]).size, turns_in(stretches[..done + 1]))
    prove so_far == turns_in(stretches[..done]) + turns(stretch.part, stretch.start, stretch.end)
    for at, triangle in triangles {
      invariant are_keys(wanted, so_far, parts) and wanted.size == 3 * (before + at)
      invariant used == wanted.size and has_listed(uses, keys, count, wanted)
      invariant are_recent(recent_keys, recent_numbers, keys, count)

      triangles.prefetch(at + 64)
      for k, corner in triangle.corners {
        invariant are_keys(wanted, so_far, parts) and wanted.size == 3 * (before + at) + k
        invariant used == wanted.size and has_listed(uses, keys, count, wanted)
        invariant are_recent(recent_keys, recent_numbers, keys, count)

        key = u64(stretch.part) << 32 | u64(corner)
        proof key_has_both(stretch.part, corner)
        prove key != 0 and is_key(key, so_far[before + at], k, parts)
        spec (uses_before, keys_before, count_before) = (uses, keys, count)
        slot = Int((corner *% 0x9E37_79B1) >> (32 - recent_bits))
        is_new = recent_keys[slot] != key
        known = recent_numbers[slot]
        number = if is_new { count } else { known }
        (recent_keys[slot], recent_numbers[slot]) = (key, number)
        keys[count] = key
        count += u16(is_new)
        uses[used] = number
        used += 1
        proof one_more_use(uses_before, keys_before, count_before, wanted, key, number)
        spec wanted = wanted + [key]
      }
    }
  }

  proof turns_add_up(stretches)
  batch = Batch { stretches, uses }
  if stretches.all(stretch => parts[stretch.part].corners.is_empty()) {
    return Listed { batch, positions: keys[..count].map(key => u32.wrap(key)) }
  }

  var positions = List.filled(count, u32(0)), textures = positions, normals = positions
  for number, key in keys[..count] {
    invariant positions.size == count and textures.size == count and normals.size == count
    invariant every i in 0..number {
      corner_for(keys[i], parts)
        == Corner { position: positions[i], texture: textures[i], normal: normals[i] }
    }

    if keys.get(number + lookahead) is some(later) {
      parts[Int(later >> 32)].corners.prefetch(u32.wrap(later))
    }

    corner = parts[Int(key >> 32)].corner(u32.wrap(key))
    (positions[number], textures[number], normals[number]) =
      (corner.position, corner.texture, corner.normal)
  }

  Listed { batch, positions, textures, normals }
}

pub spec fn Drawing.stretches(self) -> List<Stretch> { @batches.flat_map(batch => batch.stretches) }

// The number that's written for one of a batch's uses, in one of the tables.
pub spec fn Table.number_for(self, batch: Int, use: Int) -> u32 {
  (@numbers.get(batch) else []).get(use) else 0
}

// Whether each table has a list for each batch, in the order in which the batch first uses them.
pub spec fn Drawing.is_well_formed(self) -> Bool {
  every table in @tables {
    table.numbers.size == @batches.size
      and every at, batch in @batches { uses_in_order(batch.uses, table.numbers[at].size) }
  }
}

// Whether all the numbers below `count` are used, and each comes after all that are below it.
pub spec fn uses_in_order(uses: [u16], count: Int) -> Bool {
  opaque
  (every number in 0..count { is_used_before(uses, uses.size, number) }) and every at, use in uses {
    every number in 0..Int(use) { is_used_before(uses, at, number) }
  }
}

pub spec fn is_used_before(uses: [u16], end: Int, number: Int) -> Bool {
  any at, use in uses { at < end and use == number }
}

pub spec fn count_from_one(parts: [Part]) -> Bool {
  every part in parts { are_in_range(part.triangles, part.corner_count) }
}

spec fn Drawing.listed(self, at: Int) -> Listed {
  require 0 <= at < @batches.size, every table in @tables { at < table.numbers.size }

  Listed {
    batch: @batches[at],
    positions: @table(:positions).numbers[at],
    textures: @table(:textures).numbers[at],
    normals: @table(:normals).numbers[at],
  }
}

// Whether each three uses stand for the corners of the next triangle, in their order.
spec fn Listed.has_corners_of(self, parts: [Part]) -> Bool {
  opaque
  drawn = turns_in(@batch.stretches)
  @batch.uses.size == 3 * drawn.size and every at, use in @batch.uses {
    corner_of(drawn[at / 3], at % 3, parts) == Corner {
      position: @positions.get(use) else 0,
      texture: @textures.get(use) else 0,
      normal: @normals.get(use) else 0,
    }
  }
}

spec fn corner_of(turn: Turn, k: Int, parts: [Part]) -> Corner? {
  part = try parts.get(turn.part)
  numbered_corner(part, try (try part.triangles.get(turn.at)).corners.get(k))
}

spec fn numbered_corner(part: Part, number: u32) -> Corner? {
  if part.corners.is_empty() { Corner { position: number } } else { part.corners.get(number) }
}
