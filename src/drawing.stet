// A model whose triangles are in their final order, cut into batches that can be worked on apart.
//
// In drawing order a corner is used several times close together. So each batch lists its corners
// as they first come, and the later steps go through those short lists in order.
import parallel
import ./mesh { lookahead }
import ./model { Look, Model, Name, Part, Stretch }
import ./moving { row_at }
import ./paint
import ./vertex_table { Vertices }

// A batch has under twice this many triangles, so its corners can be numbered in 16 bits.
pub const max_batch_size = 2048
pub type BatchSize = Int where 1 <= it <= max_batch_size

// `uses` has three numbers for each triangle, which say where its corners are in the batch's lists.
pub data Batch { stretches: List<Stretch>, uses: List<u16> }

// The positions, the texture coordinates or the normals.
pub data Table {
  vertices: Vertices,
  colors: List<u8> = [],

  // For each batch, the vertex of each of its corners. They count from 1, and 0 means none. A
  // batch's list is empty if none of its corners has one.
  numbers: List<List<u32>> = [],
}

// A vertex's line, and its paint, which is empty if it has none.
pub spec data Vertex { line: List<u8>, paint: List<u8> }

pub spec fn Table.all_vertices(self) -> List<Vertex> {
  range_list(0, @vertices.given.size).map(at => {
    Vertex { line: @vertices.given[at], paint: row_at(@colors, at, paint.color_size) }
  })
}

pub spec fn Table.vertex(self, number: Int) -> Vertex? { @all_vertices().get(number - 1) }

pub data Drawing {
  notes: List<List<u8>>,
  materials: List<List<u8>>,
  looks: List<Look>,
  names: List<Name>,  // Each part's.
  batches: List<Batch>,
  tables: [Table; 3],
}

pub fn Drawing.new(take model: Model, batch_size: BatchSize = max_batch_size) -> Drawing {
  listed = parallel.map(in_batches(model.stretches(batch_size), batch_size), stretches => {
    list_corners(stretches, model.parts)
  })

  var drawing = Drawing {
    notes: take model.notes,
    materials: take model.materials,
    looks: take model.looks,
    names: model.parts.map(part => part.name),
    batches: [],
    tables: [
      Table { vertices: take model.positions, colors: take model.colors },
      Table { vertices: take model.textures },
      Table { vertices: take model.normals },
    ],
  }

  for Listed { batch, positions, textures, normals } in take listed {
    drawing.batches.push(batch)
    drawing.tables[0].numbers.push(positions)
    drawing.tables[1].numbers.push(textures)
    drawing.tables[2].numbers.push(normals)
  }

  drawing
}

fn in_batches(stretches: [Stretch], batch_size: Size) -> List<List<Stretch>> {
  var batches = List<List<Stretch>>(), first = 0, size = 0
  for at, stretch in stretches {
    size += stretch.size()
    if size < batch_size and at + 1 < stretches.size { continue }
    batches.push(copy stretches[first..at + 1])
    (first, size) = (at + 1, 0)
  }

  batches
}

data Listed {
  batch: Batch,
  positions: List<u32>,
  textures: List<u32> = [],
  normals: List<u32> = [],
}

const recent_bits = 10

simd fn list_corners(stretches: [Stretch], parts: [Part]) -> Listed {
  use_count = 3 * stretches.sum(stretch => stretch.size())
  var uses = List.filled(use_count, u16(0)), keys = List.filled(use_count + 1, u64(0))

  // A corner is listed again unless it's the latest that fell in its slot. This takes no branch.
  var recent_keys = [u64(0); 1 << recent_bits], recent_numbers = [u16(0); 1 << recent_bits]
  var used: Size = 0, count = u16(0)
  for stretch in stretches {
    triangles = parts[stretch.part].triangles[stretch.start..stretch.end]
    for at, triangle in triangles {
      triangles.prefetch(at + 64)
      for corner in triangle.corners {
        key = u64(stretch.part) << 32 | u64(corner)
        slot = Int((corner *% 0x9E37_79B1) >> (32 - recent_bits))
        is_new = recent_keys[slot] != key
        known = recent_numbers[slot]
        number = if is_new { count } else { known }
        (recent_keys[slot], recent_numbers[slot]) = (key, number)
        keys[count] = key
        count += u16(is_new)
        uses[used] = number
        used += 1
      }
    }
  }

  batch = Batch { stretches, uses }
  if stretches.all(stretch => parts[stretch.part].corners.is_empty()) {
    return Listed { batch, positions: keys[..count].map(key => u32.wrap(key)) }
  }

  var positions = List.filled(count, u32(0)), textures = positions, normals = positions
  for number, key in keys[..count] {
    if keys.get(number + lookahead) is some(later) {
      parts[Int(later >> 32)].corners.prefetch(u32.wrap(later))
    }

    corner = parts[Int(key >> 32)].corner(u32.wrap(key))
    (positions[number], textures[number], normals[number]) =
      (corner.position, corner.texture, corner.normal)
  }

  Listed { batch, positions, textures, normals }
}
