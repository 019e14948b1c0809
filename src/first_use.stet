// Moves a model's vertices into the order in which its triangles first use them.
import ./mesh { lookahead, prefetch_ahead }
import ./model { Corner, Model, Part }
import ./moving { move_in_place }
import ./paint
import ./vertex_table { Vertices }

// Each vertex's new number, by its old one. Both count from 1, so 0 means that it has none yet.
type Numbering { new_numbers: List<u32>, count: u32 = 0 }
  claim @new_numbers.size > 0 and @new_numbers[0] == 0

data NewNumbers { positions: List<u32>, textures: List<u32>, normals: List<u32> }

fn Numbering.new(size: Size) -> Numbering { Numbering { new_numbers: List.filled(size + 1, 0) } }

// Gives a vertex the next number, unless it has one. Vertex 0 is a corner's missing one.
inline fn Numbering.use(edit self, vertex: u32) {
  if vertex == 0 or @new_numbers[vertex] != 0 { return }
  @count += 1
  @new_numbers[vertex] = @count
}

// Vertices that no triangle uses go last, in their old order.
fn Numbering.finish(take self) -> List<u32> {
  claim result.size > 0 and result[0] == 0

  for vertex in 1..@new_numbers.size { @use(u32(vertex)) }
  take @new_numbers
}

pub fn arrange(edit model: Model) {
  // Every corner has the same position, texture coordinates, normal and paint as before.
  tested claim model.parts.size == (old model).parts.size
  tested claim every p, part in model.parts {
    identical(part, Part { ..(old model).parts[p], corners: part.corners })
      and every c in 0..part.corner_count {
        is_same(model, part.corner(u32(c)), old model, (old model).parts[p].corner(u32(c)))
      }
  }

  // No vertex is lost or altered.
  tested claim is_permutation(model.positions.lines(), old model.positions.lines())
  tested claim is_permutation(model.textures.lines(), old model.textures.lines())
  tested claim is_permutation(model.normals.lines(), old model.normals.lines())

  var numbers = new_numbers(model)
  renumber(edit model.parts, numbers)
  if not model.colors.is_empty() {
    var places = copy numbers.positions[1..]
    move_in_place(edit model.colors, paint.color_size, edit places)
  }

  move(edit model.positions, edit numbers.positions)
  move(edit model.textures, edit numbers.textures)
  move(edit model.normals, edit numbers.normals)
}

fn move(edit vertices: Vertices, edit new_numbers: [u32]) {
  vertices.edit_rows((edit rows, width) => move_in_place(edit rows, width, edit new_numbers[1..]))
}

fn new_numbers(model: Model) -> NewNumbers {
  claim result.positions.first() == 0
    and result.textures.first() == 0
    and result.normals.first() == 0

  var positions = Numbering(model.positions.size)
  var textures = Numbering(model.textures.size)
  var normals = Numbering(model.normals.size)
  for stretch in model.stretches(1 << 16) {
    part = model.parts[stretch.part]
    triangles = part.triangles
    for at in stretch.start..stretch.end {
      prefetch_ahead(part.corners, triangles, Int(at) + lookahead)
      if triangles.get(Int(at) + lookahead) is some(later) {
        for number in later.corners {
          positions.new_numbers.prefetch(part.corner(number).position)
          textures.new_numbers.prefetch(part.corner(number).texture)
          normals.new_numbers.prefetch(part.corner(number).normal)
        }
      }

      for number in triangles[at].corners {
        positions.use(part.corner(number).position)
        textures.use(part.corner(number).texture)
        normals.use(part.corner(number).normal)
      }
    }
  }

  NewNumbers {
    positions: positions.finish(),
    textures: textures.finish(),
    normals: normals.finish(),
  }
}

fn renumber(edit parts: [Part], numbers: NewNumbers) {
  tested claim every p, part in parts { is_renumbered(part, (old parts)[p], numbers) }

  for edit part in parts { renumber_part(edit part, numbers) }
}

fn renumber_part(edit part: Part, numbers: NewNumbers) {
  tested claim is_renumbered(part, old part, numbers)

  if part.corners.is_empty() {
    part.corners = List.filled_by(part.corner_count, number => Corner { position: u32(number) })
  }

  for edit corner in part.corners {
    corner = Corner {
      position: numbers.positions[corner.position],
      texture: numbers.textures[corner.texture],
      normal: numbers.normals[corner.normal],
    }
  }
}

spec fn is_same(model: Model, corner: Corner, old_model: Model, old_corner: Corner) -> Bool {
  (positions, old_positions) = (model.positions.lines(), old_model.positions.lines())
  (textures, old_textures) = (model.textures.lines(), old_model.textures.lines())
  (normals, old_normals) = (model.normals.lines(), old_model.normals.lines())
  colors = model.colors.chunks(paint.color_size).list()
  old_colors = old_model.colors.chunks(paint.color_size).list()
  is_same_row(positions, corner.position, old_positions, old_corner.position)
    and is_same_row(textures, corner.texture, old_textures, old_corner.texture)
    and is_same_row(normals, corner.normal, old_normals, old_corner.normal)
    and (old_colors.is_empty()
      or is_same_row(colors, corner.position, old_colors, old_corner.position))
}

spec fn is_same_row<T: Exact>(table: [T], number: Int, old_table: [T], old_number: Int) -> Bool {
  if old_number == 0 { return number == 0 }
  1 <= number <= table.size
    and 1 <= old_number <= old_table.size
    and identical(table[number - 1], old_table[old_number - 1])
}

spec fn is_renumbered(part: Part, old_part: Part, numbers: NewNumbers) -> Bool {
  identical(part, Part { ..old_part, corners: part.corners }) and every c, corner in part.corners {
    numbers.positions.get(old_part.corner(u32(c)).position) == corner.position
      and numbers.textures.get(old_part.corner(u32(c)).texture) == corner.texture
      and numbers.normals.get(old_part.corner(u32(c)).normal) == corner.normal
  }
}
