// Moves a model's vertices into the order in which its triangles first use them.
import ./mesh { lookahead, prefetch_ahead }
import ./model { Corner, Model }

// Each vertex's new number, by its old one. Both count from 1, so 0 means that it has none yet.
type Numbering { new_numbers: List<u32>, count: u32 = 0 }

fn Numbering.new(size: Size) -> Numbering { Numbering { new_numbers: List.filled(size + 1, 0) } }

// Gives a vertex the next number, unless it has one. Vertex 0 is a corner's missing one.
inline fn Numbering.use(edit self, vertex: u32) {
  if vertex == 0 or @new_numbers[vertex] != 0 { return }
  @count += 1
  @new_numbers[vertex] = @count
}

// Vertices that no triangle uses go last, in their old order.
fn Numbering.finish(take self) -> List<u32> {
  for vertex in 1..@new_numbers.size { @use(u32(vertex)) }
  take @new_numbers
}

pub fn arrange(edit model: Model) {
  var positions = Numbering(model.positions.size)
  var textures = Numbering(model.textures.size)
  var normals = Numbering(model.normals.size)
  model.each_run((part, triangles) => {
    corners = model.parts[part].corners
    for at, triangle in triangles {
      prefetch_ahead(corners, triangles, at + lookahead)
      if triangles.get(at + lookahead) is some(later) {
        for number in later.corners {
          positions.new_numbers.prefetch(corners[number].position)
          textures.new_numbers.prefetch(corners[number].texture)
          normals.new_numbers.prefetch(corners[number].normal)
        }
      }

      for number in triangle.corners {
        positions.use(corners[number].position)
        textures.use(corners[number].texture)
        normals.use(corners[number].normal)
      }
    }
  })

  var new_positions = positions.finish()
  var new_textures = textures.finish()
  var new_normals = normals.finish()
  for edit part in model.parts {
    for edit corner in part.corners {
      corner = Corner {
        position: new_positions[corner.position],
        texture: new_textures[corner.texture],
        normal: new_normals[corner.normal],
      }
    }
  }

  if not model.colors.is_empty() {
    var places = copy new_positions[1..]
    move_in_place(edit model.colors, edit places)
  }

  move_in_place(edit model.positions, edit new_positions[1..])
  move_in_place(edit model.textures, edit new_textures[1..])
  move_in_place(edit model.normals, edit new_normals[1..])
}

// Moves each item to its place, counting from 1, with no second copy of the items. The places have
// to be all different, and move along with the items.
//
// Following each cycle would wait for memory at every step. This sweeps instead, so its swaps don't
// depend on each other. Each swap settles one item, and each sweep at least half of those left.
fn move_in_place<T: Any>(edit items: [T], edit places: [u32]) {
  require items.size == places.size

  var is_settled = false
  while not is_settled {
    is_settled = true
    for from in 0..places.size {
      if places.get(from + lookahead) is some(later) {
        items.prefetch(Int(later) - 1)
        places.prefetch(Int(later) - 1)
      }

      to = Int(places[from]) - 1
      if to == from { continue }
      if places[to] == places[from] { panic("two vertices were given one place") }
      items.swap(from, to)
      places.swap(from, to)
      is_settled = false
    }
  }
}
