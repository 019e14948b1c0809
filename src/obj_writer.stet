// Writes a model as a Wavefront OBJ file: its notes, then its vertices, and then its triangles.
import ./mesh { lookahead, prefetch_ahead }
import ./model { Corner, Look, Model, Name }
import ./paint
import ./vertex_table { Vertices }

const piece_size = 1 << 18

// Passes the file to `add` a piece at a time.
pub fn write<E>(model: Model, add: fn([u8]) fails E) {
  var out = List<u8>()
  for note in model.notes {
    out.extend(note)
    out.push('\n')
  }

  write_vertices(model.positions, edit out, add)
  for colors in model.colors.chunks(256 * paint.line_size) {
    paint.write(colors, edit out)
    pass_on_if_full(edit out, add)
  }

  write_vertices(model.textures, edit out, add)
  write_vertices(model.normals, edit out, add)

  var name = Name {}, look = Look {}
  model.each_stretch(stretch => {
    part = model.parts[stretch.part]
    is_new_part = part.name != name
    if is_new_part { put_name(edit out, part.name, name) }
    put_look(edit out, model.looks[stretch.look], look, is_new_part, model.materials)
    (name, look) = (part.name, model.looks[stretch.look])
    for at in stretch.start..stretch.end {
      prefetch_ahead(part.corners, part.triangles, at)
      out.push('f')
      for corner in part.triangles[at].corners { put_corner(edit out, part.corner(corner)) }
      out.push('\n')
      pass_on_if_full(edit out, add)
    }
  })

  add(out)
}

fn write_vertices<E>(vertices: Vertices, edit out: List<u8>, add: fn([u8]) fails E) {
  for start in 0..vertices.size by 4096 {
    vertices.write(start, min(start + 4096, vertices.size), edit out)
    pass_on_if_full(edit out, add)
  }
}

inline fn pass_on_if_full<E>(edit out: List<u8>, add: fn([u8]) fails E) {
  if out.size < piece_size { return }
  add(out)
  out.clear()
}

// The line that came last in the input comes last here too, even if it hasn't changed.
fn put_name(edit out: List<u8>, name: Name, previous: Name) {
  if name.object_is_last {
    if name.group != previous.group { put_setting(edit out, "g", name.group) }
    put_setting(edit out, "o", name.object)
  } else {
    if name.object != previous.object { put_setting(edit out, "o", name.object) }
    put_setting(edit out, "g", name.group)
  }
}

// Each part states its look afresh, since some viewers forget it at a new name.
fn put_look(
  edit out: List<u8>,
  look: Look,
  previous: Look,
  is_new_part: Bool,
  materials: [List<u8>],
) {
  if look.material != previous.material or (is_new_part and look.material != 0) {
    if look.material == 0 { panic("triangles with no material come before all others") }
    put_setting(edit out, "usemtl", materials[look.material - 1])
  }

  if look.smoothing != previous.smoothing or (is_new_part and look.smoothing is not none) {
    match look.smoothing {
      some(group) => put_setting(edit out, "s", group)
      none => put_setting(edit out, "s", "off")  // It can't be unset, but this is OBJ's default.
    }
  }
}

fn put_setting(edit out: List<u8>, keyword: Str, value: [u8]) {
  out.extend(keyword)
  if not value.is_empty() { out.push(' ') }
  out.extend(value)
  out.push('\n')
}

inline fn put_corner(edit out: List<u8>, corner: Corner) {
  out.push(' ')
  out.extend_number(corner.position, 10)
  if corner.texture != 0 or corner.normal != 0 { out.push('/') }
  if corner.texture != 0 { out.extend_number(corner.texture, 10) }
  if corner.normal != 0 {
    out.push('/')
    out.extend_number(corner.normal, 10)
  }
}
