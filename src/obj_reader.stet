// Reads a Wavefront OBJ file. Whatever couldn't be carried through a reordering is refused, and not
// dropped.
import ./builder { Builder }
import ./mesh { max_triangles }
import ./model { Corner, Look, Model, Name }
import ./paint
import ./vertex_table { Vertices }

const blanks = ascii_set(" \t")
const line_ends = ascii_set("\r\n")
const byte_order_mark: [u8] = [0xEF, 0xBB, 0xBF]

pub table Problem  | message: LogLine {
  unsupported      | "expected v, vt, vn, f, o, g, s, usemtl, mtllib or a comment, as in an OBJ mesh"
  continued        | "a line that's continued with a backslash isn't supported"
  too_few_corners  | "this face has fewer than three corners"
  too_many_corners | "this face has more than three corners, so export the model as triangles"
  bad_corner       | "expected a corner such as 1, 1/2, 1//3 or 1/2/3"
  no_such_vertex   | "this face refers to a vertex that isn't defined above it"
  bad_paint        | "expected eight hexadecimal digits for each color"
  uneven_paint     | "the #MRGB comments don't have exactly one color for each vertex"
  too_large        | "the model has too many triangles or vertices to number in 32 bits"
}

pub data Unreadable { line_number: Int, problem: Problem }

type Reader {
  model: Model,
  builder: Builder,
  materials: Map<List<u8>, u32>,
  name: Name = Name {},
  look: Look = Look {},
  is_selected: Bool = false,  // Whether the builder knows of the latest name and look.
  triangle_count: Size = 0,
}

pub fn read(file: [u8]) -> Model {
  text = file.strip_prefix(byte_order_mark) else file
  var reader = Reader { model: Model {}, builder: Builder(), materials: Map() }
  var at = 0, line_number = 1
  while at < text.size {
    end = at + text[at..].find_in_or_end(line_ends)
    reader.read_line(text[at..end].trim()) catch problem {
      fail Unreadable { line_number, problem }
    }

    at = if text[end..].starts_with("\r\n") { end + 2 } else { end + 1 }
    line_number += 1
  }

  color_count = reader.model.colors.size / paint.color_size
  if color_count != 0 and color_count != reader.model.positions.size {
    fail Unreadable { line_number: line_number - 1, problem: :uneven_paint }
  }

  (parts, runs, looks) = (take reader.builder).finish(reader.model.positions.size)
  Model { ..take reader.model, materials: reader.materials.keys(), parts, runs, looks }
}

fn Reader.read_line(edit self, line: [u8]) {
  if line.is_empty() { return }
  if line[0] == '#' { return @read_comment(line) }
  if line.ends_with("\\") { fail Problem.continued }

  var keyword_size = 1
  while keyword_size < line.size and not blanks.has(line[keyword_size]) { keyword_size += 1 }
  rest = line[keyword_size..].trim_start()
  match line[..keyword_size] {
    "f" => @read_face(rest)
    "v" => add_vertex(edit @model.positions, line)
    "vt" => add_vertex(edit @model.textures, line)
    "vn" => add_vertex(edit @model.normals, line)
    "mtllib" => @model.notes.push(copy line)
    else => @read_setting(line[..keyword_size], rest)
  }
}

fn Reader.read_comment(edit self, line: [u8]) {
  if not paint.is_paint(line) { return @model.notes.push(copy line) }
  if not paint.read_line(line, edit @model.colors) { fail Problem.bad_paint }
}

fn add_vertex(edit vertices: Vertices, line: [u8]) {
  if vertices.size == u32.max_value() { fail Problem.too_large }
  vertices.push(line)
}

fn Reader.read_setting(edit self, keyword: [u8], value: [u8]) {
  match keyword {
    "o" => @name = Name { ..@name, object: copy value, object_is_last: true }
    "g" => @name = Name { ..@name, group: copy value, object_is_last: false }
    "s" => @look.smoothing = copy value
    "usemtl" => {
      next = u32.of(@materials.size + 1) else fail Problem.too_large
      @look.material = @materials.get_or_insert(value, next)
    }
    else => fail Problem.unsupported
  }

  @is_selected = false
}

fn Reader.read_face(edit self, text: [u8]) {
  var at = 0
  a = read_corner(text, edit at, @model)
  b = read_corner(text, edit at, @model)
  c = read_corner(text, edit at, @model)
  if not is_at_end(text, at) { fail Problem.too_many_corners }
  if @triangle_count == max_triangles { fail Problem.too_large }

  if not @is_selected {
    @builder.select(@name, @look)
    @is_selected = true
  }

  @builder.add(a, b, c)
  @triangle_count += 1
}

fn is_at_end(text: [u8], at: Int) -> Bool { at == text.size or text[at] == '#' }

// Reads `1`, `1/2`, `1//3` or `1/2/3`, and the blanks after it.
inline fn read_corner(text: [u8], edit at: Int, model: Model) -> Corner {
  if is_at_end(text, at) { fail Problem.too_few_corners }
  var corner = Corner { position: read_index(text, edit at, model.positions.size) }
  if accept(text, edit at, '/') {
    if text.get(at) != '/' {
      corner.texture = read_index(text, edit at, model.textures.size)
    }

    if accept(text, edit at, '/') {
      corner.normal = read_index(text, edit at, model.normals.size)
    }
  }

  if not is_at_end(text, at) and not blanks.has(text[at]) { fail Problem.bad_corner }
  while at < text.size and blanks.has(text[at]) { at += 1 }
  corner
}

// Reads the number of one of `count` vertices. A negative number counts back from the latest.
inline fn read_index(text: [u8], edit at: Int, count: Size) -> u32 {
  claim if succeeds { 1 <= result <= count }

  is_relative = accept(text, edit at, '-')
  start = at
  var number: Size = 0
  while at < text.size and text[at].is_digit() {
    longer = number * 10 + (text[at] - '0')
    if longer > count { fail Problem.no_such_vertex }
    number = longer
    at += 1
  }

  if at == start { fail Problem.bad_corner }
  if number == 0 { fail Problem.no_such_vertex }
  u32(if is_relative { count + 1 - number } else { number })
}

inline fn accept(text: [u8], edit at: Int, byte: u8) -> Bool {
  if text.get(at) != byte { return false }
  at += 1
  true
}
