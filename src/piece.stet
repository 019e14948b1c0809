// Reads some whole lines of an OBJ file. Whatever couldn't be carried through a reordering is
// refused, and not dropped.
import ./face_lines { face_margin, past_line_end, read_faces }
import ./faces { Faces, Limits }
import ./marks
import ./mesh { max_triangles }
import ./model { Corner }
import ./paint
import ./tiles { fan }
import ./vertex_table { Vertices, is_one_line, line_margin }

const blanks = ascii_set(" \t")
const line_ends = ascii_set("\r\n")

// How many LFs have to follow a piece's text, so that it can be read many bytes at a time.
pub const margin = max(face_margin, line_margin + 3)

const max_corners = 10_000

pub table Problem  | message: LogLine {
  unsupported      | "expected v, vt, vn, f, o, g, s, usemtl, mtllib or a comment, as in an OBJ mesh"
  continued        | "a line that's continued with a backslash isn't supported"
  too_few_corners  | "this face has fewer than three corners"
  not_a_triangle   | "this face has more than three corners, so use --triangulate"
  too_many_corners | "this face has more than 10,000 corners"
  bad_position     | "this face has a vertex without three numbers"
  bad_corner       | "expected a corner such as 1, 1/2, 1//3 or 1/2/3"
  no_such_vertex   | "this face refers to a vertex that isn't defined above it"
  bad_paint        | "expected eight hexadecimal digits for each color"
  uneven_paint     | "the #MRGB comments don't have exactly one color for each vertex"
  misplaced_mark   | "an order-sensitive mark needs a line of its own"
  too_large        | "the model has too many triangles or vertices to number in 32 bits"
}

pub data Unreadable { line_number: Int, problem: Problem }

// How much of each thing there is in some of a file. Its tables are positions, textures and
// normals.
pub data Counts { lines: Int = 0, vertices: [Int; 3] = [0; 3], triangles: Int = 0 }

pub fn Counts.plus(self, more: Counts) -> Counts {
  Counts {
    lines: @lines + more.lines,
    vertices: [
      @vertices[0] + more.vertices[0],
      @vertices[1] + more.vertices[1],
      @vertices[2] + more.vertices[2],
    ],
    triangles: @triangles + more.triangles,
  }
}

pub type Keyword = o | g | s | usemtl

// A line that applies to the faces from `face` on. Both numbers are within the piece.
pub data Setting { keyword: Keyword, value: List<u8>, face: Size, line_number: Int }

// A face with more than three corners. The piece's faces from `start` up to `end` are its fan,
// which stands for it until its vertices are known. All three numbers are within the piece.
pub data Polygon { start: Size, end: Size, line_number: Int }

pub type Piece {
  triangulate: Bool,
  pub readonly line_count: Int = 0,
  pub readonly notes: List<List<u8>> = [],
  pub readonly tables: [Vertices; 3] = [Vertices("v"), Vertices("vt"), Vertices("vn")],
  pub readonly colors: List<u8> = [],
  pub readonly faces: Faces = Faces {},
  pub readonly polygons: List<Polygon> = [],
  pub readonly settings: List<Setting> = [],
  // How many vertices have to come before it, for its faces' sake.
  pub readonly needs: [Int; 3] = [0; 3],
}
  claim every need in @needs { need >= 0 }
  claim @faces.are_aligned()
  claim @faces.are_within(Limits {
    positions: @needs[0] + @tables[0].size,
    textures: @needs[1] + @tables[1].size,
    normals: @needs[2] + @tables[2].size,
  })

pub fn Piece.counts(self) -> Counts {
  vertices: [Int; 3] = [@tables[0].size, @tables[1].size, @tables[2].size]
  Counts { lines: @line_count, vertices, triangles: @faces.size() }
}

// Whether its faces refer only to its own vertices and to those before it.
pub spec fn Piece.has_vertices_after(self, before: Counts) -> Bool {
  every kind in 0..3 {
    @needs[kind] <= before.vertices[kind] <= u32.max_value() - @tables[kind].size
  }
}

spec fn Piece.stays_after(self, before: Counts?) -> Bool {
  if before is some(counts) { @has_vertices_after(counts) } else { true }
}

// Whether a piece that was read ahead is right, now that it's known what comes before it.
pub fn Piece.can_follow(self, before: Counts) -> Bool {
  claim if result { @has_vertices_after(before) }

  after = before.plus(@counts())
  after.triangles <= max_triangles
    and after.vertices.all(count => count <= u32.max_value())
    and [0, 1, 2].all(kind => @needs[kind] <= before.vertices[kind])
}

// Reads a piece, knowing what comes before it. The text ends with the margin.
pub fn read_after(before: Counts, text: [u8], triangulate: Bool = false) -> Piece {
  proved require every count in before.vertices { 0 <= count <= u32.max_value() }
  claim if succeeds { result.has_vertices_after(before) }

  var piece = Piece { triangulate }, at = 0
  while at < text.size - margin {
    at = piece.read_line_at(text, at, before) catch problem {
      fail Unreadable { line_number: before.lines + piece.line_count, problem }
    }
  }

  piece
}

// Reads a piece quickly, and without knowing what comes before it. Returns none if it has a
// mistake, or a number that counts back.
pub fn read_ahead(text: [u8], triangulate: Bool = false) -> Piece? {
  end = text.size - margin
  var piece = Piece { triangulate }, at = 0
  while at < end {
    next = piece.read_run(text, at, end)
    at = if next > at {
      next
    } else {
      piece.read_line_at(text, at, none) catch _ { return none }
    }
  }

  piece
}

// Reads a run of ordinary lines of one kind, and returns where it ends.
fn Piece.read_run(edit self, text: [u8], at: Size, end: Size) -> Size {
  before = @counts()
  next = match (text[at], text[at + 1]) {
    ('v', 't') => read_vertices(text, at, end, edit @tables[1])
    ('v', 'n') => read_vertices(text, at, end, edit @tables[2])
    ('v', _) => read_vertices(text, at, end, edit @tables[0])
    ('f', _) => {
      progress = read_faces(text, at, end, edit @faces)
      note_use(edit @needs, @tables, progress.highest)
      progress.at
    }
    else => return at
  }

  after = @counts()
  @line_count += after.triangles - before.triangles + after.vertices.sum() - before.vertices.sum()
  next
}

simd fn read_vertices(text: [u8], start: Size, end: Size, edit vertices: Vertices) -> Size {
  claim vertices.size >= old vertices.size

  prefix_size = vertices.prefix.size
  prefix = vertices.prefix.bytes.load_le64_padded()
  prefix_bits = (u64(1) << (8 * prefix_size)) - 1
  var at = start
  while at < end and text.load_le64(at) & prefix_bits == prefix {
    line_end = vertices.push_packed(text, at + prefix_size) else break
    at = past_line_end(text, line_end) else panic("a line was packed to its end")
  }

  at
}

fn note_use(edit needs: [Int; 3], tables: [Vertices; 3], numbers: [Int; 3]) {
  claim every kind in 0..3 {
    needs[kind] == max((old needs)[kind], numbers[kind] - tables[kind].size)
  }

  for kind in 0..3 {
    needs[kind] = max(needs[kind], numbers[kind] - tables[kind].size)
  }
}

// Returns where the next line starts.
fn Piece.read_line_at(edit self, text: [u8], at: Size, before: Counts?) -> Size {
  proved require @stays_after(before)
  claim if succeeds { @stays_after(before) }

  end = at + text[at..].find_in_or_end(line_ends)
  @line_count += 1
  @read_line(text[at..end].trim(), before)
  if text[end..].starts_with("\r\n") { end + 2 } else { end + 1 }
}

fn Piece.read_line(edit self, line: [u8], before: Counts?) {
  proved require is_one_line(line)
  proved require @stays_after(before)
  claim if succeeds { @stays_after(before) }

  if line.is_empty() { return }
  if marks.has_misplaced_mark(line) { fail Problem.misplaced_mark }
  if line[0] == '#' { return @read_comment(line) }
  if line.ends_with("\\") { fail Problem.continued }

  var keyword_size = 1
  while keyword_size < line.size and not blanks.has(line[keyword_size]) { keyword_size += 1 }
  rest = line[keyword_size..].trim_start()
  match line[..keyword_size] {
    "f" => @read_face(rest, before)
    "v" => @add_vertex(0, line, before)
    "vt" => @add_vertex(1, line, before)
    "vn" => @add_vertex(2, line, before)
    "mtllib" => @notes.push(copy line)
    "o" => @add_setting(:o, rest)
    "g" => @add_setting(:g, rest)
    "s" => @add_setting(:s, rest)
    "usemtl" => @add_setting(:usemtl, rest)
    else => fail Problem.unsupported
  }
}

fn Piece.read_comment(edit self, line: [u8]) {
  if not paint.is_paint(line) { return @notes.push(copy line) }
  if not paint.read_line(line, edit @colors) { fail Problem.bad_paint }
}

fn Piece.add_vertex(edit self, kind: Int, line: [u8], before: Counts?) {
  proved require is_one_line(line)

  if before is some(counts) and counts.vertices[kind] + @tables[kind].size == u32.max_value() {
    fail Problem.too_large
  }

  @tables[kind].push(line)
}

fn Piece.add_setting(edit self, keyword: Keyword, value: [u8]) {
  @settings.push(Setting { keyword, value, face: @faces.size(), line_number: @line_count })
}

fn Piece.read_face(edit self, text: [u8], before: Counts?) {
  proved require @stays_after(before)
  claim if succeeds { @stays_after(before) }

  if before is none and text.has('-') { fail Problem.no_such_vertex }  // It's read again later.
  counts = before?.plus(@counts()) else Counts { vertices: [Int(u32.max_value()); 3] }
  var at = 0
  a = read_corner(text, edit at, counts.vertices)
  b = read_corner(text, edit at, counts.vertices)
  c = read_corner(text, edit at, counts.vertices)
  if not is_at_end(text, at) { return @read_polygon([a, b, c], text[at..], counts) }
  if counts.triangles == max_triangles { fail Problem.too_large }

  note_use(edit @needs, @tables, [a.position, a.texture, a.normal])
  note_use(edit @needs, @tables, [b.position, b.texture, b.normal])
  note_use(edit @needs, @tables, [c.position, c.texture, c.normal])
  @faces.push([a, b, c])
}

// `text` has the corners after the first three.
fn Piece.read_polygon(edit self, take outline: List<Corner>, text: [u8], counts: Counts) {
  proved require outline.all(corner => Limits.of(counts.vertices).allows(corner))
  claim every kind in 0..3 {
    @needs[kind] <= max((old @needs)[kind], counts.vertices[kind] - @tables[kind].size)
  }

  if not @triangulate { fail Problem.not_a_triangle }
  var at = 0
  while not is_at_end(text, at) {
    invariant outline.all(corner => Limits.of(counts.vertices).allows(corner))

    if outline.size == max_corners { fail Problem.too_many_corners }
    outline.push(read_corner(text, edit at, counts.vertices))
  }

  tiles = fan(outline.size)
  if counts.triangles + tiles.size > max_triangles { fail Problem.too_large }
  for done, corner in outline {
    invariant every one in outline[..done] {
      one.position <= @needs[0] + @tables[0].size
        and one.texture <= @needs[1] + @tables[1].size
        and one.normal <= @needs[2] + @tables[2].size
    }

    note_use(edit @needs, @tables, [corner.position, corner.texture, corner.normal])
  }

  start = @faces.size()
  @faces.push_tiles(outline, tiles)
  @polygons.push(Polygon { start, end: @faces.size(), line_number: @line_count })
}

fn is_at_end(text: [u8], at: Int) -> Bool { at == text.size or text[at] == '#' }

// Reads `1`, `1/2`, `1//3` or `1/2/3`, and the blanks after it.
inline fn read_corner(text: [u8], edit at: Int, counts: [Int; 3]) -> Corner {
  claim if succeeds {
    1 <= result.position <= counts[0]
      and result.texture <= max(counts[1], 0)
      and result.normal <= max(counts[2], 0)
  }

  if is_at_end(text, at) { fail Problem.too_few_corners }
  var corner = Corner { position: read_index(text, edit at, counts[0]) }
  if accept(text, edit at, '/') {
    if text.get(at) != '/' { corner.texture = read_index(text, edit at, counts[1]) }

    if accept(text, edit at, '/') { corner.normal = read_index(text, edit at, counts[2]) }
  }

  if not is_at_end(text, at) and not blanks.has(text[at]) { fail Problem.bad_corner }
  while at < text.size and blanks.has(text[at]) { at += 1 }
  corner
}

// Reads the number of one of `count` vertices. A negative number counts back from the latest.
inline fn read_index(text: [u8], edit at: Int, count: Size) -> u32 {
  claim if succeeds { 1 <= result <= count }
  claim if succeeds {
    if text[old at] == '-' {
      result == count + 1 - value_of_digits(text[old at + 1..at], 10)
    } else {
      result == value_of_digits(text[old at..at], 10)
    }
  }

  is_relative = accept(text, edit at, '-')
  start = at
  var number: Size = 0
  while at < text.size and text[at].is_digit() {
    longer = number * 10 + (text[at] - '0')
    if longer > count { fail Problem.no_such_vertex }
    number = longer
    at += 1
  }

  if at == start { fail Problem.bad_corner }
  if number == 0 { fail Problem.no_such_vertex }
  u32(if is_relative { count + 1 - number } else { number })
}

inline fn accept(text: [u8], edit at: Int, byte: u8) -> Bool {
  if text.get(at) != byte { return false }
  at += 1
  true
}
