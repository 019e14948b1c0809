// Reads some whole lines of an OBJ file. Whatever couldn't be carried through a reordering is
// refused, and not dropped.
import ./face_lines { face_margin, past_line_end, read_faces }
import ./faces { Faces, Limits, VertexCounts, max_vertices }
import ./marks
import ./mesh { max_triangles }
import ./model { Corner }
import ./paint
import ./tiles { fan }
import ./vertex_table { Vertices, is_one_line, line_margin }

const blanks = ascii_set(" \t")
pub const line_ends = ascii_set("\r\n")

// How many LFs have to follow a piece's text, so that it can be read many bytes at a time.
pub const margin = max(face_margin, line_margin + 3)

const max_corners = 10_000

pub table Problem  | message: LogLine {
  unsupported      | "expected v, vt, vn, f, o, g, s, usemtl, mtllib or a comment, as in an OBJ mesh"
  continued        | "a line that's continued with a backslash isn't supported"
  too_few_corners  | "this face has fewer than three corners"
  not_a_triangle   | "this face has more than three corners, so use --triangulate"
  too_many_corners | "this face has more than 10,000 corners"
  bad_position     | "this face has a vertex without three numbers"
  bad_corner       | "expected a corner such as 1, 1/2, 1//3 or 1/2/3"
  no_such_vertex   | "this face refers to a vertex that isn't defined above it"
  bad_paint        | "expected eight hexadecimal digits for each color"
  uneven_paint     | "the #MRGB comments don't have exactly one color for each vertex"
  misplaced_mark   | "an order-sensitive mark needs a line of its own"
  too_large        | "the model has too many triangles or vertices to number in 32 bits"
}

pub data Unreadable { line_number: Int, problem: Problem }

// How much of each thing there is in some of a file.
pub data Counts { lines: Int = 0, vertices: VertexCounts = VertexCounts {}, triangles: Int = 0 }

pub fn Counts.plus(self, more: Counts) -> Counts {
  Counts {
    lines: @lines + more.lines,
    vertices: @vertices.plus(more.vertices),
    triangles: @triangles + more.triangles,
  }
}

inline fn Counts.can_be_numbered(self) -> Bool {
  @triangles <= max_triangles and @vertices.are_at_most(max_vertices)
}

pub type Keyword = o | g | s | usemtl

// A line that applies to the faces from `face` on. Both numbers are within the piece.
pub data Setting { keyword: Keyword, value: List<u8>, face: Size, line_number: Int }

// A face with more than three corners. The piece's faces from `start` up to `end` are its fan,
// which stands for it until its vertices are known. All three numbers are within the piece.
pub data Polygon { start: Size, end: Size, line_number: Int }

pub type Piece {
  triangulate: Bool,
  pub readonly line_count: Int = 0,
  pub readonly notes: List<List<u8>> = [],
  pub readonly positions: Vertices = Vertices("v"),
  pub readonly textures: Vertices = Vertices("vt"),
  pub readonly normals: Vertices = Vertices("vn"),
  pub readonly colors: List<u8> = [],
  pub readonly faces: Faces = Faces {},
  pub readonly polygons: List<Polygon> = [],
  pub readonly settings: List<Setting> = [],
  // How many vertices have to come before it, for its faces' sake.
  pub readonly needs: VertexCounts = VertexCounts {},
}
  claim @needs.positions >= 0 and @needs.textures >= 0 and @needs.normals >= 0
  claim @faces.are_aligned() and @faces.are_within(@limits())

inline fn Piece.vertex_counts(self) -> VertexCounts {
  VertexCounts { positions: @positions.size, textures: @textures.size, normals: @normals.size }
}

pub fn Piece.counts(self) -> Counts {
  Counts { lines: @line_count, vertices: @vertex_counts(), triangles: @faces.size() }
}

// Whether its faces refer only to its own vertices and to those before it.
pub spec fn Piece.has_vertices_after(self, before: Counts) -> Bool {
  @needs.positions <= before.vertices.positions <= u32.max_value() - @positions.size
    and @needs.textures <= before.vertices.textures <= u32.max_value() - @textures.size
    and @needs.normals <= before.vertices.normals <= u32.max_value() - @normals.size
}

// Whether a piece that was read ahead is right, now that it's known what comes before it.
pub fn Piece.can_follow(self, before: Counts) -> Bool {
  claim if result { @has_vertices_after(before) }

  before.plus(@counts()).can_be_numbered() and @needs.are_at_most(before.vertices)
}

// Reads a piece, knowing what comes before it. The text ends with the margin.
pub fn read_after(before: Counts, text: [u8], triangulate: Bool = false) -> Piece {
  proved require Limits.of(before.vertices).are_possible()
  claim if succeeds { result.has_vertices_after(before) }

  var piece = Piece { triangulate }, at = 0
  while at < text.size - margin {
    {
      piece.read_line(next_line(text, edit at), before.vertices.plus(piece.vertex_counts()))
      if not before.plus(piece.counts()).can_be_numbered() { fail Problem.too_large }
    } catch problem {
      fail Unreadable { line_number: before.lines + piece.line_count, problem }
    }
  }

  piece
}

// Reads a piece quickly, and without knowing what comes before it. So its faces may use any number,
// and `can_follow` checks them later. Returns none if it has to be left to `read_after`, because it
// has a mistake or a number that counts back.
pub fn read_ahead(text: [u8], triangulate: Bool = false) -> Piece? {
  end = text.size - margin
  var piece = Piece { triangulate }, at = 0
  while at < end {
    start = at
    at = piece.read_run(text, start, end)
    if at > start { continue }

    line = next_line(text, edit at)
    if may_count_back(line) { return none }
    piece.read_line(line, max_vertices) catch _ { return none }
  }

  piece
}

fn may_count_back(line: [u8]) -> Bool { line.first() == 'f' and line.has('-') }

// Reads a run of ordinary lines of one kind, and returns where it ends.
fn Piece.read_run(edit self, text: [u8], at: Size, end: Size) -> Size {
  before = @counts()
  next = match (text[at], text[at + 1]) {
    ('v', 't') => read_vertices(text, at, end, edit @textures)
    ('v', 'n') => read_vertices(text, at, end, edit @normals)
    ('v', _) => read_vertices(text, at, end, edit @positions)
    ('f', _) => {
      progress = read_faces(text, at, end, edit @faces)
      note_use(edit @needs, before.vertices, progress.highest)
      progress.at
    }
    else => return at
  }

  after = @counts()
  @line_count += after.triangles
    - before.triangles
    + after.vertices.total()
    - before.vertices.total()
  next
}

simd fn read_vertices(text: [u8], start: Size, end: Size, edit vertices: Vertices) -> Size {
  claim vertices.size >= old vertices.size

  prefix_size = vertices.prefix.size
  prefix = vertices.prefix.bytes.load_le64_padded()
  prefix_bits = (u64(1) << (8 * prefix_size)) - 1
  var at = start
  while at < end and text.load_le64(at) & prefix_bits == prefix {
    line_end = vertices.push_packed(text, at + prefix_size) else break
    at = past_line_end(text, line_end) else panic("a line was packed to its end")
  }

  at
}

// A piece needs the vertices that it has used and doesn't have.
inline fn note_use(edit needs: VertexCounts, own: VertexCounts, used: VertexCounts) {
  claim needs.positions == max(old needs.positions, used.positions - own.positions)
  claim needs.textures == max(old needs.textures, used.textures - own.textures)
  claim needs.normals == max(old needs.normals, used.normals - own.normals)

  needs.positions = max(needs.positions, used.positions - own.positions)
  needs.textures = max(needs.textures, used.textures - own.textures)
  needs.normals = max(needs.normals, used.normals - own.normals)
}

// Returns the line at `at` without the space around it, and moves on to the next.
inline fn next_line(text: [u8], edit at: Int) -> [u8] {
  claim is_one_line(result)

  start = at
  end = start + text[start..].find_in_or_end(line_ends)
  at = if text[end..].starts_with("\r\n") { end + 2 } else { end + 1 }
  text[start..end].trim()
}

// `highest` has the highest number that a face on this line may use in each table.
fn Piece.read_line(edit self, line: [u8], highest: VertexCounts) {
  proved require is_one_line(line)
  claim @needs_no_more(old self, highest)

  @line_count += 1
  if line.is_empty() { return }
  if marks.has_misplaced_mark(line) { fail Problem.misplaced_mark }
  if line[0] == '#' { return @read_comment(line) }
  if line.ends_with("\\") { fail Problem.continued }

  var keyword_size = 1
  while keyword_size < line.size and not blanks.has(line[keyword_size]) { keyword_size += 1 }
  rest = line[keyword_size..].trim_start()
  match line[..keyword_size] {
    "f" => @read_face(rest, highest)
    "v" => @positions.push(line)
    "vt" => @textures.push(line)
    "vn" => @normals.push(line)
    "mtllib" => @notes.push(copy line)
    "o" => @add_setting(:o, rest)
    "g" => @add_setting(:g, rest)
    "s" => @add_setting(:s, rest)
    "usemtl" => @add_setting(:usemtl, rest)
    else => fail Problem.unsupported
  }
}

fn Piece.read_comment(edit self, line: [u8]) {
  if not paint.is_paint(line) { return @notes.push(copy line) }
  if not paint.read_line(line, edit @colors) { fail Problem.bad_paint }
}

fn Piece.add_setting(edit self, keyword: Keyword, value: [u8]) {
  @settings.push(Setting { keyword, value, face: @faces.size(), line_number: @line_count })
}

fn Piece.read_face(edit self, text: [u8], highest: VertexCounts) {
  claim @needs_no_more(old self, highest)

  var at = 0
  a = @use_corner(text, edit at, highest)
  b = @use_corner(text, edit at, highest)
  c = @use_corner(text, edit at, highest)
  if is_at_end(text, at) { return @faces.push([a, b, c]) }
  @read_polygon([a, b, c], text[at..], highest)
}

// `text` has the corners after the first three.
fn Piece.read_polygon(edit self, take outline: List<Corner>, text: [u8], highest: VertexCounts) {
  proved require outline.all(corner => @limits().allows(corner))
  claim @needs_no_more(old self, highest)

  if not @triangulate { fail Problem.not_a_triangle }
  var at = 0
  while not is_at_end(text, at) {
    invariant outline.all(corner => @limits().allows(corner))

    if outline.size == max_corners { fail Problem.too_many_corners }
    outline.push(@use_corner(text, edit at, highest))
  }

  start = @faces.size()
  @faces.push_tiles(outline, fan(outline.size))
  @polygons.push(Polygon { start, end: @faces.size(), line_number: @line_count })
}

// Reads a corner, and notes the vertices that it needs.
inline fn Piece.use_corner(edit self, text: [u8], edit at: Int, highest: VertexCounts) -> Corner {
  corner = read_corner(text, edit at, highest)
  own = @vertex_counts()
  used = VertexCounts {
    positions: corner.position,
    textures: corner.texture,
    normals: corner.normal,
  }

  note_use(edit @needs, own, used)
  corner
}

fn is_at_end(text: [u8], at: Int) -> Bool { at == text.size or text[at] == '#' }

// Reads `1`, `1/2`, `1//3` or `1/2/3`, and the blanks after it.
inline fn read_corner(text: [u8], edit at: Int, counts: VertexCounts) -> Corner {
  claim if succeeds {
    1 <= result.position <= counts.positions
      and result.texture <= max(counts.textures, 0)
      and result.normal <= max(counts.normals, 0)
  }

  if is_at_end(text, at) { fail Problem.too_few_corners }
  var corner = Corner { position: read_index(text, edit at, counts.positions) }
  if accept(text, edit at, '/') {
    if text.get(at) != '/' { corner.texture = read_index(text, edit at, counts.textures) }

    if accept(text, edit at, '/') { corner.normal = read_index(text, edit at, counts.normals) }
  }

  if not is_at_end(text, at) and not blanks.has(text[at]) { fail Problem.bad_corner }
  while at < text.size and blanks.has(text[at]) { at += 1 }
  corner
}

// Reads the number of one of `count` vertices. A negative number counts back from the latest.
inline fn read_index(text: [u8], edit at: Int, count: Size) -> u32 {
  claim if succeeds { 1 <= result <= count }
  claim if succeeds {
    if text[old at] == '-' {
      result == count + 1 - value_of_digits(text[old at + 1..at], 10)
    } else {
      result == value_of_digits(text[old at..at], 10)
    }
  }

  is_relative = accept(text, edit at, '-')
  start = at
  var number: Size = 0
  while at < text.size and text[at].is_digit() {
    longer = number * 10 + (text[at] - '0')
    if longer > count { fail Problem.no_such_vertex }
    number = longer
    at += 1
  }

  if at == start { fail Problem.bad_corner }
  if number == 0 { fail Problem.no_such_vertex }
  u32(if is_relative { count + 1 - number } else { number })
}

inline fn accept(text: [u8], edit at: Int, byte: u8) -> Bool {
  if text.get(at) != byte { return false }
  at += 1
  true
}

// The highest numbers that its faces may have, for all that's been noted.
spec fn Piece.limits(self) -> Limits {
  Limits {
    positions: @needs.positions + @positions.size,
    textures: @needs.textures + @textures.size,
    normals: @needs.normals + @normals.size,
  }
}

// Whether all that it has come to need since `earlier` is for numbers up to `highest`.
spec fn Piece.needs_no_more(self, earlier: Piece, highest: VertexCounts) -> Bool {
  @needs.positions <= max(earlier.needs.positions, highest.positions - earlier.positions.size)
    and @needs.textures <= max(earlier.needs.textures, highest.textures - earlier.textures.size)
    and @needs.normals <= max(earlier.needs.normals, highest.normals - earlier.normals.size)
}
