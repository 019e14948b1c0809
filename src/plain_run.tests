// The whole command in its slow and obvious form, which the tuned one has to match byte for byte.
// It shares only the list of problems with the program, and its choice of a face's triangles where
// the rules allow several.
import ./piece { Problem, Unreadable }
import ./plain
import ./plain_split { Places, Point }
import ./split

type Line = List<u8>

data Face {
  name: (Line, Line, Bool) = ([], [], false),  // The object, the group, and if the object is last.
  material: Int = 0,
  smoothing: Line? = none,
  corners: List<[Int; 3]> = [],  // Each has a number in each of the three tables, or 0.
}

data Scene {
  triangulate: Bool,
  notes: List<Line> = [],
  tables: [List<Line>; 3] = [[], [], []],
  colors: List<Line> = [],
  materials: List<Line> = [],
  faces: List<Face> = [],
  split_sizes: List<Int> = [],
  doubtful: List<(Int, Line, Line)> = [],
  bad_position_lines: List<Int> = [],
}

// A part's triangles, distinct corners, misses before and misses after.
pub type Counts = (Int, Int, Int, Int)

// The faces split, their triangles, the doubtful ones, and the first one's line, object and group.
pub type Tally = (Int, Int, Int, (Int, Line, Line)?)

// Why the parts that are named can't be drawn last.
pub type CantMove = unknown(Line) | needs_material

// A part is order-sensitive if its group has an x in it. The file has to mark those itself.
pub fn run(
  file: [u8],
  size: Int,
  triangulate: Bool,
  last: [Text],
) -> (List<u8>, List<Counts>, Tally) {
  var scene = read(file, triangulate)
  var counts = List<Counts>()
  var parts = scene.faces.group_by(face => face.name)
  var reordered = Set<(Line, Line, Bool)>()
  for name in parts.keys() {
    given = parts[name]
    order = plain.fan_order(given.map(cached), size)
    by_material = order.map(at => given[at]).group_by(face => face.material)
    first_uses = Set.of(given.map(face => face.material)).keys()
    proposed = first_uses.flat_map(material => by_material[material])
    before = plain.misses(given.flat_map(cached), size)
    after = if name.1.has('x') { before } else { plain.misses(proposed.flat_map(cached), size) }
    counts.push((given.size, Set.of(given.flat_map(cached)).size, before, min(before, after)))
    if after < before {
      parts[name] = proposed
      reordered.add(name)
    }
  }

  // Gathering decides only which part's turn it is. Each part's triangles come in their own order.
  var turns = Map<((Line, Line, Bool), Bool, Int), Int>(), faces = List<Face>()
  for at, face in scene.faces {
    turns.increment((face.name, face.material != 0, if reordered.has(face.name) { 0 } else { at }))
  }

  for turn, count in turns {
    for _ in 0..count { faces.push(parts[turn.0].remove(0)) }
  }

  scene.faces = with_last(faces, last)
  for kind in 0..3 { arrange(edit scene, kind) }
  sizes = scene.split_sizes
  (write(scene), counts, (sizes.size, sizes.sum(), scene.doubtful.size, scene.doubtful.first()))
}

fn with_last(faces: [Face], names: [Text]) -> List<Face> {
  for name in names {
    if not faces.any(face => face.answers_to(name)) { fail CantMove.unknown(copy name.bytes) }
  }

  moved = faces.sorted_by(face => names.any(name => {
    if faces.any(one => one.is_called(name)) { face.is_called(name) } else { face.answers_to(name) }
  }))

  if not moved.map(face => face.material != 0).is_sorted() { fail CantMove.needs_material }
  moved
}

// Whether that's its part's whole name.
fn Face.is_called(self, name: [u8]) -> Bool {
  whole = [@name.0, @name.1].filter(one => not one.is_empty()).join("/")
  var printed = ""
  for c in whole.utf8_lossy().chars {
    printed.push_char(if c.is_unsafe_to_print() { '\u{FFFD}' } else { c })
  }

  if whole.is_empty() { name == "default" } else { name == whole or name == printed }
}

fn Face.answers_to(self, name: [u8]) -> Bool {
  if @is_called(name) { return true }
  (object, group, _) = @name
  not name.is_empty() and (name == object or name == group or group.words().has(name))
}

fn cached(face: Face) -> List<(Int, [Int; 3])> { face.corners.map(one => (face.material, one)) }

fn arrange(edit scene: Scene, kind: Int) {
  used = scene.faces.flat_map(face => face.corners.map(corner => corner[kind]))
  all = List.filled_by(scene.tables[kind].size, at => at + 1)
  order = Set.of([0].list() + used + all).keys()
  scene.tables[kind] = order[1..].map(number => scene.tables[kind][number - 1])
  if kind == 0 and not scene.colors.is_empty() {
    scene.colors = order[1..].map(number => scene.colors[number - 1])
  }

  for edit face in scene.faces {
    for edit corner in face.corners { corner[kind] = order.find(corner[kind]) else panic("listed") }
  }
}

fn read(file: [u8], triangulate: Bool) -> Scene {
  text = (file.strip_prefix([0xEF, 0xBB, 0xBF]) else file).replace("\r\n", "\n").replace("\r", "\n")
  lines = (text.strip_suffix("\n") else text).split('\n').list()
  var scene = Scene { triangulate }, next = Face {}
  for at, line in lines {
    read_line(line.trim(), at + 1, edit scene, edit next) catch problem {
      fail Unreadable { line_number: at + 1, problem }
    }
  }

  if scene.colors.size != 0 and scene.colors.size != scene.tables[0].size {
    fail Unreadable { line_number: lines.size, problem: :uneven_paint }
  }

  if scene.bad_position_lines.first() is some(line_number) {
    fail Unreadable { line_number, problem: :bad_position }
  }

  scene
}

fn read_line(line: [u8], line_number: Int, edit scene: Scene, edit next: Face) {
  if line.is_empty() { return }
  for at in 0..line.size {
    is_late = line[at] == '#' and line[..at].any(byte => byte != '#')
    if is_late and is_mark(line[at + 1..]) { fail Problem.misplaced_mark }
  }

  if line.strip_prefix("#MRGB") is some(rest) and rest.first() is some(' ' | '\t') {
    for color in rest.trim_start().chunks(8) {
      if color.size < 8 or color.any(digit => digit.to_digit(16) is none) { fail Problem.bad_paint }
      scene.colors.push(color)
    }

    return
  }

  if line[0] == '#' { return scene.notes.push(line) }
  if line.ends_with("\\") { fail Problem.continued }
  keyword = line.cut_in(ascii_set(" \t")).0
  value = line[keyword.size..].trim_start()
  match keyword {
    "v" => scene.tables[0].push(line)
    "vt" => scene.tables[1].push(line)
    "vn" => scene.tables[2].push(line)
    "mtllib" => scene.notes.push(line)
    "o" => next.name = (copy value, next.name.1, true)
    "g" => next.name = (next.name.0, copy value, false)
    "s" => next.smoothing = copy value
    "usemtl" => {
      scene.materials.push_unique(copy value)
      next.material = (scene.materials.find(copy value) else panic("it was just added")) + 1
    }
    "f" => add_face(Face { ..next, corners: corners_of(value, scene) }, line_number, edit scene)
    else => fail Problem.unsupported
  }
}

fn add_face(face: Face, line_number: Int, edit scene: Scene) {
  if face.corners.size == 3 { return scene.faces.push(face) }
  points = face.corners.filter_map(corner => point_of(scene.tables[0][corner[0] - 1]))
  if points.size < face.corners.size { return scene.bad_position_lines.push(line_number) }

  (triangles, is_doubtful) = plain_split.required(points) else programs_choice(points)
  scene.split_sizes.push(triangles.size)
  if is_doubtful { scene.doubtful.push((line_number, face.name.0, face.name.1)) }
  for (a, b, c) in triangles {
    scene.faces.push(Face { ..face, corners: [a, b, c].map(at => face.corners[at]) })
  }
}

// The files that it's given to split have only whole numbers.
fn point_of(line: [u8]) -> Point? {
  numbers = line.cut('#').0.words().map(word => word.to_int())
  if numbers.size < 4 { none } else { (try numbers[1], try numbers[2], try numbers[3]) }
}

// split.tests checks that this choice is a fair one.
fn programs_choice(points: [Point]) -> (List<Places>, Bool) {
  match split.choose(points.map(((x, y, z)) => split.Point { x: F64(x), y: F64(y), z: F64(z) })) {
    :other(tiles) => (tiles.map(tile => (Int(tile.a), Int(tile.b), Int(tile.c))), false)
    else => (plain_split.fan(points.size), true)
  }
}

// Takes what follows a `#`.
pub fn is_mark(comment: [u8]) -> Bool {
  text = comment.trim().lower_ascii()
  if text.starts_with("order-sensitive") { return true }
  spaced = text.map(byte => if byte < 128 { byte } else { u8(' ') })
  (words, some(_)) = spaced.trim().cut(':') else return false
  if words.trim() == "order-sensitive" { return true }
  after_order = words.trim_end_chars(ascii_set(" \t")).strip_prefix("order") else return false
  between = after_order.strip_suffix("sensitive") else return false
  between.all(byte => byte is ' ' | '\t' | '-' | '_')
}

fn corners_of(text: [u8], scene: Scene) -> List<[Int; 3]> {
  var corners = List<[Int; 3]>()
  for word in text.cut('#').0.split_in(ascii_set(" \t")) {
    if word.is_empty() { continue }
    if corners.size == 3 and not scene.triangulate { fail Problem.not_a_triangle }
    if corners.size == 10_000 { fail Problem.too_many_corners }
    var corner = [0; 3]
    fields = word.split('/').list()
    for kind, field in fields {
      if kind == 3 { fail Problem.bad_corner }
      if kind == 1 and field.is_empty() and fields.size > 2 { continue }
      corner[kind] = number_of(field, scene.tables[kind].size)
    }

    corners.push(corner)
  }

  if corners.size < 3 { fail Problem.too_few_corners }
  corners
}

fn number_of(field: [u8], count: Size) -> Int {
  unsigned = field.strip_prefix("-") else field
  digits = unsigned[..unsigned.skip(0, ascii_set("0123456789"))]
  if digits.is_empty() { fail Problem.bad_corner }
  number = digits.parse_digits(10) else fail Problem.no_such_vertex
  if number == 0 or number > count { fail Problem.no_such_vertex }
  if digits.size < unsigned.size { fail Problem.bad_corner }
  if unsigned.size < field.size { count + 1 - number } else { number }
}

fn write(scene: Scene) -> List<u8> {
  var lines = scene.notes + scene.tables[0], last = Face {}
  for chunk in scene.colors.chunks(64) { lines.push(concat(["#MRGB ", chunk.flatten()])) }
  lines += scene.tables[1] + scene.tables[2]
  for face in scene.faces {
    (object, group, object_is_last) = face.name
    is_new = face.name != last.name
    if object_is_last and group != last.name.1 { lines.push(setting("g", group)) }
    if object != last.name.0 or (is_new and object_is_last) { lines.push(setting("o", object)) }
    if is_new and not object_is_last { lines.push(setting("g", group)) }
    if face.material != 0 and (is_new or face.material != last.material) {
      lines.push(setting("usemtl", scene.materials[face.material - 1]))
    }

    if face.smoothing != last.smoothing or (is_new and face.smoothing is not none) {
      lines.push(setting("s", face.smoothing else copy "off".bytes))
    }

    lines.push(setting("f", face.corners.map(corner_text).join(" ")))
    last = face
  }

  lines.flat_map(line => concat([line, "\n"])).replace("\\\n", "\\\n\n")
}

fn setting(keyword: Str, value: [u8]) -> Line {
  concat([keyword, if value.is_empty() { "" } else { " " }, value])
}

fn corner_text(corner: [Int; 3]) -> Text {
  corner.map(number => if number == 0 { "" } else { "{number}" }).join("/").trim_end_chars("/")
}
