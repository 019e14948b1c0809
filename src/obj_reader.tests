import ./model { Run }
import ./piece { Problem }

const vertices = "v 0 0 0\nv 1 0 0\nv 0 1 0\nvt 0 0\nvt 1 1\nvn 0 0 1\n"

fn corners_in(face: Str) -> List<(u32, u32, u32)> {
  text = vertices + face
  part = read(text).parts[0]
  corners = part.triangles[0].corners.map(number => part.corner(number))
  corners.map(corner => (corner.position, corner.texture, corner.normal))
}

fn problem_in(line: Str) -> Problem? {
  _ = read(vertices + line).parts.size catch e {
    expect e.line_number == 7
    return e.problem
  }

  none
}

test corners_in {
  "f 3 1 2"                  => [(3, 0, 0), (1, 0, 0), (2, 0, 0)]
  "f 1/2 2//1 3/1/1"         => [(1, 2, 0), (2, 0, 1), (3, 1, 1)]
  "f -1/-2/-1 -3 02"         => [(3, 1, 1), (1, 0, 0), (2, 0, 0)]
  " f\t1  1 \t2 # a sliver " => [(1, 0, 0), (1, 0, 0), (2, 0, 0)]
  "f -1 -2 -3\nv 1 1 1"      => [(3, 0, 0), (2, 0, 0), (1, 0, 0)]
}

test problem_in {
  "f 1 2 3"                        => none
  "f"                              => :too_few_corners
  "f 1 2 # 3"                      => :too_few_corners
  "f 1 2 3 1"                      => :not_a_triangle
  "f 1 2 4"                        => :no_such_vertex
  "f 0 1 2"                        => :no_such_vertex
  "f 1 2 -4"                       => :no_such_vertex
  "f 1/3 2 3"                      => :no_such_vertex
  "f 1//2 2 3"                     => :no_such_vertex
  "f 1 2 99999999999999999999999"  => :no_such_vertex
  "f 1 2 x"                        => :bad_corner
  "f 1 2 3.0"                      => :bad_corner
  "f 1 2-1"                        => :bad_corner
  "f 1/ 2 3"                       => :bad_corner
  "f 1 2 3//"                      => :bad_corner
  "f 1/1/1/1 2 3"                  => :bad_corner
  "v 1 2 \\\n3"                    => :continued
  "#MRGB ff000001ff000002FF00000A" => none
  "#MRGB ff000001ff000002ff0000"   => :bad_paint
  "#MRGB ff000001ff000002ff00000g" => :bad_paint
  "#MRGB ff000001ff000002"         => :uneven_paint
  "f 1 2 3 # order-sensitive: a"   => :misplaced_mark
  "o Sphere #2 #Order-sensitive"   => :misplaced_mark
  "o Sphere #2"                    => none
  "g order-sensitive # skin"       => none
  "l 1 2"                          => :unsupported
  "solid skull"                    => :unsupported
}

test "any kind of line ending will do, and so will a byte-order mark" {
  end = each("\n", "\r\n", "\r")
  text = concat([byte_order_mark, "# skull{end}{end}v 1.50 2e0 -0 {end}f 1 1 1{end}"])
  size = each(1, 2, 3, 4, 11, 12, 1000)
  model = read(text, size)
  expect model.notes == ["# skull".bytes] and model.positions.lines() == ["v 1.50 2e0 -0".bytes]
  expect model.parts[0].triangles.size == 1
  expect read(concat([text, "?"]), size) fails Unreadable { line_number: 5, problem: :unsupported }
}

test "a name that comes back is the same part, and one with no triangles is none" {
  text = vertices + "g jaw\nf 1 2 3\ng empty\ng skull\nf 1 2 3\ng jaw\nf 1 2 3\ns 1\nf 3 2 1\n"
  model = read(text)
  expect model.parts.map(part => part.name)
    == [Name { group: copy "jaw".bytes }, Name { group: copy "skull".bytes }]
  expect model.runs
    == [Run { part: 0, size: 1 }, Run { part: 1, size: 1 }, Run { part: 0, size: 2 }]
}

test "a `g` with no name is the same as no group" {
  expect read(vertices + "o a\nf 1 2 3\ng\no a\nf 1 2 3\n").parts.size == 1
  expect read(vertices + "f 1 2 3\ng jaw\ng\nf 1 2 3\n").parts.size == 1
}

test "groups of one name in two objects are two parts" {
  text = vertices + "o left\ng lobe\nf 1 2 3\no right\ng lobe\nf 1 2 3\n"
  expect read(text).parts.size == 2
}

test "a line can be longer than many pieces" {
  note = "# {"x".repeat(each(250..262))}"
  model = read("{note}\r\n{note}{note}\r\n{vertices}f 1 2 3", each(1, 7, 256))
  expect model.notes == [note.bytes, concat([note, note])] and model.parts.size == 1
}

test "a face can't use a vertex from later in the file" {
  text = "v 1\nv 2\nf 1 2 1\nf 1 2 3\nv 3\nf 1 2 3\n"
  expect read(text, each(1..40)) fails Unreadable { line_number: 4, problem: :no_such_vertex }
}

test "a number that counts back is left until it's known what comes before its piece" {
  text = concat([each("f 1 2 -1\n", " \tf\t1 2 -1\n"), "\n".repeat(margin)])
  before = Counts { vertices: VertexCounts { positions: 5 } }
  expect piece.read_ahead(text) is none
  expect piece.read_after(before, text).faces.positions[0].corners == [1, 2, 5]
}

test "a model has a limit of triangles and of vertices, in whichever piece it's reached" {
  (line, before) = each(
    ("f 1 1 1\n", Counts { vertices: VertexCounts { positions: 1 }, triangles: 999_999_999 }),
    ("v 1\n", Counts { vertices: VertexCounts { positions: u32.max_value() - 1 } }),
    ("vt 1\n", Counts { vertices: VertexCounts { textures: u32.max_value() - 1 } }),
    ("vn 1\n", Counts { vertices: VertexCounts { normals: u32.max_value() - 1 } }),
  )

  one = concat([line, "\n".repeat(margin)])
  two = concat([line, one])
  expect piece.read_ahead(one)?.can_follow(before) == true
  expect piece.read_ahead(two)?.can_follow(before) == false
  expect piece.read_after(before, two) fails Unreadable { line_number: 2, problem: :too_large }
}

test "a split face's triangles count toward the limit of triangles" {
  text = concat(["f 1 1 1 1 1\n", "\n".repeat(margin)])
  before = Counts { vertices: VertexCounts { positions: 1 }, triangles: 999_999_997 }
  expect piece.read_after(before, text, triangulate: true).can_follow(before)

  fuller = Counts { ..before, triangles: 999_999_998 }
  expect piece.read_ahead(text, triangulate: true)?.can_follow(fuller) == false
  expect piece.read_after(fuller, text, triangulate: true) fails Unreadable {
    line_number: 1,
    problem: :too_large,
  }
}

test "a face's triangles stand where it stood, with its own corners" {
  text = "v 0 0 0\nv 2 1 0\nv 4 0 0\nv 2 4 0\nvt 0\nvn 0\n"
    + "f 1 1 1\nf 1/1 2 -2//1 4/1/1 # notched\nf 2 3 4 1\nf 2 2 2\n"
  part = read(text, each(1, 20, 1000), triangulate: true).parts[0]
  corners = part.triangles.flat_map(one => one.corners.map(number => part.corner(number)))
  expect corners.map(one => 100 * one.position + 10 * one.texture + one.normal)
    == [100, 100, 100, 200, 301, 411, 200, 411, 110, 200, 300, 400, 200, 400, 100, 200, 200, 200]
}

fn mistake_in_split(lines: Str) -> (Int, Problem)? {
  _ = read(vertices + lines, each(3, 1000), triangulate: true).parts.size catch e {
    return (e.line_number, e.problem)
  }

  none
}

test mistake_in_split {
  "f 1 2"                                => (7, :too_few_corners)
  "f 1 2 3 x"                            => (7, :bad_corner)
  "f 1 2 3 4\nv 1 1 1"                   => (7, :no_such_vertex)
  "f 1 2 3 1/3"                          => (7, :no_such_vertex)
  "f 1 2 3 1 2//2"                       => (7, :no_such_vertex)
  "l 1 2 3 1"                            => (7, :unsupported)
  "p 1"                                  => (7, :unsupported)
  "curv 0 1 1 2"                         => (7, :unsupported)
  "v x\nf 1 2 4\nf 1 2 3 1"              => none
  "f 1 2 3 1\nv x\nf 1 2 3 4\nf 4 3 2 1" => (9, :bad_position)
  "v x\nf 1 2 3 4\nf 1"                  => (9, :too_few_corners)
}

test "a face can have 10,000 corners" {
  text = "{vertices}f 1{" 1 2 3".repeat(3333)} # and no more"
  expect read(text, triangulate: true).parts[0].triangles.size == 9_998
}
