// Tries the rules in NOTES.md from file to file, as judged by the slow reader in plain_obj.tests.
import ./joined { arranged }
import ./marks
import ./obj_reader
import ./piece { Unreadable }
import ./plain { SmallCache }
import ./plain_obj { Drawn, Passage, Spelling, file_of, lines_of, view }
import ./reorder { reorder }
import ./reorder_rules { Outcome }

fn reordered(file: Str, size: SmallCache) -> (Text, List<Outcome>) {
  var model = obj_reader.read(file)
  marks.apply(edit model, [])
  outcomes = reorder(edit model, size)
  (arranged(model).into_text() else panic("the input was text"), outcomes)
}

fn misses(drawn: [Drawn], size: Int) -> Int {
  plain.misses(drawn.flat_map(one => one.corners.map(corner => (one.material, corner))), size)
}

test "every triangle keeps its corners, facing, part and look" (
  passages: List<Passage>,
  size: SmallCache,
) {
  file = file_of(passages)
  (written, _) = reordered(file, size)
  expect view(written).map(one => one.key()).sorted() == view(file).map(one => one.key()).sorted()
}

test "a part changes only for fewer misses, as reported" (
  passages: List<Passage>,
  size: SmallCache,
) {
  file = file_of(passages)
  (written, outcomes) = reordered(file, size)
  old_parts = view(file).group_by(one => one.part())
  new_parts = view(written).group_by(one => one.part())
  expect new_parts.keys() == old_parts.keys() and outcomes.size == old_parts.size
  for at, name in old_parts.keys() {
    expect outcomes[at].misses_before == misses(old_parts[name], size)
    expect outcomes[at].misses_after == misses(new_parts[name], size)
    expect outcomes[at].misses_after < outcomes[at].misses_before
      or new_parts[name] == old_parts[name]
  }
}

test "a part first uses its materials in the same order as in the model" (
  passages: List<Passage>,
  size: SmallCache,
) {
  // The file first names them in either order, and a second smoothing group means the plain walk.
  start = each("", "usemtl red\nusemtl blue\n", "usemtl blue\nusemtl red\n")
  end = each("", "s 2\nf 1 2 3\n") + "usemtl blue\nf 1 2 3\nusemtl red\nf 1 2 3\n"
  file = start + file_of(passages + passages) + end
  (written, _) = reordered(file, size)
  new_parts = view(written).group_by(one => one.part())
  for name, given in view(file).group_by(one => one.part()) {
    first_uses = Set.of(given.map(one => one.material)).keys()

    // A part that changes has each material's triangles together.
    var materials = new_parts[name].map(one => one.material)
    materials.dedup()
    expect new_parts[name] == given or materials == first_uses
  }
}

test "order-sensitive triangles keep their sequence" (passages: List<Passage>, size: SmallCache) {
  // This name can cover several parts, whose triangles may alternate.
  file = file_of(passages) + "g x\nf 1 2 3\n# order-sensitive: x\n"
  (written, _) = reordered(file, size)
  expect view(written).filter(one => one.group.has('x'))
    == view(file).filter(one => one.group.has('x'))
}

test "the triangles of parts that are called kept never change places with one another" (
  passages: List<Passage>,
  size: SmallCache,
) {
  file = file_of(passages + passages)  // Twice, so that parts come back.
  (written, outcomes) = reordered(file, size)
  var kept = Set<Text>()
  for at, name in Set.of(view(file).map(one => one.part())).keys() {
    if outcomes[at].verdict.text.starts_with("kept") { kept.add(name) }
  }

  expect view(written).filter(one => kept.has(one.part()))
    == view(file).filter(one => kept.has(one.part()))
}

// Adds a mark for x after one of the model's lines, or at the end of that line.
fn expect_respected_or_refused(mark: Str, passages: [Passage], place: u16) {
  gap = each("\n", " ", "")
  text = file_of(passages) + "g x\nf 1 2 3\nf 4 5 6\nf 3 2 1\n"
  var lines = text.lines().map(line => "{line}")
  at = Int(place) % lines.size
  lines[at] += "{gap}{mark}"
  file = lines.join("\n")
  (written, _) = reordered(file, 3) catch Unreadable(e) {
    expect gap != "\n" and e.line_number == at + 1
    return
  }

  expect view(written).filter(one => one.group.has('x'))
    == view(text).filter(one => one.group.has('x'))
}

test "wherever a mark is written, it's respected or its line is refused" (
  passages: List<Passage>,
  place: u16,
) {
  mark = each("# order-sensitive: x", "##Order-Sensitive x", "#\torder-sensitive:x")
  expect_respected_or_refused(mark, passages, place)
}

test "however a mark is spelled, it's respected or its line is refused" (
  spelling: Spelling,
  passages: List<Passage>,
  place: u16,
) {
  expect_respected_or_refused("{spelling.before_colon()}: x", passages, place)
}

const seven_vertices = "v 1\nv 2\nv 3\nv 4\nv 5\nv 6\nv 7\n"

test "a scattered part is gathered where it began, but only if it's reordered" {
  file = seven_vertices + "g a\nf 1 2 3\ng b\nf 2 3 1\ng a\nf 5 6 7\nf 3 2 4\n"
  expect reordered(file, 3).0 == seven_vertices + "g a\nf 1 2 3\nf 3 2 4\nf 5 6 7\ng b\nf 2 3 1\n"
  expect reordered(file, 14).0
    == "v 1\nv 2\nv 3\nv 5\nv 6\nv 7\nv 4\ng a\nf 1 2 3\ng b\nf 2 3 1\ng a\nf 4 5 6\nf 3 2 7\n"
}

test "gathering gives no triangle a material or a smoothing group that it didn't have" {
  start = seven_vertices + "g a\nf 1 2 3\n"
  file = start + "g b\nf 2 3 1\ng a\ns 1\nf 5 6 7\nf 3 2 4\nusemtl red\nf 3 2 1\n"
  expect reordered(file, 3).0
    == start + "s 1\nf 3 2 4\nf 5 6 7\ng b\ns off\nf 2 3 1\ng a\nusemtl red\ns 1\nf 3 2 1\n"
}

test "a sculpt's paint stays on its vertices" (face: plain_obj.Face) {
  var file = ""
  for n in 1..=70 { file += "v {n.hex(8)}\n#MRGB {n.hex(8)}\n" }
  (written, _) = reordered(file + "f {face.0 * 10} {face.1 * 9} {face.2}\n", 14)
  paint = lines_of(written, "#MRGB").map(line => line.replace("#MRGB ", ""))
  expect paint.map(line => line.size) == [64 * 8, 6 * 8]
  expect paint.join("") == lines_of(written, "v").join("").replace("v ", "")
}

test "paint that follows a tab stays on its vertices" {
  (written, _) = reordered("v 1\nv 2\n#MRGB\tff000001ff000002\nf 2 1 1\n", 14)
  expect written == "v 2\nv 1\n#MRGB ff000002ff000001\nf 1 2 2\n"
}

test "vertices are in first-use order, and none is lost" (
  passages: List<Passage>,
  size: SmallCache,
) {
  file = file_of(passages)
  (written, _) = reordered(file, size)
  used = view(written).flat_map(one => one.corners).join("").replace(";", "\n")
  for keyword in ["v", "vt", "vn"] {
    expected = Set.of(lines_of(used, keyword) + lines_of(file, keyword)).keys()
    expect lines_of(written, keyword) == expected
  }
}
