// Compares the program with the plain version in plain_run.tests, on generated files.
import random
import ./joined { arranged }
import ./last
import ./marks
import ./obj_reader
import ./piece { Unreadable }
import ./plain { SmallCache }
import ./plain_obj { Passage, Preamble, file_of }
import ./plain_run { CantMove, Counts, Tally }
import ./reorder { reorder }

type Answer = saved(List<u8>, List<Counts>, Tally) | refused(Unreadable) | cant_move(CantMove)

type Cut = Int where 5 <= it <= 3000  // The size of the pieces that a file is read in.

const mark = "g x\nf 1 1 1\n# order-sensitive: x"

fn answer(
  file: [u8],
  size: SmallCache,
  cut: Cut,
  triangulate: Bool = false,
  names: [Text] = [],
) -> Answer {
  var model = obj_reader.read(file, cut, triangulate) catch e { return :refused(e) }
  marks.apply(edit model, []) catch _ { panic("the marked part is there") }
  is_last = last.find_parts(model.parts, names.map(name => copy name.bytes)) catch e {
    return :cant_move(:unknown(e.name))
  }

  outcomes = reorder(edit model, size)
  last.move_parts(edit model, is_last) catch _ { return :cant_move(:needs_material) }
  var counts = List<Counts>()
  for at, outcome in outcomes {
    part = model.parts[at]
    counts.push(
      (part.triangles.size, part.used_corner_count(), outcome.misses_before, outcome.misses_after)
    )
  }

  splits = model.splits
  first = splits.doubtful.map(one => (one.line_number, one.name.object, one.name.group))
  tally: Tally = (splits.faces, splits.triangles, splits.doubtful?.faces else 0, first)
  :saved(arranged(model, 1 + cut % 20), counts, tally)
}

fn plain_answer(
  file: [u8],
  size: SmallCache,
  triangulate: Bool = false,
  names: [Text] = [],
) -> Answer {
  (bytes, counts, tally) = plain_run.run(file, size, triangulate, names) catch failure {
    return match failure {
      Unreadable(e) => :refused(e)
      CantMove(e) => :cant_move(e)
    }
  }

  :saved(bytes, counts, tally)
}

fn pick(edit rng: random.Rng, choices: [Str]) -> Text { "{choices[rng.below(choices.size)]}" }

// Mostly as a sculpting program would write it, with some that are long or odd.
fn any_coordinates(edit rng: random.Rng, oddness: Int) -> Text {
  var text = ""
  for _ in 0..if rng.below(20) < oddness { rng.below(9) } else { 3 } {
    text += " {pick(edit rng, ["", "-"])}{rng.below(10)}.{rng.below(1_000_000).zero_pad(6)}"
    if rng.below(40) < oddness {
      text += pick(edit rng, ["e+1", "E-2", " ", "\t", "é", "/", "77"])
    }
  }

  text
}

// A shuffled surface. The seed also picks its line ends, its corners' form and how odd it is.
fn any_sculpt(seed: u64) -> Text {
  var rng = random.new(seed), file = ""
  side = 2 + rng.below(5)
  oddness = rng.below(2) * rng.below(8)
  end = pick(edit rng, ["\n", "\n", "\n", "\r\n", "\r", " \n"])
  forms = ["A", "A", "A/B", "A//C", "A/B/C", "A/B/C", "0000000A/-B"]
  var form = pick(edit rng, forms)
  has_paint = rng.below(4) == 0
  for keyword in ["v", "vt", "vn"] {
    for n in 0..side * side + 2 {
      file += "{keyword}{any_coordinates(edit rng, oddness)}{end}"
      if has_paint and keyword == "v" { file += "#MRGB {n.hex(8)}{end}" }
    }
  }

  for face in plain.shuffled_grid(side, seed) {
    if rng.below(40) < oddness { form = pick(edit rng, forms) }
    if rng.below(20) < oddness {
      file += Preamble.all[rng.below(Preamble.all.size)].line + end
    }

    file += "f"
    for corner in face.corners {
      seam = if rng.below(10) == 0 { 2 } else { 1 }
      file += " " + form
        .replace("A", "{corner + 1}")
        .replace("B", "{corner + seam}")
        .replace("C", "{side * side - corner}")
    }

    file += end
  }

  file + mark
}

test "any sketch gets the plain version's answer" (
  passages: List<Passage>,
  size: SmallCache,
  cut: Cut,
) {
  file = file_of(passages) + mark
  expect answer(file, size, cut) == plain_answer(file, size)
}

test "a sculpt gets the plain version's answer" (seed: u64, size: SmallCache, cut: Cut) {
  file = any_sculpt(seed)
  expect answer(file, size, cut) is :saved(_, _, _)
  expect answer(file, size, cut) == plain_answer(file, size)
}

test "a tab will do wherever a space does" (seed: u64, size: SmallCache, cut: Cut) {
  file = any_sculpt(seed).replace("\t", " ")
  :saved(bytes, counts, tally) =
    answer(file.replace(" ", "\t"), size, cut) else panic("it was refused")
  expect answer(file, size, cut) == :saved(bytes.replace("\t", " "), counts, tally)
}

fn damaged(take text: Text, seed: u64) -> List<u8> {
  var file = text.into_bytes(), rng = random.new(seed)
  for _ in 0..1 + rng.below(2) {
    at = rng.below(file.size - mark.size - 2)
    file[at] = pick(edit rng, ["0", "9", "/", " ", "-", "\n", "\r", "\\", "#", "f", "v", ":"])[0]
  }

  file
}

test "a damaged sculpt gets the plain version's answer" (seed: u64, size: SmallCache, cut: Cut) {
  file = damaged(any_sculpt(seed), seed)
  expect answer(file, size, cut) == plain_answer(file, size)
}

// Faces of three to seven corners in any forms, among settings and more vertices.
fn any_polygons(seed: u64) -> Text {
  var rng = random.new(seed), file = "vt 1\nvt 2\nvn 1\nvn 2\n", count = 0
  suffixes = ["", "/2", "//1", "/1/2", "/-1/-2"]
  form_count = rng.between(1, suffixes.size)
  for _ in 0..rng.between(4, 50) {
    if count < 4 or rng.chance(0.2) {
      count += 1
      file += "v {rng.below(5)} {rng.between(-2, 2)} {rng.below(2)} # {count}\n"
    } else if rng.chance(0.2) {
      file += Preamble.all[rng.below(Preamble.all.size)].line + "\n"
    } else {
      sign = if rng.chance(0.05) { "-" } else { "" }
      corners = List.filled_by(if rng.chance(0.5) { 4 } else { rng.between(3, 7) }, _ => {
        "{sign}{rng.between(1, count)}{pick(edit rng, suffixes[..form_count])}"
      })

      file += "f {corners.join(" ")}\n"
    }
  }

  file + mark
}

test "faces to be split get the plain version's answer" (seed: u64, size: SmallCache, cut: Cut) {
  file = any_polygons(seed)
  expected = plain_answer(file, size, triangulate: true)
  expect expected is :saved(_, _, _) and answer(file, size, cut, triangulate: true) == expected
}

test "damaged polygons get the plain version's answer, with --triangulate or without" (
  seed: u64,
  size: SmallCache,
  cut: Cut,
) {
  file = damaged(any_polygons(seed), seed)
  triangulate = each(false, true)
  expect answer(file, size, cut, triangulate) == plain_answer(file, size, triangulate)
}

// Up to three, which the file may lack.
fn any_names(seed: u64) -> List<Text> {
  var rng = random.new(seed)
  List.filled_by(rng.between(1, 3), _ => {
    pick(
      edit rng,
      if rng.chance(0.7) { ["default", "x"][..] } else { ["a", "b", "y", "x y", "a/x"][..] },
    )
  })
}

test "parts that are named last get the plain version's answer" (
  passages: List<Passage>,
  seed: u64,
  size: SmallCache,
  cut: Cut,
) {
  start = each("", "usemtl red\n") + "v 0 0 0\nf 1 1 1\n"
  file = start + each(file_of(passages + passages) + mark, any_polygons(seed))
  names = any_names(seed)
  expect answer(file, size, cut, triangulate: true, names: names)
    == plain_answer(file, size, triangulate: true, names: names)
}
