// Generated OBJ files, and a slow reader that says what a viewer would draw for one. Nothing here
// calls the program's code.

// A triangle with all that applies to it. Its corners are the text of their vertices.
pub data Drawn {
  object: Text = "",
  group: Text = "",
  last_name: Text = "g",  // Some viewers go by just the latest `o` or `g` line.
  material: Text = "",
  smoothing: Text = "off",
  corners: List<Text> = [],
}

pub fn Drawn.part(self) -> Text { "{@object}|{@group}|{@last_name}" }
pub fn Drawn.key(self) -> Text { "{@part()}|{@material}|{@smoothing}|{@corners}" }

pub fn lines_of(file: Str, keyword: Str) -> List<Text> {
  file.lines().filter(line => line.starts_with("{keyword} ")).map(line => "{line}")
}

pub fn view(file: Str) -> List<Drawn> {
  var drawn = List<Drawn>(), state = Drawn {}, tables = [List<Text>(), List<Text>(), List<Text>()]
  joined = file.replace("\\\n", "")  // A backslash continues any line, even a comment.
  for line in joined.lines() {
    (keyword, rest) = line.cut(' ')
    value = "{rest else ""}"
    match keyword {
      "v" => tables[0].push(line)
      "vt" => tables[1].push(line)
      "vn" => tables[2].push(line)
      "o" => state = Drawn { ..state, object: value, last_name: line }
      "g" => state = Drawn { ..state, group: value, last_name: line }
      "usemtl" => state.material = value
      "s" => state.smoothing = value
      "f" => drawn.push(Drawn {
        ..state,
        corners: value.words().map(word => look_up(word, tables)),
      })
      else => {}
    }
  }

  drawn
}

fn look_up(corner: Str, tables: [List<Text>]) -> Text {
  var text = ""
  for kind, digits in corner.split('/').list() {
    number = digits.to_int() else continue
    text += tables[kind][if number < 0 { tables[kind].size + number } else { number - 1 }] + ";"
  }

  text
}

// A line that may come before some faces.
pub table Preamble | line: Str {
  object_a         | "o a"
  object_b         | "o b"
  group_x          | "g x"
  group_y          | "g y"
  group_x_y        | "g x y"
  group_a          | "g a"
  no_group         | "g"
  red              | "usemtl red"
  blue             | "usemtl blue"
  smooth           | "s 1"
  flat             | "s off"
  comment          | "# a note"
  folder           | "# from C:\\\n"
}

pub table Form | suffix: Str {
  bare         | ""
  textured     | "/2"
  lit          | "//2"
  both         | "/1/-1"
}

pub type Index = Int where 1 <= it <= 7
pub type Face = (Index, Index, Index)

// Some lines of a generated file.
pub data Passage { preamble: Preamble?, adds_vertex: Bool, form: Form, faces: List<Face> }

// Every vertex has its own text. A corner of 7 stands for the latest position.
pub fn file_of(passages: [Passage]) -> Text {
  var file = "mtllib body.mtl\nvt 0 1\nvt 0 2\nvn 0 0 1\nvn 0 0 2\nvn 0 0 3\n"
  for n in 1..=6 { file += "v {n} 0 0\n" }
  for at, passage in passages {
    if passage.preamble is some(preamble) { file += "{preamble.line}\n" }
    if passage.adds_vertex { file += "v 0 {at} 1\n" }
    for (a, b, c) in passage.faces {
      corners = [a, b, c].map(n => "{if n == 7 { -1 } else { n }}{passage.form.suffix}")
      file += "f {corners.join(" ")}\n"
    }
  }

  file
}

pub table Blank | text: Str {
  space         | " "
  tab           | "\t"
}

pub table Joiner | text: Str {
  space          | " "
  tab            | "\t"
  hyphen         | "-"
  underscore     | "_"
}

// A way to begin a mark.
pub data Spelling {
  after_hash: List<Blank>,
  joiners: List<Joiner>,
  after_words: List<Blank>,
  is_capital: [Bool; 14],
}

pub fn Spelling.before_colon(self) -> Text {
  var letters = ""
  for at, is_capital in @is_capital {
    letters += (if is_capital { "ORDERSENSITIVE" } else { "ordersensitive" })[at..at + 1]
  }

  "#{@after_hash.map(one => one.text).join("")}{letters[..5]}"
    + "{@joiners.map(one => one.text).join("")}{letters[5..]}"
    + @after_words.map(one => one.text).join("")
}

// Its parts are default, arm/skin left, arm/bone and leg/skin. The last group has no triangles.
pub const limbs = """
  v 0 0 0
  f 1 1 1
  o arm
  g skin left
  f 1 1 1
  g bone
  f 1 1 1
  o leg
  g skin
  f 1 1 1
  g nothing

  """
