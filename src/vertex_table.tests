table Token | text: Str {
  space     | " "
  digit     | "7"
  short     | " 1.5"
  usual     | " -0.123456"
  exponent  | " 9.876543210e+10"
  capital   | "E"
  tab       | "\t"
  accent    | "é"
}

fn line_of(tokens: [Token]) -> List<u8> {
  copy "vt{tokens.map(token => token.text).join("")}".trim().bytes
}

fn table_of(lines: [List<u8>]) -> Vertices {
  var vertices = Vertices("vt")
  for line in lines { vertices.push(line) }
  vertices
}

test "every line comes back as it was written" (drafts: List<List<Token>>) {
  lines = drafts.map(line_of)
  expect table_of(lines).lines() == lines
}

test "a line of any length comes back as it was written, among shorter ones" {
  line = concat(["vt ", "-0.123456789e+ 1".repeat(5).first_bytes(each(1..80)).trim()])
  lines = [copy "vt 1".bytes, line, copy "vt 0.5 0.25 0.125".bytes, copy "vt".bytes, line]
  expect table_of(lines).lines() == lines
}

test "any byte in a line comes back as it was written" (byte: u8) {
  if byte == '\n' or byte == '\r' { return }
  lines = [concat(["vt 1", [byte], "2"])]
  expect table_of(lines).lines() == lines
}

test "an ordinary line takes about half its size" {
  vertices = table_of([copy "vt 0.123456 0.654321".bytes])
  expect vertices.width == 9 and vertices.others.is_empty()
}

test "tables are joined whatever their widths" (
  first: List<List<Token>>,
  second: List<List<Token>>,
) {
  var joined = table_of(first.map(line_of))
  joined.extend(table_of(second.map(line_of)))
  joined.push("vt 1")
  expect joined.lines() == (first + second).map(line_of) + [copy "vt 1".bytes]
}
