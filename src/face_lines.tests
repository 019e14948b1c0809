import ./piece

const before_it = "# 1234567\n"

// Numbers of every size, in each form, have to be read as piece.stet reads them.
test "a face is read as it is the slow way" {
  form = each("N", "N/N", "N//N", "N/N/N", "N/", "N//", "/N", "N/N/N/N")
  number = each("", "0", "7", "01", "1234567", "98765432", "123456789", "4".repeat(40))
  end = each("\n", "\r", "\r\n", " \r\n", "  \n", " 1\n", "/\n")
  usual = form.replace("N", "12345678")
  odd = each(form.replace("N", number), form.replace_first("N", number).replace("N", "5"))
  line = each("f {odd} {usual} {usual}", "f {usual} {usual} {odd}")
  text = concat([before_it, line, end, "\n".repeat(piece.margin)])

  many = 4_000_000_000
  before = piece.Counts {
    vertices: VertexCounts { positions: many, textures: many, normals: many },
  }

  expected: Faces? = piece.read_after(before, text).faces catch _ { none }
  ahead = piece.read_ahead(text)
  expect (if ahead is some(read) and read.can_follow(before) { read.faces } else { none })
    == expected
}

test "ordinary faces don't need the slow way" {
  corner = each("12345678", "1/22", "333//4444", "55555/666666/7777777")
  line = "f {corner} {corner} {corner}{each("\n", "\r\n", " \n")}"
  text = concat([before_it, line.repeat(70), "\n".repeat(face_margin)])
  var faces = Faces {}
  end = text.size - face_margin
  expect read_faces(text, before_it.size, end, edit faces).at == end and faces.size() == 70
}
