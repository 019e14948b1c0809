import ./joined { whole }
import ./obj_reader
import ./plain_obj { file_of, lines_of, view }

fn rewritten(file: Str) -> Text {
  whole(Drawing(obj_reader.read(file))).into_text() else panic("the input was text")
}

test "a file in the usual layout is written as it was read" {
  file = """
    # skull
    mtllib bone.mtl
    v 0.10 0 0 0.9 0.8 0.7
    v 1e0 0 0
    v -0 1 0
    vt 0 0
    vn 0 0 1
    f 1 2 3
    o head
    g lower jaw
    usemtl bone
    s off
    f 1/1 2//1 3/1/1
    s 1
    f 3 2 1
    g
    usemtl bone
    s 1
    f 1 1 2

    """
  expect rewritten(file) == file
  expect rewritten("") == ""
}

test "a comment that ends in a backslash doesn't swallow the first vertex" {
  expect rewritten("v 1\nf 1 1 1\n# from C:\\\n") == "# from C:\\\n\nv 1\nf 1 1 1\n"
}

test "a viewer draws the same from what's written" (passages: List<plain_obj.Passage>) {
  file = file_of(passages)
  written = rewritten(file)
  expect view(written) == view(file)
  for keyword in ["v", "vt", "vn", "#", "mtllib"] {
    expect lines_of(written, keyword) == lines_of(file, keyword)
  }
}

test "nothing is lost between pieces" {
  file = "v 0.000001 0.000002 0.000003\n".repeat(10_000) + "f 9998 9999 10000\n".repeat(15_000)
  expect rewritten(file) == file
}
