import ./obj_reader

test "each table gets its own order, with unused vertices last" {
  file = "v a\nv b\nv c\nv d\nv e\nvt p\nvt q\nvn x\nvn y\nvn z\nf 4/2 2//3 5/1/3\nf 5 4 2//1\n"
  var drawing = Drawing(obj_reader.read(file))
  arrange(edit drawing)
  lines = drawing.tables.map(table => table.vertices.lines().map(line => line.utf8_lossy()))
  expect lines[0] == ["v d", "v b", "v e", "v a", "v c"]
  expect lines[1] == ["vt q", "vt p"]
  expect lines[2] == ["vn z", "vn x", "vn y"]
  expect drawing.tables.map(table => copy table.numbers[0][..3])
    == [[1, 2, 3], [1, 0, 2], [0, 1, 1]]
}
