import ./obj_reader

fn lines_in(table: Table) -> List<Text> { table.vertices.lines().map(line => line.utf8_lossy()) }

test "each table gets its own order, with unused vertices last" {
  file = "v a\nv b\nv c\nv d\nv e\nvt p\nvt q\nvn x\nvn y\nvn z\nf 4/2 2//3 5/1/3\nf 5 4 2//1\n"
  var drawing = Drawing(obj_reader.read(file))
  arrange(edit drawing)
  expect lines_in(drawing.table(:positions)) == ["v d", "v b", "v e", "v a", "v c"]
  expect lines_in(drawing.table(:textures)) == ["vt q", "vt p"]
  expect lines_in(drawing.table(:normals)) == ["vn z", "vn x", "vn y"]
  expect drawing.tables.map(table => copy table.numbers[0][..3])
    == [[1, 2, 3], [1, 0, 2], [0, 1, 1]]
}
