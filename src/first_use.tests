import ./obj_reader

test "each table gets its own order, with unused vertices last" {
  file = "v a\nv b\nv c\nv d\nv e\nvt p\nvt q\nvn x\nvn y\nvn z\nf 4/2 2//3 5/1/3\nf 5 4 2//1\n"
  var model = obj_reader.read(file)
  arrange(edit model)
  expect model.positions.lines().map(line => line.utf8_lossy())
    == ["v d", "v b", "v e", "v a", "v c"]
  expect model.textures.lines().map(line => line.utf8_lossy()) == ["vt q", "vt p"]
  expect model.normals.lines().map(line => line.utf8_lossy()) == ["vn z", "vn x", "vn y"]
  expect model.parts[0].corners[1..4] == [
    Corner { position: 1, texture: 1 },
    Corner { position: 2, normal: 1 },
    Corner { position: 3, texture: 2, normal: 1 },
  ]
}
