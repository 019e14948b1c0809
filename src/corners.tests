test "corners keep their numbers as the table grows" {
  // With so few corners shared, the table is soon too small.
  given = List.filled_by(3000, n => Corner { position: u32(1 + n % 7), normal: u32(1 + n % 1500) })
  var faces = Faces {}
  for three in given.chunks(3) { faces.push([three[0], three[1], three[2]]) }
  for three in given.chunks(3) { faces.push([three[0], three[1], three[2]]) }
  looks = [Look { material: 1 }, Look { material: each(1, 2) }]
  spans = [Span { look: 0, size: 1000 }, Span { look: 1, size: 1000 }]

  (triangles, table) = number(faces, spans, looks, 7)
  expect triangles.flat_map(one => one.corners.map(corner => table[corner])) == given + given
  expect table.size == 1 + 3000 * looks[1].material
}
