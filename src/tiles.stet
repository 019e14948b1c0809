// The triangles that a face is split into, with no coordinates.

// A triangle, by the places of its corners in the face's outline. They count from 0.
pub data Tile { a: Size, b: Size, c: Size }

pub fn fan(corner_count: Size) -> List<Tile> {
  require corner_count >= 3

  List.filled_by(corner_count - 2, at => Tile { a: 0, b: at + 1, c: at + 2 })
}

// A quad's triangles, by the diagonal that its fan doesn't use.
pub fn other_diagonal() -> List<Tile> {
  [Tile { a: 1, b: 2, c: 3 }, Tile { a: 1, b: 3, c: 0 }]
}
